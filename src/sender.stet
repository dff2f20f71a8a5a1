// The duties of sending versions, and of settling those that were left in doubt on past days.
import error
import tasks
import time
import ./amounts { Slot }
import ./book { Book }
import ./calendar { Day }
import ./daily { DailyDuty }
import ./documents { outgoing_document }
import ./duties { log }
import ./operator { Operator }
import ./receipts { Receipts }
import ./schedules { Schedule }
import ./state { StateFolder }
import ./steady_clock { now }
import ./timing { Timing }
import ./versions { Version, amount_after }

const pause = 1s
const settling_pause = 5s

pub data Sender { book: Book, operator: Operator, timing: Timing }

fn Sender.sending(self) -> DailyDuty {
  DailyDuty { folder: @book.folder, market: @book.market, duty: "sending versions", pause }
}

// Warns of a state folder that's behind the operator, and sends nothing. Returns when the task is
// canceled.
pub fn Sender.check_days(self) {
  @sending().prepare(
    () => @book.dates_in_view(),
    date => {
      schedule = @book.read(date) else Schedule { day: Day(date, @book.market) }
      known = Receipts.newest(date, schedule.history.last_number)
      refuse_if_behind(schedule, known else @ask_for_newest(schedule))
    },
  )
}

// Returns when the task is canceled.
pub fn Sender.run(self) {
  _ = tasks.all(
    () => @sending().run(() => @book.dates_in_view(), date => @tend_day(date)),
    () => {
      var settled = Set<time.Date>()
      duties.repeat(
        @book.folder,
        "settling past days",
        settling_pause,
        () => @settle_past_days(edit settled),
      )
    },
  )
}

// An outage may have left a version in doubt on a day that has ended. Such a day gets no new
// version, so once it's in `settled` it needn't be read again.
fn Sender.settle_past_days(self, edit settled: Set<time.Date>) {
  today = @book.today()
  for date in reverse @book.folder.dates() {
    if date < today and not settled.has(date) {
      @tend_day(date)
      settled.add(date)
    }
  }
}

// ## When a day may be sent

// One round of a day, which decides whether a version goes. The rounds begin once the first looks
// at the trades are over.
fn Sender.tend_day(self, date: time.Date) {
  // A version that may still be on its way is never given up.
  claim before Sender.settle_expired(_, _, number) {
    last Book.save_trades returned some(kept)
      and kept.history.outgoing is some(doubtful)
      and doubtful.number == number
      and last now returned moment
      and moment >= doubtful.valid_until
  }

  var schedule = @book.save_trades(date) else Schedule { day: Day(date, @book.market) }

  // A version that has expired is settled first, since the next builds on what really arrived.
  if schedule.history.outgoing is some(version) and now() >= version.valid_until {
    schedule = @settle_expired(schedule.day, version.number)
  }

  is_due = schedule.is_version_due(@timing, now())

  // A scheduled day's file has to have all that the operator has. Its last answer will do, except
  // for a new version. Once the file is known to be behind, only another file can help.
  if date >= @book.today() {
    known = Receipts.newest(date, schedule.history.last_number)
    if known is some(newest) { refuse_if_behind(schedule, newest) }
    if known is none or is_due { refuse_if_behind(schedule, @ask_for_newest(schedule)) }
  }

  // An outgoing version is retried while it can arrive in time, and a new one goes when it's due.
  if schedule.history.outgoing is some(version) {
    if not version.can_arrive_in_time(@timing.cutoff, now()) { fail in_doubt(version) }
  } else if not is_due {
    return
  }

  @send_version(schedule.day, schedule.history.last_number)
}

// ## Sending and settling a version

// Sends the outgoing version, after issuing one if it's due. `seen_number` is the day's last
// number as this round found it.
fn Sender.send_version(self, day: Day, seen_number: Int) {
  // Only a version that's on disk is sent, so a restart can't give its number to another.
  claim before Operator.submit(_, sent) {
    last StateFolder.change_schedule returned kept
      and kept.history.outgoing is some(issued)
      and sent.version == issued.number
      and every series in sent.series { documents.says_newest(series, day, kept.history) }
  }

  // It goes to its own day, and leaves out no partner.
  claim before Operator.submit(_, sent) {
    sent.day == day.date and last StateFolder.change_schedule returned kept and every slot: Slot {
      kept.history.newest_amount(slot) == 0
        or sent.series.any(series => series.partner == slot.partner)
    }
  }

  // It's sent only while it has more than 30 s left.
  claim before Operator.submit(_, sent) {
    last now returned moment and moment + 30s < sent.valid_until
  }

  // And only while it can beat each cutoff that it races.
  claim before Operator.submit(_, _) {
    last StateFolder.change_schedule returned kept
      and kept.history.outgoing is some(issued)
      and last now returned moment
      and issued.can_arrive_in_time(@timing.cutoff, moment)
  }

  // Whatever it alters, other than by putting an amount back, is still open by this run's cutoff,
  // and it expires before that closes.
  claim before Operator.submit(_, sent) {
    last StateFolder.change_schedule returned kept
      and kept.history.outgoing is some(issued)
      and last now returned moment
      and every slot: Slot {
        if kept.history.newest_amount(slot) != amount_after(kept.history.delivered, slot)
            and not issued.put_back.has(slot) {
          @timing.cutoff.leaves_time(slot.start, moment)
            and sent.valid_until <= slot.start - @timing.cutoff.notice
        }
      }
  }

  saved = @book.change(day, (edit schedule) => {
    // An older file would give a number that the operator already has.
    if schedule.history.last_number < seen_number { fail error.other("its file was replaced") }
    schedule.issue_if_due(@timing, now())
  })

  version = saved.history.outgoing else return
  document = outgoing_document(day, saved.history) else panic("a version is outgoing")

  // The save may have been slow.
  if not version.can_arrive_in_time(@timing.cutoff, now()) { fail in_doubt(version) }

  Receipts.record_try(day.date, version.number)
  @operator.submit(document)
  log("{day.date}: sent version {version.number}")
  @book.record(day, (edit schedule) => schedule.history.confirm(version.number))
}

fn in_doubt(version: Version) -> error.Error {
  error.other("version {version.number} may or may not have arrived")
}

// Once a version has expired, no try at sending it is still on its way. So what the operator says
// of it is final.
fn Sender.settle_expired(self, day: Day, number: Int) -> Schedule {
  has_arrived = @operator.newest_version(day.date) == number
  outcome = if has_arrived { "did arrive" } else { "never arrived" }
  log("{day.date}: version {number} {outcome}")
  @book.change(day, (edit schedule) => {
    if has_arrived { schedule.history.confirm(number) } else { schedule.history.withdraw(number) }
  })
}

// ## Checking the state folder against the operator

// Returns the newest version that the operator has of this day.
fn Sender.ask_for_newest(self, schedule: Schedule) -> Int {
  newest = @operator.newest_version(schedule.day.date)
  if newest == schedule.history.withdrawn?.number { @confirm_late_arrival(schedule.day, newest) }

  // This comes last, so that the operator is asked again if that save fails.
  Receipts.record_answer(schedule.day.date, newest)
  newest
}

fn Sender.confirm_late_arrival(self, day: Day, number: Int) {
  log("{day.date}: version {number} arrived after all")
  @book.record(day, (edit schedule) => schedule.history.confirm(number))
}

// With a new state folder, or one from a backup, we couldn't repeat the closed quarter hours, or
// tell what's agreed.
fn refuse_if_behind(schedule: Schedule, newest: Int) {
  if newest > schedule.history.last_number {
    fail error.other("the operator has a version {newest}, which isn't in this state folder")
  }
}
