// The duties of sending versions, and of settling those that were left in doubt on past days.
import error
import tasks
import time
import ./amounts { Slot }
import ./book { Book }
import ./calendar { Day }
import ./daily { DailyDuty }
import ./documents { outgoing_document }
import ./duties { log }
import ./operator { Operator }
import ./receipts { Receipts }
import ./schedules { Schedule }
import ./steady_clock { now }
import ./timing { Timing }
import ./versions { Version, amount_after }
import ./state

const pause = 1s
const settling_pause = 5s

pub data Sender { book: Book, operator: Operator, timing: Timing }

fn Sender.sending(self) -> DailyDuty {
  DailyDuty { folder: @book.folder, market: @book.market, duty: "sending versions", pause }
}

// Warns of a state folder that's behind the operator, and sends nothing. Returns when the task is
// canceled.
pub fn Sender.check_days(self) {
  @sending().prepare(
    () => @book.dates_in_view(),
    date => @check_records(@book.read(date) else Schedule { day: Day(date, @book.market) }),
  )
}

// Returns when the task is canceled.
pub fn Sender.run(self) {
  _ = tasks.all(
    () => @sending().run(() => @book.dates_in_view(), date => @tend_day(date)),
    () => {
      var settled = Set<time.Date>()
      duties.repeat(
        @book.folder,
        "settling past days",
        settling_pause,
        () => @settle_past_days(edit settled),
      )
    },
  )
}

// An outage may have left a version in doubt on a day that has ended. Such a day gets no new
// version, so once it's in `settled` it needn't be read again.
fn Sender.settle_past_days(self, edit settled: Set<time.Date>) {
  today = @book.today()
  for date in reverse @book.folder.dates() {
    if date < today and not settled.has(date) {
      @tend_day(date)
      settled.add(date)
    }
  }
}

// Retries or settles the day's outgoing version, or sends a new one if it's due.
fn Sender.tend_day(self, date: time.Date) {
  // A version that may still be on its way is never given up.
  claim before Sender.settle_expired(_, _, number) {
    last Book.save_trades returned some(kept)
      and kept.history.outgoing is some(doubtful)
      and doubtful.number == number
      and last now returned moment
      and moment >= doubtful.valid_until
  }

  var schedule = @book.save_trades(date) else Schedule { day: Day(date, @book.market) }
  if schedule.history.outgoing is some(version) and now() >= version.valid_until {
    schedule = @settle_expired(schedule.day, version.number)
  }

  is_due = schedule.is_version_due(@timing, now())
  if date >= @book.today() { @check_records(schedule, is_due) }

  if schedule.history.outgoing is some(version) {
    if not version.can_arrive_in_time(@timing.cutoff, now()) { fail in_doubt(version) }
  } else if not is_due {
    return
  }

  @send_version(schedule.day, schedule.history.last_number)
}

// Sends the outgoing version, after issuing one if it's due. `seen_number` is the day's last
// number as this round found it.
fn Sender.send_version(self, day: Day, seen_number: Int) {
  // Only a version that's on disk is sent, so a restart can't give its number to another.
  claim before Operator.submit(_, sent) {
    last state.StateFolder.change_schedule returned kept
      and kept.history.outgoing is some(issued)
      and sent.version == issued.number
      and every series in sent.series { documents.says_newest(series, day, kept.history) }
  }

  // It goes to its own day, and leaves out no partner.
  claim before Operator.submit(_, sent) {
    sent.day == day.date
      and last state.StateFolder.change_schedule returned kept
      and every slot: Slot {
        kept.history.newest_amount(slot) == 0
          or sent.series.any(series => series.partner == slot.partner)
      }
  }

  // It's sent only while it has more than 30 s left.
  claim before Operator.submit(_, sent) {
    last now returned moment and moment + 30s < sent.valid_until
  }

  // And only while it can beat each cutoff that it races.
  claim before Operator.submit(_, _) {
    last state.StateFolder.change_schedule returned kept
      and kept.history.outgoing is some(issued)
      and last now returned moment
      and issued.can_arrive_in_time(@timing.cutoff, moment)
  }

  // Whatever it alters, other than by putting an amount back, is still open by this run's cutoff,
  // and it expires before that closes.
  claim before Operator.submit(_, sent) {
    last state.StateFolder.change_schedule returned kept
      and kept.history.outgoing is some(issued)
      and last now returned moment
      and every slot: Slot {
        if kept.history.newest_amount(slot) != amount_after(kept.history.delivered, slot)
            and not issued.put_back.has(slot) {
          @timing.cutoff.leaves_time(slot.start, moment)
            and sent.valid_until <= slot.start - @timing.cutoff.notice
        }
      }
  }

  saved = @book.change(day, (edit schedule) => {
    // An older file would give a number that the operator already has.
    if schedule.history.last_number < seen_number { fail error.other("its file was replaced") }
    schedule.issue_if_due(@timing, now())
  })

  version = saved.history.outgoing else return
  document = outgoing_document(day, saved.history) else panic("a version is outgoing")

  // The save may have been slow.
  if not version.can_arrive_in_time(@timing.cutoff, now()) { fail in_doubt(version) }

  Receipts.record_try(day.date, version.number)
  @operator.submit(document)
  log("{day.date}: sent version {version.number}")
  _ = @book.change(day, (edit schedule) => schedule.history.confirm(version.number))
}

fn in_doubt(version: Version) -> error.Error {
  error.other("version {version.number} may or may not have arrived")
}

// Once a version has expired, no try at sending it is still on its way. So what the operator says
// of it is final.
fn Sender.settle_expired(self, day: Day, number: Int) -> Schedule {
  has_arrived = @operator.newest_version(day.date) == number
  outcome = if has_arrived { "did arrive" } else { "never arrived" }
  log("{day.date}: version {number} {outcome}")
  @book.change(day, (edit schedule) => {
    if has_arrived { schedule.history.confirm(number) } else { schedule.history.withdraw(number) }
  })
}

// With a new state folder, or one from a backup, we couldn't repeat the closed quarter hours, or
// tell what's agreed.
fn Sender.check_records(self, schedule: Schedule, is_due: Bool = false) {
  Schedule { day, history, .. } = schedule
  if Receipts.needs_asking(day.date, history.last_number, is_due) {
    newest = @operator.newest_version(day.date)
    if newest == history.withdrawn?.number {
      log("{day.date}: version {newest} arrived after all")
      _ = @book.change(day, (edit latest) => latest.history.confirm(newest))
    }

    Receipts.record_answer(day.date, newest)
  }

  if Receipts.newest(day.date) is some(newest) and newest > history.last_number {
    fail error.other("the operator has a version {newest}, which isn't in this state folder")
  }
}
