// The duty of sending alarms. It only reads what the other duties have found, so they never wait
// for the receiver.
import time
import ./alarms { Outbox, level_changes }
import ./book { Book }
import ./calendar { Day }
import ./duties { SomeFailed, log }
import ./failures { Failures, by_duty }
import ./levels { Finding, Outlook }
import ./receiver { Receiver }
import ./state { StateFolder }
import ./steady_clock { now }

const duty = "sending alarms"
const pause = 2s
const retry_pause = 5s

// With no receiver it still runs, which clears an earlier run's failure.
pub data Announcer { book: Book, receiver: Receiver? }

// Returns when the task is canceled.
pub fn Announcer.run(self) {
  duties.repeat(@book.folder, duty, pause, retry_pause, () => @send_alarms())
}

// Sends alarms until there's nothing more to tell.
fn Announcer.send_alarms(self) {
  destination = @receiver else return
  var outbox = @book.folder.outbox()
  loop {
    @deliver(edit outbox, destination)

    overview = @book.folder.existing_overview()
    failing = by_duty(Failures.all()).keys().filter(name => name != duty).sorted()
    Survey { changes, unreadable_days } = @survey(overview.outlook(now()))
    outbox.issue_if_due(failing, changes)
    if outbox.outgoing is none {
      if unreadable_days.is_empty() { return }
      fail SomeFailed { reasons: unreadable_days }
    }
  }
}

// Sends the outgoing alarm, if there is one.
fn Announcer.deliver(self, edit outbox: Outbox, destination: Receiver) {
  // Only an alarm that's on disk is sent, so a restart can't give its id to another.
  claim before Receiver.post(_, sent) {
    last StateFolder.save_outbox(_, saved) returned _ and identical(saved.outgoing, some(sent))
  }

  // Nothing counts as announced before the receiver has it.
  claim before StateFolder.save_announced(_, _, _) { Receiver.post returned _ }
  claim before StateFolder.save_outbox(_, saved) {
    saved.last_id == (old outbox).last_id
      and (identical(saved.outgoing, (old outbox).outgoing) or Receiver.post returned _)
  }

  alarm = outbox.outgoing else return

  // A retry saves it too, since what was read may come from a save that never synced.
  @book.folder.save_outbox(outbox)
  destination.post(alarm)
  log("sent alarm {alarm.id}")

  // It stays outgoing until all of it is recorded, so a crash in between only repeats it.
  for date, levels in alarm.levels {
    var announced = @book.folder.announced(date)
    announced.record(levels)
    @book.folder.save_announced(date, announced)
  }

  outbox.confirm()
  @book.folder.save_outbox(outbox)
}

// A day that can't be read is listed with its reason, and doesn't silence the others.
data Survey { changes: List<Finding> = [], unreadable_days: List<Text> = [] }

fn Announcer.survey(self, outlook: Outlook) -> Survey {
  today = @book.market.to_local(outlook.now).date
  yesterday = today.plus_days(-1) else panic("the clock is at the start of the calendar")
  var survey = Survey {}
  for date in @book.folder.dates_from(yesterday) {
    survey.changes.append(@changes_on(date, outlook)) catch e {
      survey.unreadable_days.push("{date}: {e}")
    }
  }

  survey
}

fn Announcer.changes_on(self, date: time.Date, outlook: Outlook) -> List<Finding> {
  announced = @book.folder.announced(date)

  // Reading a month of large days every few seconds would slow the other duties.
  if announced.levels.is_empty() and not outlook.is_near(Day(date, @book.market).start) {
    return []
  }

  schedule = @book.read(date) else return []
  level_changes(schedule, announced, outlook)
}
