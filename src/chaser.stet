// The duty of chasing partners who declared something different.
import time
import ./book { Book }
import ./daily { DailyDuty }
import ./duties { log, try_each }
import ./operator { Operator }
import ./reminders { due_reminders }
import ./steady_clock { now }
import ./timing { Timing }

const pause = 5s

pub data Chaser { book: Book, operator: Operator, timing: Timing }

// Returns when the task is canceled.
pub fn Chaser.run(self) {
  daily = DailyDuty { folder: @book.folder, market: @book.market, duty: "chasing partners", pause }
  daily.run(() => @book.folder.dates_from(@book.today()), date => @chase_day(date))
}

// A reminder is recorded after it's sent, since one too many is better than none.
fn Chaser.chase_day(self, date: time.Date) {
  schedule = @book.save_trades(date) else return
  due_at = now()
  try_each(due_reminders(schedule, @timing, due_at), reminder => {
    @operator.remind(date, reminder)
    log("{date}: sent the {reminder}")
    chased = schedule.reports[reminder.partner]
    @book.record(
      schedule.day,
      (edit latest) => latest.record_reminder(reminder.partner, chased, due_at),
    )
  })
}
