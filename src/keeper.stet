// The running keeper. Each of its duties is a task, so a slow one doesn't hold up the others.
import tasks
import ./announcer { Announcer }
import ./book { Book }
import ./chaser { Chaser }
import ./duties
import ./listener { Listener }
import ./operator { Operator }
import ./receiver { Receiver }
import ./sender { Sender }
import ./steady_clock { check_machine_clock, now }
import ./timing { Timing }
import ./trade_reader { TradeReader }

const heartbeat_pause = 5s

pub data Keeper {
  book: Book,
  trade_file: Path,
  operator: Operator,
  receiver: Receiver?,
  timing: Timing,
}

// Returns when the task is canceled.
pub fn Keeper.run(self) {
  alarms = Announcer { book: @book, receiver: @receiver }
  _ = tasks.all(() => @keep_schedules(), () => alarms.run())
}

fn Keeper.keep_schedules(self) {
  // The trades may have changed while no keeper ran, so they get their two looks before anything is
  // sent.
  sender = Sender { book: @book, operator: @operator, timing: @timing }
  var reader = TradeReader(@book, @trade_file)
  tasks.cancel_when(() => reader.take_first_looks(), () => sender.check_days())

  _ = tasks.all(
    () => reader.run(),
    () => @book.watch_files(),
    () => sender.run(),
    () => Listener { book: @book, operator: @operator }.run(),
    () => Chaser { book: @book, operator: @operator, timing: @timing }.run(),
    () => duties.repeat(@book.folder, "keeping time", heartbeat_pause, () => @keep_time()),
  )
}

// A keeper that's frozen or can't write can't report a failure, but its heartbeat gets old.
fn Keeper.keep_time(self) {
  @book.folder.change_overview((edit overview) => overview.heartbeat = now())
  check_machine_clock()
}
