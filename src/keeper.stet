// Starts the keeper's duties. Each is a task, so a slow one doesn't hold up the others.
import tasks
import ./announcer { Announcer }
import ./book { Book }
import ./chaser { Chaser }
import ./duties
import ./listener { Listener }
import ./operator { Operator }
import ./receiver { Receiver }
import ./sender { Sender }
import ./steady_clock { check_machine_clock, now }
import ./timing { Timing }
import ./trade_reader { TradeReader, first_looks_span }

const heartbeat_pause = 5s

pub data Keeper {
  book: Book,
  trade_file: Path,
  operator: Operator,
  receiver: Receiver?,
  timing: Timing,
}

// This is all that happens at a start. Returns when the task is canceled.
pub fn Keeper.run(self) {
  // The duties go by the options that the keeper was given.
  claim before Sender.run(started) { started.timing == @timing and started.book == @book }
  claim before Chaser.run(started) { started.timing == @timing and started.book == @book }

  var reader = TradeReader(@book, @trade_file)
  sender = Sender { book: @book, operator: @operator, timing: @timing }
  listener = Listener { book: @book, operator: @operator }
  chaser = Chaser { book: @book, operator: @operator, timing: @timing }
  announcer = Announcer { book: @book, receiver: @receiver }

  _ = tasks.all(
    () => {
      // The trades may have changed while no keeper ran, so they're read before anything is sent.
      // That can hang, so meanwhile the operator is asked whether the state folder is a backup.
      tasks.cancel_when(() => reader.take_first_looks(), () => sender.check_days())

      // Then the duties begin.
      _ = tasks.all(
        () => reader.run(),
        () => @book.watch_files(),
        () => sender.run(),
        () => listener.run(),
        () => chaser.run(),
        () => duties.repeat(@book.folder, "keeping time", heartbeat_pause, () => @keep_time()),
      )
    },
    // Alarms leave time for the trades to be read too, but don't wait for a share that hangs.
    () => if tasks.sleep(first_looks_span) is :woke { announcer.run() },
  )
}

// A keeper that's frozen or can't write can't report a failure, but its heartbeat gets old.
fn Keeper.keep_time(self) {
  @book.folder.change_overview((edit overview) => overview.heartbeat = now())
  check_machine_clock()
}
