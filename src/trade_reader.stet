// The duty of reading trades. It looks at the trade file each second, and keeps the book up to
// date.
import tasks
import ./book { Book }
import ./duties { attempt }
import ./failures { Failures, Job }
import ./trade_watch { TradeWatch }

const job = Job { duty: "reading trades" }
const pause = 1s  // Without one, any file would seem steady.

// The first looks are over well within this time, unless the file's disk is slow.
pub const first_looks_span = pause * 2

pub type TradeReader {
  book: Book,
  watch: TradeWatch,
  is_entered: Bool = false,  // The book has saved the watch's trades, for each day that it netted.
}

pub fn TradeReader.new(book: Book, trade_file: Path) -> TradeReader {
  TradeReader { book, watch: TradeWatch(trade_file, Failures.all().get(job)) }
}

// A file that's left alone is taken at the second look.
pub fn TradeReader.take_first_looks(edit self) {
  @look()
  if tasks.sleep(pause) is :woke { @look() }
}

// Carries on from the first looks. Returns when the task is canceled.
pub fn TradeReader.run(edit self) {
  while tasks.sleep(pause) is :woke { @look() }
}

fn TradeReader.look(edit self) {
  folder = copy @book.folder
  _ = attempt(folder, job, () => @follow_file())
}

fn TradeReader.follow_file(edit self) {
  has_changed = @watch.look() catch e {
    @update_book()  // A new day still gets the last good trades.
    fail e
  }

  if has_changed { @is_entered = false }
  @update_book()
}

fn TradeReader.update_book(edit self) {
  trades = @watch.trades else return
  if @is_entered and @book.has_netted_view() { return }
  @is_entered = false
  @book.enter(trades)
  @is_entered = true
}
