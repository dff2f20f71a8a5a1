// Follows the trade file. It polls, which also works on a network share and across renames.
import cores
import io
import tasks
import ./trades { BadTrades, Trade, parse }

// After this many, a file that keeps changing is taken to be busy, and not half written.
const looks_until_busy = 10

const max_restless_looks = 30
const disk_timeout = 25s

pub type TradeWatch {
  path: Path,
  pub readonly trades: List<Trade>? = none,  // from the last good file
  good_text: Text? = none,
  seen_text: Text? = none,       // at the previous look
  steady_stat: io.Stat? = none,  // while the file has this, it needn't be read again
  restless_looks: Int = 0,
  lacked_ids: Set<Text>? = none,  // those of `trades` that a busy file lacked at the previous look
  failure: Text?,                 // the last one, unless a file has been taken since
}

// `failure` is the one that an earlier run was left with.
pub fn TradeWatch.new(path: Path, failure: Text? = none) -> TradeWatch {
  TradeWatch { path, failure }
}

// Returns true if `trades` was replaced. Once it has failed, it keeps failing until a file is
// taken. Leave a pause between looks.
pub fn TradeWatch.look(edit self) -> Bool {
  sight = @read_file() catch e {
    @failure = "{e}"
    fail e
  }

  if sight is not :unsettled { @failure = none }
  if @failure is some(reason) { fail BadTrades { reason } }
  sight is :new_trades
}

type Sight = new_trades | same_trades | unsettled

// A file that's being rewritten seems to have lost trades, so it has to be the same at two looks in
// a row, unless it has only been added to. A busy one need only lack the same trades.
fn TradeWatch.read_file(edit self) -> Sight {
  path = @path
  stat = ask_disk(() => io.stat(path))
  if stat is not none and stat == @steady_stat { return :same_trades }

  text = ask_disk(() => io.read_text(path))
  is_steady = @seen_text == text
  @seen_text = text
  @steady_stat = none
  if not is_steady and not (@good_text is some(good) and text.starts_with(good)) {
    @restless_looks += 1
    if @restless_looks < looks_until_busy or not @lacks_same_trades_again(text) {
      if @restless_looks <= max_restless_looks { return :unsettled }
      fail BadTrades { reason: "it never stops changing" }
    }
  }

  @restless_looks = 0
  @lacked_ids = none
  is_new = @good_text != text
  if is_new {
    @trades = parse(text)
    @good_text = text
  }

  if is_steady { @steady_stat = stat }
  if is_new { :new_trades } else { :same_trades }
}

fn TradeWatch.lacks_same_trades_again(edit self, text: Str) -> Bool {
  lacked_before = @lacked_ids.take()
  listed = parse(text) catch _ { return false }
  @lacked_ids = ids_of(@trades else []).difference(ids_of(listed))
  @lacked_ids == lacked_before
}

fn ids_of(trades: [Trade]) -> Set<Text> { Set.of(trades.map(trade => trade.id)) }

// A share that hangs would otherwise block every task, for good.
fn ask_disk<R: Owned>(call: concurrent fn() -> R fails io.Error) -> R {
  tasks.limit_waits(disk_timeout, () => cores.without_blocking(call)) catch cores.Interrupted(_) {
    fail BadTrades { reason: "its disk doesn't answer" }
  }
}
