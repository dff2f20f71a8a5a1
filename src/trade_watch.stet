// Follows the trade file. It polls, which also works on a network share and across renames.
import io
import ./trades { BadTrades, Trade, parse }

const max_restless_looks = 30

pub type TradeWatch {
  path: Path,
  pub readonly trades: List<Trade>? = none,  // from the last good file
  good_text: Text? = none,
  seen_text: Text? = none,       // at the previous look
  steady_stat: io.Stat? = none,  // while the file has this, it needn't be read again
  restless_looks: Int = 0,
}

pub fn TradeWatch.new(path: Path) -> TradeWatch { TradeWatch { path } }

// Returns true if `trades` was replaced. A file that's being rewritten seems to have lost trades,
// so it has to be the same at two looks in a row, unless it has only been added to.
pub fn TradeWatch.look(edit self) -> Bool {
  stat = io.stat(@path)
  if stat is not none and stat == @steady_stat { return false }

  text = io.read_text(@path)
  is_steady = @seen_text == text
  @seen_text = text
  @steady_stat = none
  if not is_steady and not (@good_text is some(good) and text.starts_with(good)) {
    @restless_looks += 1
    if @restless_looks > max_restless_looks { fail BadTrades { reason: "it never stops changing" } }
    return false
  }

  @restless_looks = 0
  is_new = @good_text != text
  if is_new {
    @trades = parse(text)
    @good_text = text
  }

  if is_steady { @steady_stat = stat }
  is_new
}
