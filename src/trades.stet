// Reads the trade file, and nets its trades.
import csv
import ./amounts { Amounts, Mw, Partner, Slot, amount_in }
import ./calendar { Day, quarter_hour }

pub type Side = buy | sell

// The upper limit is more than any grid carries, and keeps a sum from overflowing.
pub type Power = Mw where 0 <= it <= 10_000_000

// Constant power from `start` up to `end`, which may be on different days.
pub data Trade { id: Text, partner: Partner, side: Side, start: Moment, end: Moment, mw: Power }

Trade is csv.Csv

pub data BadTrades { reason: Text }

pub BadTrades is Shown {
  fn text(self) -> Text { @reason }
}

// One bad line spoils the whole file, since leaving a trade out would cancel it.
pub fn parse(text: Str) -> List<Trade> {
  // A line that was cut short can still look valid, with 12 MW in place of 125.
  if not text.ends_with("\n") {
    fail BadTrades { reason: "it looks unfinished, as it doesn't end with a line break" }
  }

  trades = csv.decode<Trade>(text, ',', csv.RecordOptions { trim_cells: true }) catch e {
    fail BadTrades { reason: "{e}" }
  }

  var ids = Set<Text>()
  for trade in trades {
    if trade.flaw() is some(flaw) { fail BadTrades { reason: "trade \"{trade.id}\" {flaw}" } }
    if not ids.add(trade.id) {
      fail BadTrades { reason: "trade \"{trade.id}\" is listed twice" }
    }
  }

  trades
}

fn Trade.flaw(self) -> Text? {
  if @id.is_empty() { return "has no id" }
  if @end <= @start { return "has to end after it starts" }
  if [@start, @end].any(edge => edge.round_down(quarter_hour) != edge) {
    return "has to start and end on a quarter hour"
  }

  none
}

pub fn net(trades: [Trade], day: Day) -> Amounts {
  // Each quarter hour has what we bought from the partner for it, less what we sold.
  claim every slot: Slot {
    if day.quarters().has(slot.start) {
      amount_in(result, slot).units == trades.sum(trade => kilowatts(trade, slot))
    }
  }

  quarters = day.quarters()
  var totals = Amounts()
  for trade in trades { add_trade(edit totals, trade, quarters) }

  totals
}

fn add_trade(edit totals: Amounts, trade: Trade, quarters: [Moment]) {
  proved require every i in 0..quarters.size {
    every j in 0..i { quarters[j] != quarters[i] }
  }

  claim every slot: Slot {
    amount_in(totals, slot).units - amount_in(old totals, slot).units
      == if quarters.has(slot.start) { kilowatts(trade, slot) } else { 0 }
  }

  mw: Mw = trade.mw
  for start in quarters {
    if trade.start <= start < trade.end {
      edit total = totals.get_or_insert(Slot { partner: trade.partner, start }, 0)
      total += if trade.side is :buy { mw } else { -mw }
    }
  }
}

spec fn kilowatts(trade: Trade, slot: Slot) -> Int {
  if trade.partner != slot.partner or slot.start < trade.start or slot.start >= trade.end {
    return 0
  }

  match trade.side {
    :buy => trade.mw.units
    :sell => -trade.mw.units
  }
}
