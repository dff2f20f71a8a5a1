// Short ways to write the values that tests need.
import time
import tzdata
import zone
import ./amounts { Amounts, Mw, Partner, Slot }
import ./calendar { Day }

pub fn zone_named(name: Str) -> zone.Zone { tzdata.load(name) else panic("that's a zone") }

pub fn day_of(date: Str, zone_name: Str = "UTC") -> Day {
  Day(time.Date.parse(date) else panic("that's a date"), zone_named(zone_name))
}

// A time such as 09:15 or 09:14:30, in UTC on 2027-03-01.
pub fn at(clock: Str) -> Moment {
  seconds = if clock.size == 5 { ":00" } else { "" }
  time.parse("2027-03-01T{clock}{seconds}Z") else panic("that's a time")
}

pub fn slot_at(clock: Str, partner: Partner = "ALPHA") -> Slot {
  Slot { partner, start: at(clock) }
}

pub fn trade_file(lines: [Str]) -> Text {
  "id,partner,side,start,end,mw\n" + lines.map(line => "{line}\n").join("")
}

// Amounts with ALPHA, by the time at which each quarter hour starts.
pub fn amounts_at(pairs: [(Str, Mw)]) -> Amounts {
  Map.of(pairs, ((clock, mw)) => (slot_at(clock), mw))
}
