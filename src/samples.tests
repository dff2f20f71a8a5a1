// Short ways to write the values that tests need.
import time
import tzdata
import zone
import ./amounts { Amounts, Mw, Partner, Slot }
import ./calendar { Day }
import ./cutoffs { Cutoff }
import ./levels { Outlook }
import ./reports { Figure, Report }
import ./schedules { Schedule }
import ./timing { Timing }

pub fn zone_named(name: Str) -> zone.Zone { tzdata.load(name) else panic("that's a zone") }

// The tests share one calendar: this day in Berlin, which is the default zone.
pub const today = "2027-01-09"
pub const tomorrow = "2027-01-10"

pub fn day_of(date: Str, zone_name: Str = "Europe/Berlin") -> Day {
  Day(time.Date.parse(date) else panic("that's a date"), zone_named(zone_name))
}

// A time such as 09:15 or 09:14:30, in Berlin today.
pub fn at(clock: Str) -> Moment {
  seconds = if clock.size == 5 { ":00" } else { "" }
  time.parse("{today}T{clock}{seconds}+01:00") else panic("that's a time")
}

pub fn slot_at(clock: Str, partner: Partner = "ALPHA") -> Slot {
  Slot { partner, start: at(clock) }
}

pub fn trade_file(lines: [Text]) -> Text {
  "id,partner,side,start,end,mw\n" + lines.map(line => "{line}\n").join("")
}

// Amounts with ALPHA, by the time at which each quarter hour starts.
pub fn amounts_at(pairs: [(Str, Mw)]) -> Amounts {
  Map.of(pairs, ((clock, mw)) => (slot_at(clock), mw))
}

pub const usual_cutoff = Cutoff { notice: 15m }
pub const usual_timing = Timing { cutoff: usual_cutoff, lead: 5m, gather: 30m, chase: 10m }

// Sets the trades, and delivers a version that has them.
pub fn deliver(edit schedule: Schedule, clock: Str, pairs: [(Str, Mw)]) {
  schedule.set_traded(amounts_at(pairs), usual_cutoff, at(clock))
  schedule.history.issue(schedule.traded, usual_cutoff, at(clock))
  schedule.history.confirm(schedule.history.last_number)
}

// A schedule whose first version was delivered at 08:00.
pub fn schedule_with(pairs: [(Str, Mw)]) -> Schedule {
  var schedule = Schedule { day: day_of(today) }
  deliver(edit schedule, "08:00", pairs)
  schedule
}

pub fn report_of(version: Int, pairs: [(Str, Mw)]) -> Report {
  Report { version, declared: Map.of(pairs, ((clock, mw)) => (at(clock), Figure.exact(mw))) }
}

pub fn outlook_at(clock: Str) -> Outlook {
  Outlook { cutoff: usual_cutoff, warn: 1h, warn_pending: 3m, now: at(clock) }
}
