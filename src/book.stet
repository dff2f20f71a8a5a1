// What the trade file in force nets to, for each day that's scheduled. A saved schedule only has a
// copy, since it may be replaced or removed.
import time
import ./amounts { Amounts }
import ./cutoffs { Cutoff }
import ./schedules { Schedule }

pub shared port Book = NettedDays { set, keep_only, dates, traded_on }

pub type NettedDays { by_date: Map<time.Date, Frozen<Amounts>> }

pub fn NettedDays.new() -> NettedDays { NettedDays { by_date: Map() } }

pub fn NettedDays.set(edit self, date: time.Date, traded: Frozen<Amounts>) {
  @by_date[date] = traded
}

pub fn NettedDays.keep_only(edit self, dates: List<time.Date>) {
  @by_date.retain((date, _) => dates.has(date))
}

pub fn NettedDays.dates(self) -> List<time.Date> { @by_date.keys() }

// It's none for a day that has ended, and until this run has taken a trade file.
pub fn NettedDays.traded_on(self, date: time.Date) -> Frozen<Amounts>? { @by_date.get(date) }

pub fn apply_trades(edit schedule: Schedule, cutoff: Cutoff, now: Moment) {
  traded = Book.traded_on(schedule.day.date) else return
  if traded.value != schedule.traded { schedule.set_traded(traded.value, cutoff, now) }
}
