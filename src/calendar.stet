// Delivery days and their quarter hours. A quarter hour is named by the instant at which it starts,
// so the hour that's repeated when the clocks go back needs no special care.
import time
import zone

pub const quarter_hour = 15m

// A date in the market's time zone, from its first instant up to the next date's.
pub data Day { date: time.Date, start: Moment, end: Moment } where start <= end

pub fn Day.new(date: time.Date, market: zone.Zone) -> Day {
  next = date.plus_days(1) else panic("no schedule is kept for the last day of the year 9999")
  Day { date, start: market.start_of_day(date), end: market.start_of_day(next) }
}

pub fn Day.quarter_count(self) -> Size {
  // The quarter hours fit in the day, and one more wouldn't.
  claim result * 15m.micros() <= @end.micros() - @start.micros() < (result + 1) * 15m.micros()

  (@end - @start) / quarter_hour
}

// Returns the start of each quarter hour, in order.
pub fn Day.quarters(self) -> List<Moment> {
  claim result.size == @quarter_count()
  claim every index, start in result { start.micros() == @start.micros() + index * 15m.micros() }

  List.filled_by(@quarter_count(), index => @start + quarter_hour * index)
}

// Returns the start of the quarter hour that the operator calls `interval`, counting from 1.
pub fn Day.start_of_interval(self, interval: Int) -> Moment? {
  claim (result is not none) == (1 <= interval <= @quarter_count())
  claim if result is some(start) { @is_interval(interval, start) }

  if 1 <= interval <= @quarter_count() { @start + quarter_hour * (interval - 1) } else { none }
}

// Intervals count the time that has really passed since the day began, whatever the clocks show.
pub spec fn Day.is_interval(self, interval: Int, start: Moment) -> Bool {
  start.micros() == @start.micros() + (interval - 1) * 15m.micros()
}
