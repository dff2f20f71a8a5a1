// How trades reach a day. The trade file in force is netted for each day in view, and the amounts
// are kept in memory. A day's file only has a copy, since it may be replaced or removed. So the
// running keeper reads and changes its days only through the Book, which puts the amounts in.
import tasks
import time
import zone
import ./amounts { Amounts }
import ./calendar { Day }
import ./cutoffs { Cutoff }
import ./duties { try_each }
import ./schedules { Schedule }
import ./state { StateFolder }
import ./steady_clock { now }
import ./trades { Trade, net }

const longest_unchecked = 5s

pub data Book { folder: StateFolder, market: zone.Zone, cutoff: Cutoff, days_ahead: Size }

pub fn Book.today(self) -> time.Date { @market.to_local(now()).date }

// Returns the dates that are scheduled, and so follow the trade file.
pub fn Book.dates_in_view(self) -> List<time.Date> {
  closing = @market.to_local(now() + @cutoff.notice).date
  last = closing.plus_days(@days_ahead) else panic("the clock is at the end of the year 9999")
  today = @today()
  var dates = today.through(last)

  // An earlier run may have looked further ahead. Such a day stays in view if its file is removed.
  for date in @folder.dates() + Netted.dates() {
    if date >= today { dates.push_unique(date) }
  }

  dates
}

// ## Entering trades

// Returns true if just the days in view have been netted.
pub fn Book.has_netted_view(self) -> Bool { Set.of(@dates_in_view()) == Set.of(Netted.dates()) }

// Nets the trades for each day in view, and saves them.
pub fn Book.enter(self, trades: [Trade]) {
  dates = @dates_in_view()
  Netted.keep_only(dates)
  try_each(dates, date => {
    Netted.set(date, Frozen.of(net(trades, Day(date, @market))))
    _ = @save_trades(date)
  })
}

// Saves the netted amounts in the day's file if that has others, and returns what's saved.
pub fn Book.save_trades(self, date: time.Date) -> Schedule? {
  claim if succeeds {
    (last StateFolder.schedule returned kept and identical(result, kept))
      or (last StateFolder.change_schedule returned changed and identical(result, some(changed)))
  }

  Netted.record_check(date, now())
  saved = @folder.schedule(date)
  traded = Netted.traded_on(date) else return saved
  if traded.value == (saved?.traded else Map()) { return saved }
  if saved is none { @folder.remake_days() }
  @change(Day(date, @market), (edit _) => {})
}

// A day's duties save its trades as they go, but its file may be replaced while they all wait for
// calls that hang. So this checks any that they've left for too long. It runs until it's canceled.
pub fn Book.watch_files(self) {
  while tasks.sleep((Netted.oldest_check() else now()) + longest_unchecked - now()) is :woke {
    for date in Netted.unchecked_since(now() - longest_unchecked) {
      // The day's next round of sending reports any failure or panic.
      tasks.isolated(() => { _ = @save_trades(date) }) catch _ {}
    }
  }
}

// ## Reading and changing a day

// Returns the day's schedule with the netted amounts, and saves nothing.
pub fn Book.read(self, date: time.Date) -> Schedule? {
  var schedule = try @folder.schedule(date)
  @apply_trades(edit schedule)
  schedule
}

// Makes a change to the day's schedule with the netted amounts, and returns it once it's on disk.
pub fn Book.change<E>(self, day: Day, change: fn(edit Schedule) fails E) -> Schedule {
  @folder.change_schedule(day, (edit schedule) => {
    @apply_trades(edit schedule)
    change(edit schedule)
  })
}

// Saves a fact that doesn't depend on the trades, such as a verdict. Comparing the amounts at each
// one would slow a burst of messages or reminders.
pub fn Book.record<E>(self, day: Day, fact: fn(edit Schedule) fails E) {
  _ = @folder.change_schedule(day, fact)
}

// Returns the day, if it has a schedule.
pub fn Book.saved_day(self, date: time.Date) -> Day? { @folder.schedule(date)?.day }

fn Book.apply_trades(self, edit schedule: Schedule) {
  traded = Netted.traded_on(schedule.day.date) else return
  if traded.value != schedule.traded { schedule.set_traded(traded.value, @cutoff, now()) }
}

// ## The amounts in memory

pub shared port Netted = NettedDays {
  set,
  keep_only,
  dates,
  traded_on,
  record_check,
  oldest_check,
  unchecked_since,
}

pub type NettedDays { by_date: Map<time.Date, NettedDay> }

// `checked_at` is when the day's file was last compared with `traded`.
data NettedDay { traded: Frozen<Amounts>, checked_at: Moment = Moment.epoch() }

pub fn NettedDays.new() -> NettedDays { NettedDays { by_date: Map() } }

fn NettedDays.set(edit self, date: time.Date, traded: Frozen<Amounts>) {
  @by_date[date] = NettedDay { traded }
}

fn NettedDays.keep_only(edit self, dates: List<time.Date>) {
  @by_date.retain((date, _) => dates.has(date))
}

fn NettedDays.dates(self) -> List<time.Date> { @by_date.keys() }

// It's none for a day that has ended, and until this run has taken a trade file.
fn NettedDays.traded_on(self, date: time.Date) -> Frozen<Amounts>? { @by_date.get(date)?.traded }

fn NettedDays.record_check(edit self, date: time.Date, moment: Moment) {
  if edit @by_date.get(date) is some(day) { day.checked_at = moment }
}

fn NettedDays.oldest_check(self) -> Moment? { @by_date.map((_, day) => day.checked_at).min() }

fn NettedDays.unchecked_since(self, moment: Moment) -> List<time.Date> {
  @by_date.filter_map((date, day) => if day.checked_at <= moment { date } else { none })
}
