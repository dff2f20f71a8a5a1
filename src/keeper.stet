// The running keeper. Each of its duties is a task, so a slow one doesn't hold up the others.
import tasks
import time
import zone
import ./calendar { Day }
import ./duties { for_each_date }
import ./schedules { Timing }
import ./state { StateFolder }
import ./steady_clock { now }
import ./trade_watch { TradeWatch }
import ./trades { Trade, net }

const tick = 1s

pub data Keeper {
  folder: StateFolder,
  trade_file: Path,
  market: zone.Zone,
  timing: Timing,
  days_ahead: Size,
}

// Returns when the task is canceled.
pub fn Keeper.run(self) {
  var booking = Booking { watch: TradeWatch(@trade_file) }
  duties.repeat(@folder, "reading trades", tick, () => @follow_trades(edit booking))
}

fn Keeper.today(self) -> time.Date { @market.to_local(now()).date }

// ## Trades

// `booked_dates` are those whose schedules are known to have the watch's trades.
data Booking { watch: TradeWatch, booked_dates: List<time.Date> = [] }

fn Keeper.follow_trades(self, edit booking: Booking) {
  has_changed = booking.watch.look() catch e {
    @book(edit booking)  // A new day still gets the last good trades.
    fail e
  }

  if has_changed { booking.booked_dates.clear() }
  @book(edit booking)
}

fn Keeper.book(self, edit booking: Booking) {
  trades = booking.watch.trades else return
  dates = @dates_in_view()
  if dates == booking.booked_dates { return }
  for_each_date(dates, date => @book_day(trades, Day(date, @market)))
  booking.booked_dates = dates
}

fn Keeper.dates_in_view(self) -> List<time.Date> {
  closing = @market.to_local(now() + @timing.cutoff).date
  last = closing.plus_days(@days_ahead) else panic("the clock is at the end of the year 9999")
  var dates = @today().through(last)

  // An earlier run may have looked further ahead.
  for date in @folder.dates_from(@today()) { dates.push_unique(date) }
  dates
}

fn Keeper.book_day(self, trades: [Trade], day: Day) {
  traded = net(trades, day)
  if traded == (@folder.schedule(day.date)?.traded else Map()) { return }
  _ = @folder.change_schedule(
    day,
    (edit schedule) => schedule.set_traded(traded, @timing.cutoff, now()),
  )
}
