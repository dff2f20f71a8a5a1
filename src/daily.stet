// A duty that has a task for each day, which fails by itself, so that a call that hangs for one day
// holds up no other.
import queue
import tasks
import time
import zone
import ./duties
import ./failures { Failures, Job }
import ./state { StateFolder }
import ./steady_clock { now }

pub data DailyDuty { folder: StateFolder, market: zone.Zone, duty: Text, pause: Duration }

// Repeats the work for each day, until that day has ended. Returns when the task is canceled.
pub fn DailyDuty.run<E: Shown + Copy>(
  self,
  list_dates: fn() -> List<time.Date> fails E,
  work: concurrent fn(time.Date) fails E,
) {
  @follow_days(list_dates, date => {
    @report(date, failure_on(date, work))
    :again
  })
}

// Repeats a check for each day, until it has passed. The duty fails while the check does, but a
// pass doesn't end that, since the duty's work is still to be tried. Returns when the task is
// canceled.
pub fn DailyDuty.prepare<E: Shown + Copy>(
  self,
  list_dates: fn() -> List<time.Date> fails E,
  check: concurrent fn(time.Date) fails E,
) {
  @follow_days(list_dates, date => {
    reason = failure_on(date, check) else return :done
    @report(date, reason)
    :again
  })
}

// A panic counts as a failure. The pool would outlive it, and leave the day untended.
fn failure_on<E: Shown + Copy>(date: time.Date, work: concurrent fn(time.Date) fails E) -> Text? {
  duties.failure_of(() => tasks.isolated(() => work(date)))
}

fn DailyDuty.report(self, date: time.Date, failure: Text?) {
  duties.report(@folder, Job { duty: @duty, day: date }, failure)
}

type Next = again | done

// Starts a task for each date that's ever listed, or that an earlier try left failing.
fn DailyDuty.follow_days<E: Shown + Copy>(
  self,
  list_dates: fn() -> List<time.Date> fails E,
  round: concurrent fn(time.Date) -> Next,
) {
  var started = Set<time.Date>()
  inherited = Failures.all().filter_map((job, _) => if job.duty == @duty { job.day } else { none })
  new_dates = queue.Queue<time.Date>.new(1)
  new_dates.feed_workers(
    max_tasks: tasks.unlimited,
    produce: start => duties.repeat(@folder, @duty, @pause, () => {
      for date in list_dates() + inherited {
        if started.add(date) and not start(date) { return }
      }
    }),
    work: date => @follow_day(date, round),
  ) catch queue.Unfinished(_) {}  // It was canceled.
}

fn DailyDuty.follow_day(self, date: time.Date, round: concurrent fn(time.Date) -> Next) {
  while date >= @market.to_local(now()).date {
    if round(date) is :done or tasks.sleep(@pause) is not :woke { return }
  }

  _ = Failures.report(Job { duty: @duty, day: date }, none)  // A day that has ended fails no more.
}
