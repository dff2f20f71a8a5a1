// A duty that has a task for each day, which fails by itself, so that a call that hangs for one day
// holds up no other.
import queue
import tasks
import time
import zone
import ./failures { Failures, Job }
import ./duties
import ./state { StateFolder }
import ./steady_clock { now }

pub data DailyDuty { folder: StateFolder, market: zone.Zone, duty: Text, pause: Duration }

// Repeats the work for each date that's ever listed, or that an earlier run left failing, until
// that day has ended. Returns when the task is canceled.
pub fn DailyDuty.run<E: Shown + Copy>(
  self,
  list_dates: fn() -> List<time.Date> fails E,
  work: concurrent fn(time.Date) fails E,
) {
  var started = Set<time.Date>()
  inherited = Failures.all().filter_map((job, _) => if job.duty == @duty { job.day } else { none })
  new_dates = queue.Queue<time.Date>.new(1)
  new_dates.feed_workers(
    max_tasks: tasks.unlimited,
    produce: start => duties.repeat(@folder, @duty, @pause, () => {
      for date in list_dates() + inherited {
        if started.add(date) and not start(date) { return }
      }
    }),
    work: date => @repeat(date, () => work(date)),
  ) catch queue.Unfinished(_) {}  // It was canceled.
}

fn DailyDuty.repeat<E: Shown + Copy>(self, date: time.Date, work: concurrent fn() fails E) {
  job = Job { duty: @duty, day: date }
  while date >= @market.to_local(now()).date {
    // This makes a panic a failure. The pool would outlive it, and leave the day untended.
    _ = duties.attempt(@folder, job, () => tasks.isolated(() => work()))
    if tasks.sleep(@pause) is not :woke { return }
  }

  _ = Failures.report(job, none)
}
