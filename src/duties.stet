// Runs one of the keeper's jobs over and over. A failure becomes an alert, and the job is tried
// again, since the next cutoff is coming whatever went wrong.
import system
import tasks
import ./alerts { Alerts, Job }
import ./state { StateFolder }

pub fn log(message: Str) { Log.line(system.unquoted_line(message)) }

// Returns when the task is canceled. A `retry_pause` replaces `pause` after a failure.
pub fn repeat<E: Shown>(
  folder: StateFolder,
  duty: Str,
  pause: Duration,
  retry_pause: Duration? = none,
  work: fn() fails E,
) {
  loop {
    next_pause = if attempt(folder, Job { duty }, work) { pause } else { retry_pause else pause }
    if tasks.sleep(next_pause) is not :woke { return }
  }
}

// Tries the work once, and returns true if it succeeded.
pub fn attempt<E: Shown>(folder: StateFolder, job: Job, work: fn() fails E) -> Bool {
  problem = problem_of(work)
  if tasks.is_canceled() { return false }
  if Alerts.report(job, problem) {
    log("{job.duty}: {job.describe(problem else "working again")}")
  }

  // If the disk won't take the alert, it's in the log, and any duty's next round tries again.
  publish_alerts(folder) catch _ {}
  problem is none
}

fn publish_alerts(folder: StateFolder) {
  if folder.existing_overview().alerts != Alerts.all() {
    folder.change_overview((edit overview) => overview.alerts = Alerts.all())
  }
}

pub data SomeFailed { problems: List<Text> }

pub SomeFailed is Shown {
  fn text(self) -> Text { @problems.join("; ") }
}

// Works on the items side by side, so that one that fails doesn't stop the others.
pub fn try_each<T: Shown, E: Shown>(items: [T], work: concurrent fn(T) fails E) {
  outcomes = tasks.map(items, max_tasks: 40, item => {
    problem_of(() => work(item)).map(problem => "{item}: {problem}")
  })

  problems = outcomes.filter_map(problem => problem)
  if not problems.is_empty() { fail SomeFailed { problems } }
}

fn problem_of<E: Shown>(work: fn() fails E) -> Text? {
  work() catch e { return "{e}" }
  none
}
