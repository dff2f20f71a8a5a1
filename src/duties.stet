// Runs one of the keeper's jobs over and over. A failure is reported, and the job is tried again,
// since the next cutoff is coming whatever went wrong.
import system
import tasks
import ./failures { Failures, Job }
import ./state { StateFolder }

pub fn log(message: Str) { Log.line(system.unquoted_line(message)) }

// Returns when the task is canceled. A `retry_pause` replaces `pause` after a failure.
pub fn repeat<E: Shown>(
  folder: StateFolder,
  duty: Str,
  pause: Duration,
  retry_pause: Duration? = none,
  work: fn() fails E,
) {
  loop {
    next_pause = if attempt(folder, Job { duty }, work) { pause } else { retry_pause else pause }
    if tasks.sleep(next_pause) is not :woke { return }
  }
}

// Tries the work once, and returns true if it succeeded.
pub fn attempt<E: Shown>(folder: StateFolder, job: Job, work: fn() fails E) -> Bool {
  failure = failure_of(work)
  report(folder, job, failure)
  failure is none
}

// Records how a try at the job ended. One that was cut short by a cancel shows nothing.
pub fn report(folder: StateFolder, job: Job, failure: Text?) {
  if tasks.is_canceled() { return }
  if Failures.report(job, failure) {
    log("{job.duty}: {job.describe(failure else "working again")}")
  }

  // If the disk won't take the failure, it's in the log, and any duty's next round tries again.
  publish_failures(folder) catch _ {}
}

fn publish_failures(folder: StateFolder) {
  if folder.existing_overview().failures != Failures.all() {
    folder.change_overview((edit overview) => overview.failures = Failures.all())
  }
}

pub data SomeFailed { reasons: List<Text> }

pub SomeFailed is Shown {
  fn text(self) -> Text { @reasons.join("; ") }
}

// Works on the items side by side, so that one that fails doesn't stop the others.
pub fn try_each<T: Shown, E: Shown>(items: [T], work: concurrent fn(T) fails E) {
  outcomes = tasks.map(items, max_tasks: 40, item => {
    failure_of(() => work(item)).map(reason => "{item}: {reason}")
  })

  reasons = outcomes.filter_map(failure => failure)
  if not reasons.is_empty() { fail SomeFailed { reasons } }
}

// Tries the work, and returns the reason if it fails.
pub fn failure_of<E: Shown>(work: fn() fails E) -> Text? {
  work() catch e { return "{e}" }
  none
}
