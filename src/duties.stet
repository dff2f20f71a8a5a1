// Runs one of the keeper's jobs over and over. A failure becomes an alert, and the job is tried
// again, since the next cutoff is coming whatever went wrong.
import system
import tasks
import ./state { StateFolder }

pub fn log(message: Str) { Log.line(system.unquoted_line(message)) }

// Returns when the task is canceled. A `retry_pause` replaces `pause` after a failure.
pub fn repeat<E: Shown>(
  folder: StateFolder,
  duty: Str,
  pause: Duration,
  retry_pause: Duration? = none,
  work: fn() fails E,
) {
  var logged: Text? = none, is_published = false
  loop {
    problem = problem_of(work)
    if tasks.is_canceled() { return }
    if problem != logged {
      log("{duty}: {problem else "working again"}")
      logged = problem
      is_published = false
    }

    // If the disk won't take the alert, it's in the log, and the next round tries again.
    if not is_published {
      is_published = problem_of(() => publish(folder, duty, logged)) is none
    }

    next_pause = if problem is none { pause } else { retry_pause else pause }
    if tasks.sleep(next_pause) is not :woke { return }
  }
}

fn publish(folder: StateFolder, duty: Str, problem: Text?) {
  folder.change_overview((edit overview) => {
    if problem is some(reason) {
      overview.alerts[duty] = reason
    } else {
      overview.alerts.swap_remove(duty)
    }
  })
}

pub data SomeFailed { problems: List<Text> }

pub SomeFailed is Shown {
  fn text(self) -> Text { @problems.join("; ") }
}

// Works on the items side by side, so that one that fails doesn't stop the others.
pub fn try_each<T: Shown, E: Shown>(items: [T], work: concurrent fn(T) fails E) {
  outcomes = tasks.map(items, max_tasks: 40, item => {
    problem_of(() => work(item)).map(problem => "{item}: {problem}")
  })

  problems = outcomes.filter_map(problem => problem)
  if not problems.is_empty() { fail SomeFailed { problems } }
}

fn problem_of<E: Shown>(work: fn() fails E) -> Text? {
  work() catch e { return "{e}" }
  none
}
