// What's failing in the running keeper. A job has a failure from a try that failed until one that
// succeeds. The status prints a warning for each failing duty, and alarms name those duties. The
// overview only has a copy, since it may be replaced.
import time

// A duty, or the part of one that's for a single day.
pub data Job { duty: Text, day: time.Date? = none }

pub fn Job.describe(self, outcome: Str) -> Text {
  if @day is some(date) { "{date}: {outcome}" } else { outcome }
}

// Returns one text for each failing duty, with its days in order.
pub fn by_duty(failures: Map<Job, Text>) -> Map<Text, Text> {
  claim result.is_empty() == failures.is_empty()

  var texts = Map<Text, Text>()
  for job in failures.keys().sorted_by(job => job.day?.text() else "") {
    edit text = texts.get_or_insert(job.duty, "")
    if not text.is_empty() { text.add("; ") }
    text.add(job.describe(failures[job]))
  }

  texts
}

pub shared port Failures = FailureBoard { report, all }

pub type FailureBoard {
  reasons: Map<Job, Text>,
  logged: Map<Job, Text> = Map(),  // those of them that this run has met itself
}

// An earlier run's failures stand until their jobs have been tried again.
pub fn FailureBoard.new(saved: Map<Job, Text>) -> FailureBoard { FailureBoard { reasons: saved } }

// Records how a try at the job ended, and returns true if the log doesn't say so yet.
pub fn FailureBoard.report(edit self, job: Job, failure: Text?) -> Bool {
  // One job's success never ends another's failure.
  claim every other: Job {
    @reasons.get(other) == if other == job { failure } else { (old @reasons).get(other) }
  }

  is_unlogged = @logged.get(job) != failure
  if failure is some(reason) {
    @reasons[job] = reason
    @logged[job] = reason
  } else {
    @reasons.swap_remove(job)
    @logged.swap_remove(job)
  }

  is_unlogged
}

pub fn FailureBoard.all(self) -> Map<Job, Text> { @reasons }
