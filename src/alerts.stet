// What's failing in the running keeper. The overview only has a copy, since it may be replaced.
import time

// A duty, or the part of one that's for a single day.
pub data Job { duty: Text, day: time.Date? = none }

pub fn Job.describe(self, outcome: Str) -> Text {
  if @day is some(date) { "{date}: {outcome}" } else { outcome }
}

// Returns one text for each failing duty, with its days in order.
pub fn by_duty(problems: Map<Job, Text>) -> Map<Text, Text> {
  claim result.is_empty() == problems.is_empty()

  var texts = Map<Text, Text>()
  for job in problems.keys().sorted_by(job => job.day?.text() else "") {
    edit text = texts.get_or_insert(job.duty, "")
    if not text.is_empty() { text.add("; ") }
    text.add(job.describe(problems[job]))
  }

  texts
}

pub shared port Alerts = AlertBoard { report, all }

pub type AlertBoard {
  problems: Map<Job, Text>,
  logged: Map<Job, Text> = Map(),  // those of them that this run has met itself
}

// An earlier run's alerts stand until their jobs have been tried again.
pub fn AlertBoard.new(saved: Map<Job, Text>) -> AlertBoard { AlertBoard { problems: saved } }

// Records how a try at the job ended, and returns true if that's news for the log.
pub fn AlertBoard.report(edit self, job: Job, problem: Text?) -> Bool {
  // One job's success never ends another's alert.
  claim every other: Job {
    @problems.get(other) == if other == job { problem } else { (old @problems).get(other) }
  }

  is_news = @logged.get(job) != problem
  if problem is some(reason) {
    @problems[job] = reason
    @logged[job] = reason
  } else {
    @problems.swap_remove(job)
    @logged.swap_remove(job)
  }

  is_news
}

pub fn AlertBoard.all(self) -> Map<Job, Text> { @problems }
