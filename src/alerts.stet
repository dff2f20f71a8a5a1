// What's failing in the running keeper. The overview only has a copy, since it may be replaced.

pub shared port Alerts = AlertBoard { report, all }

pub type AlertBoard {
  problems: Map<Text, Text>,        // by duty
  logged: Map<Text, Text> = Map(),  // those of them that this run has met itself
}

// An earlier run's alerts stand until their duties have been tried again.
pub fn AlertBoard.new(saved: Map<Text, Text>) -> AlertBoard { AlertBoard { problems: saved } }

// Records how a try at the duty ended, and returns true if that's news for the log.
pub fn AlertBoard.report(edit self, duty: Text, problem: Text?) -> Bool {
  // Only its own success ends a duty's alert.
  claim every other: Text {
    @problems.get(other) == if other == duty { problem } else { (old @problems).get(other) }
  }

  is_news = @logged.get(duty) != problem
  if problem is some(reason) {
    @problems[duty] = reason
    @logged[duty] = reason
  } else {
    @problems.swap_remove(duty)
    @logged.swap_remove(duty)
  }

  is_news
}

pub fn AlertBoard.all(self) -> Map<Text, Text> { @problems }
