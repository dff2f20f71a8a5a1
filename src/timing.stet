// The options that say when a keeper acts.
import ./cutoffs { Cutoff }

pub data Timing {
  cutoff: Cutoff,
  lead: Duration,          // before a cutoff, when gathering stops
  gather: Duration,        // the longest that a change waits for others
  chase: Duration,         // between reminders, and between offers of a rejected amount
  resend: Resend? = none,  // before a version that has no verdict is repeated
}

pub type Patience = Duration where 10s <= it <= 24h

pub data Resend { span: Patience, run_began: Moment }

// A time of issue that lies ahead came from an earlier run, whose clock was ahead of this one's.
// Such a version may be only seconds old, but it's at least as old as this run.
pub fn Resend.has_waited(self, issued_at: Moment, now: Moment) -> Bool {
  now >= (if issued_at > now { @run_began } else { issued_at }) + @span
}
