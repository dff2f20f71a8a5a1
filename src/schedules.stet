// All that's known about one delivery day, and when its next version is due.
import ./amounts { Amounts, Slot, amount_in }
import ./calendar { Day }
import ./versions { History }

pub data Timing {
  cutoff: Duration,  // before a quarter hour starts
  lead: Duration,    // before a cutoff, when gathering stops
  gather: Duration,  // the longest that a change waits for others
}

// The operator's answer to one version. Each Text is its reason for a rejection.
pub type Verdict = accepted | partly_rejected(Map<Slot, Text>) | rejected(Text)

pub data Schedule {
  day: Day,
  history: History = History(),
  traded: Amounts = Map(),
  // When the oldest change that's waiting for a version came.
  gathering_since: Moment = Moment.epoch(),
  verdicts: Map<Int, Verdict> = Map(),  // by version number
}

pub fn Schedule.set_traded(edit self, traded: Amounts, cutoff: Duration, now: Moment) {
  if @history.unsent(@traded, cutoff, now).is_empty() { @gathering_since = now }
  @traded = traded
}

pub fn Schedule.is_version_due(self, timing: Timing, now: Moment) -> Bool {
  // Gathering never holds a change back once its cutoff is near.
  claim every slot: Slot {
    if @history.outgoing is none
        and amount_in(@traded, slot) != @history.newest_amount(slot)
        and now + 30s < slot.start - timing.cutoff <= now + timing.lead {
      result
    }
  }

  if @history.outgoing is not none { return false }
  waiting = @history.unsent(@traded, timing.cutoff, now)
  if waiting.is_empty() { return false }

  // A day's first version doesn't wait, and nor does the replacement for one that never arrived.
  if @history.delivered.last()?.number != @history.last_number { return true }
  now >= @gathering_since + timing.gather
    or waiting.any((slot, _) => slot.start - timing.cutoff <= now + timing.lead)
}

pub fn Schedule.issue_if_due(edit self, timing: Timing, now: Moment) {
  if @is_version_due(timing, now) { @history.issue(@traded, timing.cutoff, now) }
}

// Returns false if we sent no such version. A verdict may overtake the reply to our own call, and
// then it's also the proof of delivery.
pub fn Schedule.record_verdict(edit self, number: Int, verdict: Verdict) -> Bool {
  // A verdict on one version says nothing of any other, or of one that's yet to be issued.
  claim every other: Int {
    other == number or identical(@verdicts.get(other), (old @verdicts).get(other))
  }

  claim if number > old @history.last_number { not result }
  claim if result {
    identical(@verdicts[number], verdict)
  } else {
    identical(@verdicts, old @verdicts)
  }

  @history.confirm(number)
  if not @history.was_delivered(number) { return false }
  @verdicts[number] = verdict
  true
}
