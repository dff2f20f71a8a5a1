// All that's known about one delivery day. issuing.stet has the rules for its next version.
part issuing

import bytes { Bytes }
import ./amounts { Amounts, Partner, Slot, amount_in }
import ./calendar { Day }
import ./cutoffs { Cutoff }
import ./old_formats { ScheduleV1 }
import ./reports { Report }
import ./standings {
  accepted_amount, held_instead, holds_traded, is_answer_awaited, is_traded_held, stands_rejected,
  waits_for_answer,
}
import ./steady_clock { has_waited }
import ./timing { Timing }
import ./verdicts { Verdict }
import ./versions { History, amount_after }

pub data Schedule {
  day: Day,
  history: History = History(),
  traded: Amounts = Map(),
  // When the oldest change that's waiting for a version came.
  gathering_since: Moment = Moment.epoch(),
  verdicts: Map<Int, Verdict> = Map(),  // by version number
  reports: Map<Partner, Report> = Map(),
  reminded_at: Map<Partner, Moment> = Map(),
}

pub Schedule is Bytes {
  is_saved = true
  version = 2
  fn upgrade(take old: ScheduleV1) -> Schedule {
    Schedule {
      day: old.day,
      history: old.history,
      traded: old.traded,
      gathering_since: old.gathering_since,
      verdicts: old.fitting_verdicts(),
      reports: old.reports,
      reminded_at: old.reminded_at,
    }
  }
}

pub fn Schedule.set_traded(edit self, traded: Amounts, cutoff: Cutoff, now: Moment) {
  if @history.unsent(@traded, cutoff, now).is_empty() { @gathering_since = now }
  @traded = traded
}

// Returns false if we sent no such version. A verdict may overtake the reply to our own call, and
// then it's also the proof of delivery.
pub fn Schedule.record_verdict(edit self, number: Int, verdict: Verdict) -> Bool {
  // A verdict on one version says nothing of any other, or of one that's yet to be issued.
  claim every other: Int {
    other == number or identical(@verdicts.get(other), (old @verdicts).get(other))
  }

  claim if number > old @history.last_number { not result }
  claim if result {
    identical(@verdicts[number], verdict.after((old @verdicts).get(number)))
  } else {
    identical(@verdicts, old @verdicts)
  }

  @history.confirm(number)
  if not @history.was_delivered(number) { return false }
  @verdicts[number] = verdict.after(@verdicts.get(number))
  true
}

pub spec fn Schedule.rejects_by_name(self, number: Int, slot: Slot) -> Bool {
  @verdicts.get(number) is some(:partly_rejected(reasons)) and reasons.has(slot)
}

// Replaces the partner's report, unless that's about a newer version. Returns false if we sent no
// such version.
pub fn Schedule.record_report(edit self, partner: Partner, report: Report) -> Bool {
  @history.confirm(report.version)
  if not @history.was_delivered(report.version) { return false }
  if @reports.get(partner) is some(known) {
    if known.version > report.version { return true }
    if known.declared != report.declared { @reminded_at.swap_remove(partner) }
  }

  @reports[partner] = report
  true
}

// A report that came while the reminder was on its way still needs one of its own.
pub fn Schedule.record_reminder(edit self, partner: Partner, chased: Report, now: Moment) {
  if @reports.get(partner) == chased { @reminded_at[partner] = now }
}
