// All that's known about one delivery day, and when its next version is due.
import bytes { Bytes }
import ./amounts { Amounts, Partner, Slot, amount_in }
import ./calendar { Day }
import ./cutoffs { Cutoff }
import ./old_formats { ScheduleV1 }
import ./reports { Report }
import ./standings {
  accepted_amount, held_instead, holds_traded, is_answer_awaited, is_traded_held, stands_rejected,
  waits_for_answer,
}
import ./steady_clock { has_waited }
import ./timing { Timing }
import ./verdicts { Verdict }
import ./versions { History, amount_after }

pub data Schedule {
  day: Day,
  history: History = History(),
  traded: Amounts = Map(),
  // When the oldest change that's waiting for a version came.
  gathering_since: Moment = Moment.epoch(),
  verdicts: Map<Int, Verdict> = Map(),  // by version number
  reports: Map<Partner, Report> = Map(),
  reminded_at: Map<Partner, Moment> = Map(),
}

pub Schedule is Bytes {
  is_saved = true
  version = 2
  fn upgrade(take old: ScheduleV1) -> Schedule {
    Schedule {
      day: old.day,
      history: old.history,
      traded: old.traded,
      gathering_since: old.gathering_since,
      verdicts: old.fitting_verdicts(),
      reports: old.reports,
      reminded_at: old.reminded_at,
    }
  }
}

pub fn Schedule.set_traded(edit self, traded: Amounts, cutoff: Cutoff, now: Moment) {
  if @history.unsent(@traded, cutoff, now).is_empty() { @gathering_since = now }
  @traded = traded
}

pub fn Schedule.is_version_due(self, timing: Timing, now: Moment) -> Bool {
  // Gathering never holds a change back once its cutoff is near.
  claim every slot: Slot {
    if @history.outgoing is none
        and amount_in(@traded, slot) != @history.newest_amount(slot)
        and timing.cutoff.leaves_time(slot.start, now)
        and slot.start - timing.cutoff.notice <= now + timing.lead {
      result
    }
  }

  // No version goes for the sake of closed quarter hours alone.
  claim if result {
    any slot: Slot {
      timing.cutoff.leaves_time(slot.start, now) and @has_use_for_version(slot)
    }
  }

  // An unanswered version is sent again for as long as an open quarter hour waits for it.
  claim every slot: Slot {
    if @history.outgoing is none
        and @is_unanswered_too_long(timing, now)
        and waits_for_answer(self, slot, timing.cutoff, now) {
      result
    }
  }

  // Until then, nothing follows an unanswered version but a change to an open quarter hour.
  claim if result
      and @history.delivered.last() is some(newest)
      and not @verdicts.has(newest.number) {
    any slot: Slot {
      (@is_unanswered_too_long(timing, now) and waits_for_answer(self, slot, timing.cutoff, now))
        or (timing.cutoff.leaves_time(slot.start, now)
          and amount_in(@traded, slot) != @history.newest_amount(slot))
    }
  }

  if @history.outgoing is not none { return false }
  if @is_offer_due(timing, now) or @is_answer_overdue(timing, now) { return true }
  waiting = @history.unsent(@traded, timing.cutoff, now)
  if waiting.is_empty() { return false }

  // A day's first version doesn't wait, and nor does the replacement for one that never arrived.
  if @history.delivered.last()?.number != @history.last_number { return true }
  has_waited(timing.gather, @gathering_since, now)
    or waiting.any((slot, _) => slot.start - timing.cutoff.notice <= now + timing.lead)
}

// The slot was rejected by name, or its traded amount is still to be sent or accepted.
pub spec fn Schedule.has_use_for_version(self, slot: Slot) -> Bool {
  is_singled_out = @history.delivered.last() is some(newest)
    and @verdicts.get(newest.number) is some(:partly_rejected(reasons))
    and reasons.has(slot)
  is_singled_out
    or amount_in(@traded, slot) != @history.newest_amount(slot)
    or not holds_traded(self, slot)
}

pub spec fn Schedule.rejects_by_name(self, number: Int, slot: Slot) -> Bool {
  @verdicts.get(number) is some(:partly_rejected(reasons)) and reasons.has(slot)
}

// The newest delivered version has no verdict, and `--resend` has passed since it was issued. If
// that time lies ahead, it has passed since this run began.
pub spec fn Schedule.is_unanswered_too_long(self, timing: Timing, now: Moment) -> Bool {
  timing.resend is some(resend)
    and @history.delivered.last() is some(newest)
    and not @verdicts.has(newest.number)
    and (now >= newest.issued_at + resend.span
      or (now < newest.issued_at and now >= resend.run_began + resend.span))
}

// What was rejected is offered again while it's open, as the cause may have been put right.
fn Schedule.is_offer_due(self, timing: Timing, now: Moment) -> Bool {
  newest = @history.delivered.last() else return false
  if not has_waited(timing.chase, newest.issued_at, now) { return false }
  verdict = @verdicts.get(newest.number) else return false
  match verdict {
    :accepted => false
    :partly_rejected(reasons) => reasons.any((slot, _) => timing.cutoff.is_open(slot.start, now))
    :rejected(_) => @history.newest_amounts().any((slot, _) => {
      timing.cutoff.is_open(slot.start, now) and not is_traded_held(self, slot)
    })
  }
}

// Whether it's time to repeat the newest delivered version.
fn Schedule.is_answer_overdue(self, timing: Timing, now: Moment) -> Bool {
  resend = timing.resend else return false
  newest = @history.delivered.last() else return false
  not @verdicts.has(newest.number)
    and resend.has_waited(newest.issued_at, now)
    and is_answer_awaited(self, timing.cutoff, now)
}

pub fn Schedule.issue_if_due(edit self, timing: Timing, now: Moment) {
  // A version that's due is issued, with the traded amount for all that's still open.
  claim if (old self).is_version_due(timing, now) {
    @history.outgoing is not none and every slot: Slot {
      if timing.cutoff.leaves_time(slot.start, now) {
        @history.newest_amount(slot) == amount_in(@traded, slot)
      }
    }
  }

  // A closed slot repeats its last delivered amount, unless that stands rejected.
  claim if (old self).is_version_due(timing, now) {
    every slot: Slot {
      if not timing.cutoff.leaves_time(slot.start, now) {
        @history.newest_amount(slot)
          == if stands_rejected(@history.delivered, @verdicts, slot) {
            accepted_amount(@history.delivered, @verdicts, slot)
          } else {
            amount_after(@history.delivered, slot)
          }
      }
    }
  }

  // Once every verdict is in, accepting the new version can't alter a closed slot at the operator.
  claim if (old self).is_version_due(timing, now)
      and every version in @history.delivered { @verdicts.has(version.number) } {
    every slot: Slot {
      if timing.cutoff.has_passed(slot.start, now) {
        @history.newest_amount(slot) == accepted_amount(@history.delivered, @verdicts, slot)
      }
    }
  }

  // Nor can a retry, however late it is and whatever cutoff a restart brings.
  claim if (old self).is_version_due(timing, now)
      and every version in @history.delivered { @verdicts.has(version.number) } {
    @history.outgoing is some(issued) and every slot: Slot, cutoff: Cutoff, later: Moment {
      if @history.newest_amount(slot) != accepted_amount(@history.delivered, @verdicts, slot)
          and issued.can_arrive_in_time(cutoff, later) {
        cutoff.leaves_time(slot.start, later) and issued.valid_until <= slot.start - cutoff.notice
      }
    }
  }

  // A repeat says just what its original did, so accepting it can't pass off other amounts. It's
  // never early, and never for closed quarter hours alone.
  claim if (old @history).outgoing is none
      and @history.outgoing is some(issued)
      and issued.is_repeat {
    issued.issued_at == now
      and (old self).is_unanswered_too_long(timing, now)
      and (any slot: Slot { waits_for_answer(old self, slot, timing.cutoff, now) })
      and every slot: Slot {
        @history.newest_amount(slot) == amount_after(@history.delivered, slot)
      }
  }

  if @is_version_due(timing, now) {
    @history.issue(@traded, timing.cutoff, now, held_instead(self), @is_answer_overdue(timing, now))
  }
}

// Returns false if we sent no such version. A verdict may overtake the reply to our own call, and
// then it's also the proof of delivery.
pub fn Schedule.record_verdict(edit self, number: Int, verdict: Verdict) -> Bool {
  // A verdict on one version says nothing of any other, or of one that's yet to be issued.
  claim every other: Int {
    other == number or identical(@verdicts.get(other), (old @verdicts).get(other))
  }

  claim if number > old @history.last_number { not result }
  claim if result {
    identical(@verdicts[number], verdict.after((old @verdicts).get(number)))
  } else {
    identical(@verdicts, old @verdicts)
  }

  @history.confirm(number)
  if not @history.was_delivered(number) { return false }
  @verdicts[number] = verdict.after(@verdicts.get(number))
  true
}

// Replaces the partner's report, unless that's about a newer version. Returns false if we sent no
// such version.
pub fn Schedule.record_report(edit self, partner: Partner, report: Report) -> Bool {
  @history.confirm(report.version)
  if not @history.was_delivered(report.version) { return false }
  if @reports.get(partner) is some(known) {
    if known.version > report.version { return true }
    if known.declared != report.declared { @reminded_at.swap_remove(partner) }
  }

  @reports[partner] = report
  true
}

// A report that came while the reminder was on its way still needs one of its own.
pub fn Schedule.record_reminder(edit self, partner: Partner, chased: Report, now: Moment) {
  if @reports.get(partner) == chased { @reminded_at[partner] = now }
}
