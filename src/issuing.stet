// When a day's next version is due, and what it then says.
part of schedules

pub fn Schedule.is_version_due(self, timing: Timing, now: Moment) -> Bool {
  // Gathering never holds a change back once its cutoff is near.
  claim every slot: Slot {
    if @history.outgoing is none
        and amount_in(@traded, slot) != @history.newest_amount(slot)
        and timing.cutoff.leaves_time(slot.start, now)
        and slot.start - timing.cutoff.notice <= now + timing.lead {
      result
    }
  }

  // No version goes for the sake of closed quarter hours alone.
  claim if result {
    any slot: Slot {
      timing.cutoff.leaves_time(slot.start, now) and @has_use_for_version(slot)
    }
  }

  // An unanswered version is sent again for as long as an open quarter hour waits for it.
  claim every slot: Slot {
    if @history.outgoing is none
        and @is_unanswered_too_long(timing, now)
        and waits_for_answer(self, slot, timing.cutoff, now) {
      result
    }
  }

  // Until then, nothing follows an unanswered version but a change to an open quarter hour.
  claim if result
      and @history.delivered.last() is some(newest)
      and not @verdicts.has(newest.number) {
    any slot: Slot {
      (@is_unanswered_too_long(timing, now) and waits_for_answer(self, slot, timing.cutoff, now))
        or (timing.cutoff.leaves_time(slot.start, now)
          and amount_in(@traded, slot) != @history.newest_amount(slot))
    }
  }

  if @history.outgoing is not none { return false }
  if @is_offer_due(timing, now) or @is_answer_overdue(timing, now) { return true }
  waiting = @history.unsent(@traded, timing.cutoff, now)
  if waiting.is_empty() { return false }

  // A day's first version doesn't wait, and nor does the replacement for one that never arrived.
  if @history.delivered.last()?.number != @history.last_number { return true }
  has_waited(timing.gather, @gathering_since, now)
    or waiting.any((slot, _) => slot.start - timing.cutoff.notice <= now + timing.lead)
}

// What was rejected is offered again while it's open, as the cause may have been put right.
fn Schedule.is_offer_due(self, timing: Timing, now: Moment) -> Bool {
  newest = @history.delivered.last() else return false
  if not has_waited(timing.chase, newest.issued_at, now) { return false }
  verdict = @verdicts.get(newest.number) else return false
  match verdict {
    :accepted => false
    :partly_rejected(reasons) => reasons.any((slot, _) => timing.cutoff.is_open(slot.start, now))
    :rejected(_) => @history.newest_amounts().any((slot, _) => {
      timing.cutoff.is_open(slot.start, now) and not is_traded_held(self, slot)
    })
  }
}

// Whether it's time to repeat the newest delivered version.
fn Schedule.is_answer_overdue(self, timing: Timing, now: Moment) -> Bool {
  resend = timing.resend else return false
  newest = @history.delivered.last() else return false
  not @verdicts.has(newest.number)
    and resend.has_waited(newest.issued_at, now)
    and is_answer_awaited(self, timing.cutoff, now)
}

pub fn Schedule.issue_if_due(edit self, timing: Timing, now: Moment) {
  // A version that's due is issued, with the traded amount for all that's still open.
  claim if (old self).is_version_due(timing, now) {
    @history.outgoing is not none and every slot: Slot {
      if timing.cutoff.leaves_time(slot.start, now) {
        @history.newest_amount(slot) == amount_in(@traded, slot)
      }
    }
  }

  // A closed slot repeats its last delivered amount, unless that stands rejected.
  claim if (old self).is_version_due(timing, now) {
    every slot: Slot {
      if not timing.cutoff.leaves_time(slot.start, now) {
        @history.newest_amount(slot)
          == if stands_rejected(@history.delivered, @verdicts, slot) {
            accepted_amount(@history.delivered, @verdicts, slot)
          } else {
            amount_after(@history.delivered, slot)
          }
      }
    }
  }

  // Once every verdict is in, accepting the new version can't alter a closed slot at the operator.
  claim if (old self).is_version_due(timing, now)
      and every version in @history.delivered { @verdicts.has(version.number) } {
    every slot: Slot {
      if timing.cutoff.has_passed(slot.start, now) {
        @history.newest_amount(slot) == accepted_amount(@history.delivered, @verdicts, slot)
      }
    }
  }

  // Nor can a retry, however late it is and whatever cutoff a restart brings.
  claim if (old self).is_version_due(timing, now)
      and every version in @history.delivered { @verdicts.has(version.number) } {
    @history.outgoing is some(issued) and every slot: Slot, cutoff: Cutoff, later: Moment {
      if @history.newest_amount(slot) != accepted_amount(@history.delivered, @verdicts, slot)
          and issued.can_arrive_in_time(cutoff, later) {
        cutoff.leaves_time(slot.start, later) and issued.valid_until <= slot.start - cutoff.notice
      }
    }
  }

  // A repeat says just what its original did, so accepting it can't pass off other amounts. It's
  // never early, and never for closed quarter hours alone.
  claim if (old @history).outgoing is none
      and @history.outgoing is some(issued)
      and issued.is_repeat {
    issued.issued_at == now
      and (old self).is_unanswered_too_long(timing, now)
      and (any slot: Slot { waits_for_answer(old self, slot, timing.cutoff, now) })
      and every slot: Slot {
        @history.newest_amount(slot) == amount_after(@history.delivered, slot)
      }
  }

  if @is_version_due(timing, now) {
    @history.issue(@traded, timing.cutoff, now, held_instead(self), @is_answer_overdue(timing, now))
  }
}

// ## The terms of the claims

// The slot was rejected by name, or its traded amount is still to be sent or accepted.
pub spec fn Schedule.has_use_for_version(self, slot: Slot) -> Bool {
  (@history.delivered.last() is some(newest) and @rejects_by_name(newest.number, slot))
    or amount_in(@traded, slot) != @history.newest_amount(slot)
    or not holds_traded(self, slot)
}

// The newest delivered version has no verdict, and `--resend` has passed since it was issued. If
// that time lies ahead, it has passed since this run began.
pub spec fn Schedule.is_unanswered_too_long(self, timing: Timing, now: Moment) -> Bool {
  timing.resend is some(resend)
    and @history.delivered.last() is some(newest)
    and not @verdicts.has(newest.number)
    and (now >= newest.issued_at + resend.span
      or (now < newest.issued_at and now >= resend.run_began + resend.span))
}
