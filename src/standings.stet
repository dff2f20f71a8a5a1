// Works out where one slot stands, from the versions and the answers to them. Nothing here is
// stored, so it makes no difference which version was answered first. The order of one version's
// own verdicts does matter, and was settled by `Verdict.after` as they were recorded.
import ./amounts { Amounts, Mw, Partner, Slot, amount_in }
import ./cutoffs { Cutoff }
import ./reports { Figure, Report }
import ./schedules { Schedule }
import ./verdicts { Verdict }
import ./versions { Version, amount_after }

pub table Group | title: Str {
  agreed        | "agreed"
  pending       | "pending"
  to_fix        | "to fix"
  too_late      | "too late"
}

pub type State = agreed | unsent | unanswered | rejected(reason: Text) | mismatch

pub data Standing {
  state: State,
  is_open: Bool,
  traded: Mw,
  sent: Mw,
  accepted: Mw,
  declared: Figure?,  // the partner's amount, if it's known to differ from `traded`
}

pub fn Standing.group(self) -> Group { group_of(@state, @is_open) }

table group_of(state: State, is_still_open: Bool) -> Group {
  :agreed                   | _     => :agreed
  :unanswered               | _     => :pending
  _                         | false => :too_late
  :unsent                   | true  => :pending
  :rejected(_) or :mismatch | true  => :to_fix
}

pub fn standing_of(schedule: Schedule, slot: Slot, cutoff: Cutoff, now: Moment) -> Standing {
  // A slot is agreed only if the last amount that the operator accepted is the one that we traded.
  claim if result.group() is :agreed {
    accepted_amount(schedule.history.delivered, schedule.verdicts, slot)
      == amount_in(schedule.traded, slot)
  }

  // Nor is it agreed while the partner disputes it, and just then is the partner's amount shown.
  claim if is_disputed(schedule, slot) {
    result.group() is not :agreed and result.declared == declared_for(schedule, slot)
  } else {
    result.declared is none
  }

  // Nor while a version with another amount could still be accepted, even if a later one went back
  // to the accepted amount. If nothing else is wrong, it's pending.
  claim if awaits_other_amount(schedule, slot) { result.group() is not :agreed }
  claim if awaits_other_amount(schedule, slot) and is_in_order(schedule, slot) {
    result.group() is :pending
  }

  // Otherwise it does become agreed.
  claim if not awaits_other_amount(schedule, slot) and is_in_order(schedule, slot) {
    result.group() is :agreed
  }

  // Nobody is told to give up while there's time, or to fix what can't be changed.
  claim if cutoff.leaves_time(slot.start, now) { result.group() is not :too_late }
  claim if cutoff.has_passed(slot.start, now) { result.group() is not :to_fix }

  // A change that missed its cutoff isn't left pending.
  claim if cutoff.has_passed(slot.start, now)
      and schedule.history.newest_amount(slot) != amount_in(schedule.traded, slot)
      and not holds_traded(schedule, slot) {
    result.group() is :too_late
  }

  // The amounts that are shown are those that the claims above are about.
  claim result.traded == amount_in(schedule.traded, slot)
    and result.sent == schedule.history.newest_amount(slot)
    and result.accepted == accepted_amount(schedule.history.delivered, schedule.verdicts, slot)

  Progress { traded, sent, accepted, rejection, is_in_doubt, disputed } =
    progress_of(schedule, slot)
  declared = if disputed == :exact(traded) { none } else { disputed }
  has_time = cutoff.is_open(slot.start, now)
  is_settled = accepted == traded and not is_in_doubt

  state: State = if accepted != traded and rejection is some(reason) {
    :rejected(reason)
  } else if sent != traded and (has_time or not is_settled) {
    :unsent
  } else if declared is not none {
    :mismatch
  } else if is_settled {
    :agreed
  } else {
    :unanswered
  }

  Standing { state, is_open: has_time, traded, sent, accepted, declared }
}

pub fn is_traded_held(schedule: Schedule, slot: Slot) -> Bool {
  claim result == holds_traded(schedule, slot)

  progress = progress_of(schedule, slot)
  progress.accepted == progress.traded and not progress.is_in_doubt
}

// Whether any open slot waits for the operator's answer.
pub fn is_answer_awaited(schedule: Schedule, cutoff: Cutoff, now: Moment) -> Bool {
  claim if schedule.history.outgoing is none {
    result == any slot: Slot { waits_for_answer(schedule, slot, cutoff, now) }
  }

  unconfirmed_slots(schedule).any(slot => {
    cutoff.is_open(slot.start, now) and standing_of(schedule, slot, cutoff, now).awaits_answer()
  })
}

// Returns the slots that the newest whole or partial acceptance left out, or that have changed
// since. After thousands of repeats, following every slot through them each second is too slow.
fn unconfirmed_slots(schedule: Schedule) -> Set<Slot> {
  claim every slot: Slot {
    result.has(slot) or is_confirmed(schedule.history.delivered, schedule.verdicts, slot)
  }

  delivered = schedule.history.delivered
  var slots = Set<Slot>()
  for index, version in reverse delivered {
    invariant every slot: Slot {
      if not slots.has(slot) and is_confirmed(delivered[..index], schedule.verdicts, slot) {
        is_confirmed(delivered, schedule.verdicts, slot)
      }
    }

    verdict: read Verdict? = schedule.verdicts.get(version.number)
    match verdict {
      some(:accepted) => return slots
      some(:partly_rejected(reasons)) => {
        slots.extend(reasons.keys())
        return slots
      }
      some(:rejected(_)) | none => slots.extend(version.changes.keys())
    }
  }

  slots
}

fn Standing.awaits_answer(self) -> Bool { @state is :unanswered or @sent != @accepted }

// What the partner declared, unless the operator has since accepted the same from us.
pub fn unmet_figure(schedule: Schedule, slot: Slot) -> Figure? {
  claim result == unmet_figure_after(schedule, schedule.history.delivered, slot)

  progress_of(schedule, slot).disputed
}

// Returns the accepted amount of each slot where another was sent, and stands rejected.
pub fn held_instead(schedule: Schedule) -> Amounts {
  claim every slot: Slot { result.has(slot) == holds_other(schedule, slot) }
  claim every slot, mw in result {
    mw == accepted_amount(schedule.history.delivered, schedule.verdicts, slot)
  }

  totals = schedule.history.newest_amounts()
  var held = Amounts()
  for slot, sent in totals {
    invariant every other: Slot {
      held.has(other)
        == (holds_other(schedule, other) and totals.has(other) and not _rest.has(other))
    }

    if not is_rejected(schedule, slot) { continue }
    accepted = progress_of(schedule, slot).accepted
    if accepted != sent { held[slot] = accepted }
  }

  held
}

// It looks from the newest version back, since one of the last few usually decides.
fn is_rejected(schedule: Schedule, slot: Slot) -> Bool {
  claim result == stands_rejected(schedule.history.delivered, schedule.verdicts, slot)

  for version in reverse schedule.history.delivered {
    if schedule.verdicts.get(version.number) is some(verdict) {
      return verdict.reason_against(slot) is not none
    }

    if version.changes.has(slot) { return false }
  }

  false
}

// Returns the slots that a trade, a version or a report gives an amount, by partner and then by
// time. Any other is agreed.
pub fn mentioned_slots(schedule: Schedule) -> List<Slot> {
  claim every slot: Slot { result.has(slot) or is_unlisted(schedule, slot) }

  var slots = Set.of(schedule.traded.keys())
  slots.extend(schedule.history.newest_amounts().keys())
  for partner, report in schedule.reports {
    invariant every slot: Slot {
      slots.has(slot)
        or is_unlisted(schedule, slot)
        or (_rest.has(slot.partner) and declared_for(schedule, slot) is not none)
    }

    add_declared(edit slots, partner, report)
  }

  slots.keys().sorted_by(slot => (slot.partner[..], slot.start))
}

fn add_declared(edit slots: Set<Slot>, partner: Partner, report: Report) {
  claim every slot: Slot {
    slots.has(slot)
      == ((old slots).has(slot) or (slot.partner == partner and report.declared.has(slot.start)))
  }

  for start, _ in report.declared {
    invariant every slot: Slot {
      slots.has(slot)
        == ((old slots).has(slot)
          or (slot.partner == partner
            and report.declared.has(slot.start)
            and not _rest.has(slot.start)))
    }

    slots.add(Slot { partner, start })
  }
}

// What a run of versions has done to a slot.
data Progress {
  traded: Mw,
  sent: Mw = 0,
  accepted: Mw = 0,
  rejection: Text? = none,    // why `traded` was turned down, even if it was then put back
  is_in_doubt: Bool = false,  // an answer that's still to come could change `accepted`
  // what the partner declared, until the operator accepts the same from us
  disputed: Figure? = none,
}

fn progress_of(schedule: Schedule, slot: Slot) -> Progress {
  claim result.accepted == accepted_amount(schedule.history.delivered, schedule.verdicts, slot)
  claim result.disputed == unmet_figure_after(schedule, schedule.history.delivered, slot)
  claim result.sent == schedule.history.newest_amount(slot)
  claim result.traded == amount_in(schedule.traded, slot)
  claim if result.accepted == amount_in(schedule.traded, slot) {
    result.is_in_doubt == awaits_other_amount(schedule, slot)
  }

  delivered = schedule.history.delivered
  reported_version = schedule.reports.get(slot.partner)?.version
  var progress = Progress {
    traded: amount_in(schedule.traded, slot),
    disputed: declared_for(schedule, slot),
  }

  for index, version in delivered {
    invariant progress.sent == amount_after(delivered[..index], slot)
    invariant progress.accepted == accepted_amount(delivered[..index], schedule.verdicts, slot)
    invariant progress.disputed == unmet_figure_after(schedule, delivered[..index], slot)
    invariant progress.is_in_doubt == could_change(delivered[..index], schedule.verdicts, slot)

    progress.follow_version(version, slot)
    if schedule.verdicts.get(version.number) is some(verdict) {
      reason = verdict.reason_against(slot)
      progress.follow_verdict(reason)
      if reason is none and reported_version is some(number) and version.number >= number {
        progress.settle_dispute()
      }
    } else {
      progress.await_verdict()
    }
  }

  if schedule.history.outgoing is some(version) {
    progress.follow_version(version, slot)
    progress.await_verdict()
  }

  progress
}

pub fn declared_for(schedule: Schedule, slot: Slot) -> Figure? {
  report = try schedule.reports.get(slot.partner)
  report.declared.get(slot.start)
}

fn Progress.follow_version(edit self, version: Version, slot: Slot) {
  @sent = version.changes.get(slot) else return
  if @sent != @traded and not version.put_back.has(slot) { @rejection = none }
}

fn Progress.follow_verdict(edit self, reason: Text?) {
  if @sent == @traded { @rejection = reason }
  if reason is none {
    @accepted = @sent
    @is_in_doubt = false
  }
}

fn Progress.settle_dispute(edit self) {
  if @disputed == :exact(@sent) { @disputed = none }
}

fn Progress.await_verdict(edit self) {
  if @sent != @accepted { @is_in_doubt = true }
}

// ## The terms of the claims

pub spec fn accepts(verdicts: Map<Int, Verdict>, version: Version, slot: Slot) -> Bool {
  match verdicts.get(version.number) {
    some(:accepted) => true
    some(:partly_rejected(reasons)) => not reasons.has(slot)
    some(:rejected(_)) | none => false
  }
}

// The slot's amount in the newest version whose own verdict accepts it.
pub spec fn accepted_amount(delivered: [Version], verdicts: Map<Int, Verdict>, slot: Slot) -> Mw {
  claim result == 0 or any version in delivered { version.changes.has(slot) }

  last = delivered.last() else return 0
  if accepts(verdicts, last, slot) { return amount_after(delivered, slot) }
  accepted_amount(delivered[..delivered.size - 1], verdicts, slot)
}

// Whether the slot's last amount is rejected by the newest verdict since it last changed.
pub spec fn stands_rejected(delivered: [Version], verdicts: Map<Int, Verdict>, slot: Slot) -> Bool {
  last = delivered.last() else return false
  if verdicts.has(last.number) { return not accepts(verdicts, last, slot) }
  not last.changes.has(slot) and stands_rejected(delivered[..delivered.size - 1], verdicts, slot)
}

pub spec fn holds_other(schedule: Schedule, slot: Slot) -> Bool {
  history = schedule.history
  stands_rejected(history.delivered, schedule.verdicts, slot)
    and accepted_amount(history.delivered, schedule.verdicts, slot) != history.newest_amount(slot)
}

// What the partner declared, unless the operator accepted the same from us in the version that the
// report is about, or a later one. What an earlier version had doesn't count.
pub spec fn unmet_figure_after(schedule: Schedule, delivered: [Version], slot: Slot) -> Figure? {
  claim result is none or result == declared_for(schedule, slot)

  report = try schedule.reports.get(slot.partner)
  theirs = try report.declared.get(slot.start)
  last = delivered.last() else return theirs
  if last.number >= report.version
      and accepts(schedule.verdicts, last, slot)
      and theirs == :exact(amount_after(delivered, slot)) {
    return none
  }

  unmet_figure_after(schedule, delivered[..delivered.size - 1], slot)
}

pub spec fn is_disputed(schedule: Schedule, slot: Slot) -> Bool {
  unmet_figure_after(schedule, schedule.history.delivered, slot) is some(theirs)
    and theirs != :exact(amount_in(schedule.traded, slot))
}

// Whether a version since the last accepted one has another amount, and no answer yet.
pub spec fn could_change(delivered: [Version], verdicts: Map<Int, Verdict>, slot: Slot) -> Bool {
  last = delivered.last() else return false
  if accepts(verdicts, last, slot) { return false }
  is_other = amount_after(delivered, slot) != accepted_amount(delivered, verdicts, slot)
  (is_other and not verdicts.has(last.number))
    or could_change(delivered[..delivered.size - 1], verdicts, slot)
}

pub spec fn awaits_other_amount(schedule: Schedule, slot: Slot) -> Bool {
  history = schedule.history
  is_other = history.newest_amount(slot) != amount_in(schedule.traded, slot)
  (is_other and history.outgoing is not none)
    or could_change(history.delivered, schedule.verdicts, slot)
}

// The operator has accepted the traded amount, and no answer that's still to come can change that.
pub spec fn holds_traded(schedule: Schedule, slot: Slot) -> Bool {
  accepted = accepted_amount(schedule.history.delivered, schedule.verdicts, slot)
  accepted == amount_in(schedule.traded, slot) and not awaits_other_amount(schedule, slot)
}

// The traded amount is the last that was sent and the last that was accepted, and is undisputed.
pub spec fn is_in_order(schedule: Schedule, slot: Slot) -> Bool {
  traded = amount_in(schedule.traded, slot)
  schedule.history.newest_amount(slot) == traded
    and accepted_amount(schedule.history.delivered, schedule.verdicts, slot) == traded
    and not is_disputed(schedule, slot)
}

// The slot's last amount is the accepted one, and no answer that's still to come can change that.
spec fn is_confirmed(delivered: [Version], verdicts: Map<Int, Verdict>, slot: Slot) -> Bool {
  amount_after(delivered, slot) == accepted_amount(delivered, verdicts, slot)
    and not could_change(delivered, verdicts, slot)
}

// The slot is open, and is "pending: no answer yet" or was sent another amount than was accepted.
pub spec fn waits_for_answer(schedule: Schedule, slot: Slot, cutoff: Cutoff, now: Moment) -> Bool {
  accepted = accepted_amount(schedule.history.delivered, schedule.verdicts, slot)
  cutoff.leaves_time(slot.start, now)
    and (standing_of(schedule, slot, cutoff, now).state is :unanswered
      or schedule.history.newest_amount(slot) != accepted)
}

// No trade, version or report gives the slot an amount.
pub spec fn is_unlisted(schedule: Schedule, slot: Slot) -> Bool {
  amount_in(schedule.traded, slot) == 0
    and schedule.history.newest_amount(slot) == 0
    and declared_for(schedule, slot) is none
    and every version in schedule.history.delivered { not version.changes.has(slot) }
}

// ## What the back office relies on

// The status hides nothing by leaving such a slot out.
pub proof fn unlisted_is_agreed(schedule: Schedule, slot: Slot, cutoff: Cutoff, now: Moment) {
  claim if is_unlisted(schedule, slot) {
    standing_of(schedule, slot, cutoff, now).group() is :agreed
  }
}

// Whichever of the missing verdicts come, and whatever they say, the operator is left with the
// traded amount in a slot that's shown as agreed.
pub proof fn agreed_is_safe(
  schedule: Schedule,
  slot: Slot,
  cutoff: Cutoff,
  now: Moment,
  later: Map<Int, Verdict>,
) {
  require keeps_verdicts(schedule.verdicts, later)

  claim if standing_of(schedule, slot, cutoff, now).group() is :agreed {
    accepted_amount(schedule.history.delivered, later, slot) == amount_in(schedule.traded, slot)
  }

  stays_accepted(schedule.history.delivered, schedule.verdicts, later, slot)
}

pub spec fn keeps_verdicts(verdicts: Map<Int, Verdict>, later: Map<Int, Verdict>) -> Bool {
  every number, verdict in verdicts { later.has(number) and identical(later[number], verdict) }
}

proof fn stays_accepted(
  delivered: [Version],
  verdicts: Map<Int, Verdict>,
  later: Map<Int, Verdict>,
  slot: Slot,
) {
  require keeps_verdicts(verdicts, later)

  claim could_change(delivered, verdicts, slot)
    or accepted_amount(delivered, later, slot) == accepted_amount(delivered, verdicts, slot)

  if not delivered.is_empty() {
    stays_accepted(delivered[..delivered.size - 1], verdicts, later, slot)
  }
}
