// How urgently each of a partner's quarter hours needs the back office.
import ./amounts { Slot }
import ./calendar { Day }
import ./cutoffs { Cutoff }
import ./schedules { Schedule }
import ./standings { Standing, is_unlisted, mentioned_slots, standing_of }

// Lists go in this order.
pub table Level | title: Str {
  at_risk       | "at risk"
  missed        | "missed"
  agreed        | "agreed"
}

pub type Threshold = Duration where 1m <= it <= 48h

pub const default_warn = 1h
pub const default_warn_pending = 3m

// All that a level depends on, besides the schedule.
pub data Outlook {
  cutoff: Cutoff,
  warn: Threshold,          // before its cutoff, when what's to fix becomes at risk
  warn_pending: Threshold,  // the same for what's pending
  now: Moment,
}

// A slot that has a level.
pub data Finding { day: Day, slot: Slot, level: Level, fix_by: Moment, standing: Standing }

pub fn Outlook.assess(self, schedule: Schedule, slot: Slot) -> Finding? {
  claim result?.level == @level_of(schedule, slot)
  claim if result is some(finding) { finding.slot == slot and finding.day == schedule.day }

  standing = standing_of(schedule, slot, @cutoff, @now)
  level: Level = match standing.group() {
    :agreed => :agreed
    :too_late => :missed
    :to_fix if @closes_within(@warn, slot.start) => :at_risk
    :pending if @closes_within(@warn_pending, slot.start) => :at_risk
    :to_fix | :pending => return none
  }

  Finding { day: schedule.day, slot, level, fix_by: slot.start - @cutoff.notice, standing }
}

// An earlier run's longer notice may have closed it ahead of its time.
fn Outlook.closes_within(self, span: Threshold, start: Moment) -> Bool {
  start - @cutoff.notice <= @now + span or not @cutoff.is_open(start, @now)
}

// Whether a quarter hour is close enough to its cutoff to be at risk or missed.
pub fn Outlook.is_near(self, start: Moment) -> Bool {
  claim every schedule: Schedule, slot: Slot {
    if not result and slot.start >= start { @level_of(schedule, slot) is none | some(:agreed) }
  }

  @closes_within(max(@warn, @warn_pending), start)
}

// Returns all that's at risk or missed, by partner and then by time.
pub fn Outlook.risks_in(self, schedule: Schedule) -> List<Finding> {
  claim every risk in result {
    risk.level is not :agreed and @level_of(schedule, risk.slot) == risk.level
  }

  // None is left out.
  claim every slot: Slot {
    if @level_of(schedule, slot) is some(:at_risk | :missed) {
      any risk in result { risk.slot == slot }
    }
  }

  @assess_each(schedule, @candidates(schedule)).filter(finding => finding.level is not :agreed)
}

pub fn Outlook.assess_each(self, schedule: Schedule, slots: [Slot]) -> List<Finding> {
  claim every finding in result {
    @level_of(schedule, finding.slot) == finding.level and finding.day == schedule.day
  }

  claim every slot in slots {
    @level_of(schedule, slot) is none or any finding in result { finding.slot == slot }
  }

  slots.filter_map(slot => @assess(schedule, slot))
}

// Returns the slots that could be at risk or missed.
pub fn Outlook.candidates(self, schedule: Schedule) -> List<Slot> {
  claim every slot: Slot {
    if @level_of(schedule, slot) is some(:at_risk | :missed) { result.has(slot) }
  }

  prove every slot: Slot {
    if is_unlisted(schedule, slot) { @level_of(schedule, slot) == :agreed }
  }

  mentioned_slots(schedule).filter(slot => @is_near(slot.start))
}

pub fn Finding.rank(self) -> (Int, Moment, Str) { (Int(@level), @fix_by, @slot.partner) }

// The rule for levels, in terms of what the status shows.
pub spec fn Outlook.level_of(self, schedule: Schedule, slot: Slot) -> Level? {
  group = standing_of(schedule, slot, @cutoff, @now).group()
  closes_at = slot.start - @cutoff.notice
  is_closed = not @cutoff.leaves_time(slot.start, @now)
  if group is :to_fix and closes_at <= @now + @warn { return :at_risk }
  if group is :pending and (closes_at <= @now + @warn_pending or is_closed) { return :at_risk }
  if group is :too_late { :missed } else if group is :agreed { :agreed } else { none }
}
