// Decides what to tell the back office, and numbers the alarms. Only one is outgoing at a time, and
// its levels count as announced once the receiver has it.
import bytes { Bytes }
import json { Json }
import time
import ./amounts { Slot }
import ./items { Item, item_of }
import ./levels { Finding, Level, Outlook }
import ./schedules { Schedule }
import ./standings { holds_traded, is_disputed }

const max_items = 1000

// The level that was last announced for each of one day's slots, unless that's agreed.
pub data Announced { levels: Map<Slot, Level> = Map() }

pub Announced is Bytes { is_saved = true }

pub fn Announced.level(self, slot: Slot) -> Level { @levels.get(slot) else :agreed }

// Doing this twice does no harm.
pub fn Announced.record(edit self, levels: Map<Slot, Level>) {
  claim every slot: Slot {
    @level(slot) == (levels.get(slot) else (old self).level(slot))
  }

  for slot, level in levels {
    if level is :agreed { @levels.swap_remove(slot) } else { @levels[slot] = level }
  }
}

// Returns the slots whose level differs from the one that was announced.
pub fn level_changes(schedule: Schedule, announced: Announced, outlook: Outlook) -> List<Finding> {
  claim every finding in result {
    outlook.level_of(schedule, finding.slot) == finding.level
      and finding.level != announced.level(finding.slot)
      and finding.day == schedule.day
  }

  claim every slot: Slot {
    if outlook.level_of(schedule, slot) is some(level) and level != announced.level(slot) {
      any finding in result { finding.slot == slot }
    }
  }

  // The desk is never stood down while the operator lacks our amount, or a partner disputes it.
  claim every finding in result {
    if finding.level is :agreed {
      holds_traded(schedule, finding.slot) and not is_disputed(schedule, finding.slot)
    }
  }

  var slots = Set.of(announced.levels.keys())
  slots.extend(outlook.candidates(schedule))
  prove every slot: Slot {
    if outlook.level_of(schedule, slot) is some(level) and level != announced.level(slot) {
      slots.has(slot)
    }
  }

  outlook.assess_each(schedule, slots.keys())
    .filter(finding => finding.level != announced.level(finding.slot))
}

// The body is kept as text, so that even a later release retries it unchanged.
pub data Alarm { id: Int, body: Text, levels: Map<time.Date, Map<Slot, Level>> }

data Body is Json { id: Int, failing: List<Text>, items: List<Item> }

pub type Outbox {
  pub readonly last_id: Int = 0,
  pub readonly failing: List<Text> = [],  // as in the newest alarm
  pub readonly outgoing: Alarm? = none,
}
  // An id never stands for two alarms.
  claim every method { @last_id >= old @last_id }
  claim every method {
    if @outgoing is some(alarm) {
      identical(@outgoing, old @outgoing) or (alarm.id == @last_id and @last_id == old @last_id + 1)
    }
  }

pub Outbox is Bytes { is_saved = true }

pub fn Outbox.new() -> Outbox { Outbox {} }

// A change of level that doesn't fit in this alarm is found again when the next is made.
pub fn Outbox.issue_if_due(edit self, failing: [Text], changes: [Finding]) {
  require @outgoing is none
  claim (@outgoing is not none) == (not changes.is_empty() or failing != old @failing)

  if changes.is_empty() and failing == @failing { return }

  ranked = changes.sorted_by(finding => finding.rank())
  chosen = ranked.first_items(max_items)
  var levels = Map<time.Date, Map<Slot, Level>>()
  for finding in chosen {
    levels.get_or_insert(finding.day.date, Map())[finding.slot] = finding.level
  }

  @last_id += 1
  @failing = failing
  body = json.encode(Body { id: @last_id, failing, items: chosen.map(item_of) })
  @outgoing = Alarm { id: @last_id, body, levels }
}

// Records that the receiver has the outgoing alarm.
pub fn Outbox.confirm(edit self) { @outgoing = none }
