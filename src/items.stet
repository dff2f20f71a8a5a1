// A quarter hour as other programs get it, in an alarm or from `risks --json`.
import json { Json }
import time
import ./amounts { Partner }
import ./calendar { quarter_hour }
import ./energy { energy_of }
import ./levels { Finding }
import ./wording { describe_standing }

pub data Item {
  day: time.Date,
  partner: Partner,
  interval: Int,
  level: Text,
  fix_by: Moment,
  mwh: json.RawJson,
  status: Text,
}

pub Item is Json

pub fn item_of(finding: Finding) -> Item {
  claim every interval: Int {
    if finding.day.is_interval(interval, finding.slot.start) and interval >= 1 {
      result.interval == interval
    }
  }

  Finding { day, slot, level, fix_by, standing } = finding
  Item {
    day: day.date,
    partner: slot.partner,
    interval: (slot.start - day.start) / quarter_hour + 1,
    level: level.title,
    fix_by,
    mwh: json.RawJson.read_json(energy_of(standing).mwh()) else panic("a number is JSON"),
    status: describe_standing(standing),
  }
}
