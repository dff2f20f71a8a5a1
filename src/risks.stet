// Describes what's at risk or missed, for the back office.
import json { Json }
import unicode
import zone
import ./calendar { quarter_hour }
import ./energy { energy_of, total }
import ./items { Item, item_of }
import ./levels { Finding, Level }
import ./wording { describe_standing }

// Each day's `risks` are in the status's order, so that neighbors are next to each other.
pub fn describe_risks(risks: [Finding], market: zone.Zone) -> Text {
  totals = [Level.at_risk, Level.missed].map(level => {
    members = risks.filter(risk => risk.level == level)
    "{level.title}: {members.size} ({total_mwh(members)} MWh)"
  })

  heading = "{totals.join("; ")}\n"
  if risks.is_empty() { return heading }

  var rows: List<List<Text>> = [
    ["level", "fix by", "partner", "day", "from", "to", "MWh", "status"],
  ]
  for stretch in stretches_of(risks).sorted_by(members => members[0].rank()) {
    first = stretch[0]
    rows.push([
      first.level.title,
      market.format("%H:%M %Z", first.fix_by),
      first.slot.partner,
      first.day.date.text(),
      market.format("%H:%M %Z", first.slot.start),
      market.format("%H:%M %Z", first.slot.start + quarter_hour * stretch.size),
      total_mwh(stretch),
      describe_standing(first.standing),
    ])
  }

  heading + unicode.format_table(rows, [:left, :left, :left, :left, :left, :left, :right])
}

fn stretches_of(risks: [Finding]) -> List<[Finding]> {
  var stretches = List<[Finding]>(), first = 0
  for end in 1..=risks.size {
    if end < risks.size and shares_row(risks[end - 1], risks[end]) { continue }
    stretches.push(risks[first..end])
    first = end
  }

  stretches
}

fn shares_row(earlier: Finding, later: Finding) -> Bool {
  earlier.day == later.day
    and earlier.slot.partner == later.slot.partner
    and earlier.slot.start + quarter_hour == later.slot.start
    and earlier.standing == later.standing
    and earlier.level == later.level
}

fn total_mwh(risks: [Finding]) -> Text { total(risks.map(risk => energy_of(risk.standing))).mwh() }

data Listing is Json { warnings: List<Text>, items: List<Item> }

pub fn risks_as_json(warnings: List<Text>, risks: [Finding]) -> Text {
  items = risks.sorted_by(risk => risk.rank()).map(item_of)
  "{json.encode(Listing { warnings, items })}\n"
}
