// Describes a day for the back office.
import unicode
import zone
import ./amounts { Partner }
import ./calendar { quarter_hour }
import ./cutoffs { Cutoff }
import ./fates { delivered_fates, fate_of }
import ./schedules { Schedule }
import ./standings { Group, Standing, mentioned_slots, standing_of }
import ./wording { describe_mw, describe_standing }

// Neighboring quarter hours with one partner that all stand alike.
data Stretch { partner: Partner, start: Moment, end: Moment, standing: Standing }

pub fn describe_day(schedule: Schedule, market: zone.Zone, cutoff: Cutoff, now: Moment) -> Text {
  stretches = stretches_of(schedule, cutoff, now)
  totals = Group.all.map(group => {
    members = stretches.filter(stretch => stretch.standing.group() == group)
    "{members.sum(stretch => (stretch.end - stretch.start) / quarter_hour)} {group.title}"
  })

  var rows: List<List<Text>> = [["partner", "from", "to", "traded", "sent", "accepted", "status"]]
  for stretch in stretches {
    standing = stretch.standing
    rows.push([
      stretch.partner,
      market.format("%H:%M %Z", stretch.start),
      market.format("%H:%M %Z", stretch.end),
      describe_mw(standing.traded),
      describe_mw(standing.sent),
      describe_mw(standing.accepted),
      describe_standing(standing),
    ])
  }

  "{schedule.day.date} has {schedule.day.quarter_count()} quarter hours: {totals.join(", ")}\n"
    + "versions: {describe_versions(schedule)}\n"
    + unicode.format_table(rows, [:left, :left, :left, :right, :right, :right])
}

fn stretches_of(schedule: Schedule, cutoff: Cutoff, now: Moment) -> List<Stretch> {
  var stretches = List<Stretch>()
  for slot in mentioned_slots(schedule) {
    standing = standing_of(schedule, slot, cutoff, now)
    end = slot.start + quarter_hour
    if edit stretches.last() is some(last)
        and last.partner == slot.partner
        and last.end == slot.start
        and last.standing == standing {
      last.end = end
    } else {
      stretches.push(Stretch { partner: slot.partner, start: slot.start, end, standing })
    }
  }

  stretches
}

// Returns a line such as "1-4 accepted, 5 unanswered".
fn describe_versions(schedule: Schedule) -> Text {
  newest = schedule.history.last_number
  fates = delivered_fates(schedule)
  var runs = List<Text>(), first = 1
  for number in 1..=newest {
    fate = fate_of(schedule, fates, number)
    if number < newest and fate_of(schedule, fates, number + 1) == fate { continue }
    runs.push(
      if first == number { "{number} {fate.title}" } else { "{first}-{number} {fate.title}" }
    )
    first = number + 1
  }

  if runs.is_empty() { "none" } else { runs.join(", ") }
}
