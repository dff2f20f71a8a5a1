// Describes a day for the back office.
import unicode
import zone
import ./amounts { Mw, Partner, Slot }
import ./calendar { quarter_hour }
import ./cutoffs { Cutoff }
import ./schedules { Figure, Report, Schedule }
import ./standings { Group, Standing, declared_for, is_unlisted, standing_of }

// Neighboring quarter hours with one partner that all stand alike.
data Stretch { partner: Partner, start: Moment, end: Moment, standing: Standing }

pub fn describe_day(schedule: Schedule, market: zone.Zone, cutoff: Cutoff, now: Moment) -> Text {
  stretches = stretches_of(schedule, cutoff, now)
  totals = Group.all.map(group => {
    members = stretches.filter(stretch => stretch.standing.group() == group)
    "{members.sum(stretch => (stretch.end - stretch.start) / quarter_hour)} {group.title}"
  })

  var rows: List<List<Text>> = [["partner", "from", "to", "traded", "sent", "accepted", "status"]]
  for stretch in stretches {
    standing = stretch.standing
    rows.push([
      stretch.partner,
      market.format("%H:%M %Z", stretch.start),
      market.format("%H:%M %Z", stretch.end),
      short(standing.traded),
      short(standing.sent),
      short(standing.accepted),
      describe_standing(standing),
    ])
  }

  "{schedule.day.date} has {schedule.day.quarter_count()} quarter hours: {totals.join(", ")}\n"
    + "versions: {describe_versions(schedule)}\n"
    + unicode.format_table(rows, [:left, :left, :left, :right, :right, :right])
}

fn stretches_of(schedule: Schedule, cutoff: Cutoff, now: Moment) -> List<Stretch> {
  var stretches = List<Stretch>()
  for slot in mentioned_slots(schedule) {
    standing = standing_of(schedule, slot, cutoff, now)
    end = slot.start + quarter_hour
    if edit stretches.last() is some(last)
        and last.partner == slot.partner
        and last.end == slot.start
        and last.standing == standing {
      last.end = end
    } else {
      stretches.push(Stretch { partner: slot.partner, start: slot.start, end, standing })
    }
  }

  stretches
}

pub fn mentioned_slots(schedule: Schedule) -> List<Slot> {
  claim every slot: Slot { result.has(slot) or is_unlisted(schedule, slot) }

  var slots = Set.of(schedule.traded.keys())
  slots.extend(schedule.history.newest_amounts().keys())
  for partner, report in schedule.reports {
    invariant every slot: Slot {
      slots.has(slot)
        or is_unlisted(schedule, slot)
        or (_rest.has(slot.partner) and declared_for(schedule, slot) is not none)
    }

    add_declared(edit slots, partner, report)
  }

  slots.keys().sorted_by(slot => (slot.partner[..], slot.start))
}

fn add_declared(edit slots: Set<Slot>, partner: Partner, report: Report) {
  claim every slot: Slot {
    slots.has(slot)
      == ((old slots).has(slot) or (slot.partner == partner and report.declared.has(slot.start)))
  }

  for start, _ in report.declared {
    invariant every slot: Slot {
      slots.has(slot)
        == ((old slots).has(slot)
          or (slot.partner == partner
            and report.declared.has(slot.start)
            and not _rest.has(slot.start)))
    }

    slots.add(Slot { partner, start })
  }
}

pub fn describe_standing(standing: Standing) -> Text {
  var details: List<Text> = match standing.state {
    :agreed | :mismatch => []
    :unsent => ["not sent"]
    :unanswered => ["no answer yet"]
    :rejected(reason) => ["rejected ({reason})"]
  }

  if standing.declared is some(theirs) { details.push("the partner has {describe_figure(theirs)}") }
  title = standing.group().title
  if details.is_empty() { title } else { "{title}: {details.join(", ")}" }
}

fn describe_figure(figure: Figure) -> Text {
  match figure {
    :exact(mw) => short(mw)
    :other(written) => written
  }
}

// Returns a line such as "1-4 accepted, 5 unanswered".
fn describe_versions(schedule: Schedule) -> Text {
  newest = schedule.history.last_number
  fates = delivered_fates(schedule)
  var runs = List<Text>(), first = 1
  for number in 1..=newest {
    fate = fate_of(schedule, fates, number)
    if number < newest and fate_of(schedule, fates, number + 1) == fate { continue }
    runs.push(
      if first == number { "{number} {fate.title}" } else { "{first}-{number} {fate.title}" }
    )
    first = number + 1
  }

  if runs.is_empty() { "none" } else { runs.join(", ") }
}

table Fate        | title: Str {
  outgoing        | "being sent"
  withdrawn       | "never arrived"
  unanswered      | "unanswered"
  accepted        | "accepted"
  partly_rejected | "partly rejected"
  rejected        | "rejected"
}

fn fate_of(schedule: Schedule, delivered: Map<Int, Fate>, number: Int) -> Fate {
  claim (result is :accepted) == (delivered.get(number) is some(:accepted))

  if delivered.get(number) is some(fate) { return fate }
  if schedule.history.outgoing?.number == number { :outgoing } else { :withdrawn }
}

// An acceptance also does for the versions that it repeats, but never for a newer one.
fn delivered_fates(schedule: Schedule) -> Map<Int, Fate> {
  claim every number, _ in result { schedule.history.was_delivered(number) }
  claim every index, version in schedule.history.delivered {
    result.has(version.number)
      and (result[version.number] is :accepted) == counts_as_accepted(schedule, index)
  }

  delivered = schedule.history.delivered
  var fates = Map<Int, Fate>(), has_accepted_repeat = false
  for index, version in reverse delivered {
    invariant has_accepted_repeat == is_repeat_accepted(schedule, index)
    invariant every number, _ in fates { schedule.history.was_delivered(number) }
    invariant every done in index..delivered.size {
      fates.has(delivered[done].number)
        and (fates[delivered[done].number] is :accepted) == counts_as_accepted(schedule, done)
    }

    fate: Fate = match schedule.verdicts.get(version.number) {
      some(:accepted) => :accepted
      some(:partly_rejected(_)) => :partly_rejected
      some(:rejected(_)) => :rejected
      none => if has_accepted_repeat { :accepted } else { :unanswered }
    }

    fates[version.number] = fate
    has_accepted_repeat = version.is_repeat and (has_accepted_repeat or fate is :accepted)
  }

  fates
}

// A delivered version goes by its own verdict, or if it has none, by those of its repeats.
spec fn counts_as_accepted(schedule: Schedule, index: Int) -> Bool {
  version = schedule.history.delivered.get(index) else return false
  verdict =
    schedule.verdicts.get(version.number) else return is_repeat_accepted(schedule, index + 1)
  verdict is :accepted
}

// Whether any of the unbroken run of repeats that begins at this index is accepted.
spec fn is_repeat_accepted(schedule: Schedule, index: Int) -> Bool {
  decreases schedule.history.delivered.size - index

  version = schedule.history.delivered.get(index) else return false
  version.is_repeat
    and (schedule.verdicts.get(version.number) is some(:accepted)
      or is_repeat_accepted(schedule, index + 1))
}

fn short(mw: Mw) -> Text { mw.text().without_trailing_zeros() }
