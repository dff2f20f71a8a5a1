// What has become of each of a day's versions. This has the rule that acceptance of an old version
// never marks a newer one accepted.
import ./schedules { Schedule }

pub table Fate    | title: Str {
  outgoing        | "being sent"
  withdrawn       | "never arrived"
  unanswered      | "unanswered"
  accepted        | "accepted"
  partly_rejected | "partly rejected"
  rejected        | "rejected"
}

// `delivered` is what `delivered_fates` returns.
pub fn fate_of(schedule: Schedule, delivered: Map<Int, Fate>, number: Int) -> Fate {
  claim (result is :accepted) == (delivered.get(number) is some(:accepted))

  if delivered.get(number) is some(fate) { return fate }
  if schedule.history.outgoing?.number == number { :outgoing } else { :withdrawn }
}

// An acceptance also does for the versions that it repeats, but never for a newer one.
pub fn delivered_fates(schedule: Schedule) -> Map<Int, Fate> {
  claim every number, _ in result { schedule.history.was_delivered(number) }
  claim every index, version in schedule.history.delivered {
    result.has(version.number)
      and (result[version.number] is :accepted) == counts_as_accepted(schedule, index)
  }

  delivered = schedule.history.delivered
  var fates = Map<Int, Fate>(), has_accepted_repeat = false
  for index, version in reverse delivered {
    invariant has_accepted_repeat == is_repeat_accepted(schedule, index)
    invariant every number, _ in fates { schedule.history.was_delivered(number) }
    invariant every done in index..delivered.size {
      fates.has(delivered[done].number)
        and (fates[delivered[done].number] is :accepted) == counts_as_accepted(schedule, done)
    }

    fate: Fate = match schedule.verdicts.get(version.number) {
      some(:accepted) => :accepted
      some(:partly_rejected(_)) => :partly_rejected
      some(:rejected(_)) => :rejected
      none => if has_accepted_repeat { :accepted } else { :unanswered }
    }

    fates[version.number] = fate
    has_accepted_repeat = version.is_repeat and (has_accepted_repeat or fate is :accepted)
  }

  fates
}

// A delivered version goes by its own verdict, or if it has none, by those of its repeats.
spec fn counts_as_accepted(schedule: Schedule, index: Int) -> Bool {
  version = schedule.history.delivered.get(index) else return false
  verdict =
    schedule.verdicts.get(version.number) else return is_repeat_accepted(schedule, index + 1)
  verdict is :accepted
}

// Whether any of the unbroken run of repeats that begins at this index is accepted.
spec fn is_repeat_accepted(schedule: Schedule, index: Int) -> Bool {
  decreases schedule.history.delivered.size - index

  version = schedule.history.delivered.get(index) else return false
  version.is_repeat
    and (schedule.verdicts.get(version.number) is some(:accepted)
      or is_repeat_accepted(schedule, index + 1))
}
