import ./samples { amounts_at, at, deliver, report_of, schedule_with, slot_at, usual_cutoff }

fn seen(schedule: Schedule, quarter: Str, clock: Str = "09:00") -> (Group, State) {
  standing = standing_of(schedule, slot_at(quarter), usual_cutoff, at(clock))
  (standing.group(), standing.state)
}

fn rejecting(quarter: Str) -> Verdict {
  :partly_rejected(Map.of_pairs([(slot_at(quarter), "over the limit")]))
}

test "accepting an old version leaves a newer change pending" {
  var schedule = schedule_with([("10:00", 5), ("10:15", 5)])
  deliver(edit schedule, "08:30", [("10:00", 8), ("10:15", 5)])
  expect schedule.record_verdict(1, :accepted)
  expect seen(schedule, "10:00", each("09:00", "12:00")) == (:pending, :unanswered)
  expect seen(schedule, "10:15") == (:agreed, :agreed)
}

test "a change back to an accepted amount needs its own acceptance" {
  var schedule = schedule_with([("10:00", 5)])
  deliver(edit schedule, "08:30", [("10:00", 8)])
  deliver(edit schedule, "08:40", [("10:00", 5)])
  for number in 1..=3 {
    expect seen(schedule, "10:00") == (:pending, :unanswered)
    expect schedule.record_verdict(number, :accepted)
  }

  expect seen(schedule, "10:00") == (:agreed, :agreed)
}

test "a delayed answer to an old version doesn't undo a newer one" {
  var schedule = schedule_with([("10:00", 5)])
  deliver(edit schedule, "08:30", [("10:00", 8)])
  expect schedule.record_verdict(2, :accepted)
  expect schedule.record_verdict(1, each(Verdict.accepted, rejecting("10:00"), :rejected("no")))
  expect seen(schedule, "10:00") == (:agreed, :agreed)
}

test "a partial rejection can be fixed until the cutoff, and accepts the rest" {
  var schedule = schedule_with([("10:00", 5), ("10:15", 5)])
  expect schedule.record_verdict(1, rejecting("10:00"))
  expect seen(schedule, "10:15") == (:agreed, :agreed)

  // A version that only repeats the amount doesn't hide the rejection.
  deliver(edit schedule, "08:30", [("10:00", 5), ("10:15", 6)])
  expect seen(schedule, "10:00") == (:to_fix, :rejected("over the limit"))
  expect seen(schedule, "10:00", "09:45") == (:too_late, :rejected("over the limit"))

  deliver(edit schedule, "08:40", [("10:00", 4), ("10:15", 6)])
  expect seen(schedule, "10:00") == (:pending, :unanswered)
}

test "when a whole version is rejected, what was agreed before still is" {
  var schedule = schedule_with([("10:00", 5), ("10:15", 5)])
  deliver(edit schedule, "08:30", [("10:15", 5)])
  expect schedule.record_verdict(1, :accepted) and schedule.record_verdict(2, :rejected("no"))
  expect seen(schedule, "10:00") == (:to_fix, :rejected("no"))
  expect seen(schedule, "10:15") == (:agreed, :agreed)
}

test "a trade that isn't sent by its cutoff is too late" {
  var schedule = schedule_with([("10:00", 5)])
  expect schedule.record_verdict(1, :accepted)
  schedule.set_traded(amounts_at([("10:00", 6)]), usual_cutoff, at("09:00"))
  expect seen(schedule, "10:00") == (:pending, :unsent)
  expect seen(schedule, "10:00", "09:45") == (:too_late, :unsent)
}

fn disputed_schedule() -> Schedule {
  var schedule = schedule_with([("10:00", 5)])
  expect schedule.record_report("ALPHA", report_of(1, [("10:00", 4)]))
  expect schedule.record_verdict(1, :accepted)
  schedule
}

test "a mismatch outlasts acceptances, and ends with a report that leaves it out" {
  var schedule = disputed_schedule()
  deliver(edit schedule, "08:30", [("10:00", 6)])
  expect schedule.record_verdict(2, :accepted)
  expect seen(schedule, "10:00") == (:to_fix, :mismatch)
  expect seen(schedule, "10:00", "09:45") == (:too_late, :mismatch)

  expect schedule.record_report("ALPHA", report_of(2, []))
  expect schedule.record_report("ALPHA", report_of(1, [("10:00", 4)]))  // This one was delayed.
  expect not schedule.record_report("ALPHA", report_of(3, [("10:00", 4)]))
  expect seen(schedule, "10:00") == (:agreed, :agreed)
}

test "a mismatch ends for good once the operator accepts the partner's amount from us" {
  var schedule = disputed_schedule()
  for (number, mw) in [(2, Mw.units(4000)), (3, 9)] {
    deliver(edit schedule, "08:30", [("10:00", mw)])
    expect seen(schedule, "10:00") == (:pending, :unanswered)
    expect schedule.record_verdict(number, :accepted)
    expect seen(schedule, "10:00") == (:agreed, :agreed)
  }

  // The partner now turns out to have stayed at our earlier amount.
  expect schedule.record_report("ALPHA", report_of(3, [("10:00", 4)]))
  expect seen(schedule, "10:00") == (:to_fix, :mismatch)
}

test "a partner that declared nothing disputes a new trade, though an earlier version had 0" {
  var schedule = schedule_with([("12:00", 1)])
  deliver(edit schedule, "08:30", [("10:00", 5)])
  expect schedule.record_verdict(1, :accepted) and schedule.record_verdict(2, :accepted)
  expect schedule.record_report("ALPHA", report_of(2, [("10:00", 0)]))
  expect seen(schedule, "10:00") == (:to_fix, :mismatch)

  // Nor does a later 0 end it, unless that's accepted.
  deliver(edit schedule, "08:40", [])
  deliver(edit schedule, "08:50", [("10:00", 5)])
  if each(false, true) { expect schedule.record_verdict(3, rejecting("10:00")) }
  expect schedule.record_verdict(4, :accepted)
  expect seen(schedule, "10:00") == (:to_fix, :mismatch)
}

type Small = Int where 0 <= it <= 2
type Answer = yes | no | none_yet
type Story = List<(Small, Answer)> where it.size <= 6

test "a slot is agreed just if it ends up right however the missing answers go" (story: Story) {
  var schedule = schedule_with([]), traded = 0

  // Every amount that the operator could hold in the end.
  var outcomes: List<Int> = [0]
  for (amount, answer) in story {
    traded = amount
    deliver(edit schedule, "08:00", [("10:00", Mw.units(amount))])
    match answer {
      :yes => outcomes = [amount]
      :no => {}
      :none_yet => outcomes.push(amount)
    }
  }

  for index, (_, answer) in reverse story {
    if answer is :none_yet { continue }
    expect schedule.record_verdict(
      index + 2,
      if answer is :yes { :accepted } else { rejecting("10:00") },
    )
  }

  (group, _) = seen(schedule, "10:00", each("09:00", "12:00"))
  expect (group is :agreed) == outcomes.all(outcome => outcome == traded)
}
