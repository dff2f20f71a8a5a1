import ./samples { amounts_at, at, report_of, schedule_with, usual_cutoff }

fn due_at(schedule: Schedule, clock: Str) -> List<Reminder> {
  due_reminders(schedule, samples.usual_timing, at(clock))
}

fn disputed_schedule() -> Schedule {
  var schedule = schedule_with([("10:00", 5)])
  expect schedule.record_report("ALPHA", report_of(1, [("12:00", 1), ("10:00", 4)]))
  schedule
}

test "a reminder lists what can still be fixed, even where we have no trade" {
  schedule = disputed_schedule()
  ten = Dispute { interval: 41, ours: 5, theirs: json.encode_raw<Mw>(4), fix_by: at("09:45") }
  noon = Dispute { interval: 49, ours: 0, theirs: json.encode_raw<Mw>(1), fix_by: at("11:45") }
  expect due_at(schedule, "09:00") == [Reminder { partner: "ALPHA", disputes: [ten, noon] }]
  expect due_at(schedule, "09:45") == [Reminder { partner: "ALPHA", disputes: [noon] }]
  expect due_at(schedule, "11:45").is_empty()
}

test "reminders are spaced out, apart from a last call" {
  var schedule = disputed_schedule()
  for (last, next) in [("09:00", "09:10"), ("09:38", "09:40"), ("09:40", "09:50")] {
    schedule.reminded_at["ALPHA"] = at(last)
    expect due_reminders(schedule, samples.usual_timing, at(next) - 1s).is_empty()
    expect due_at(schedule, next).size == 1
  }
}

test "a changed report is chased at once, but a repeated one isn't" {
  var schedule = disputed_schedule()
  schedule.reminded_at["ALPHA"] = at("09:00")
  expect schedule.record_report("ALPHA", report_of(1, [("10:00", 4), ("12:00", 1)]))
  expect due_at(schedule, "09:01").is_empty()
  expect schedule.record_report("ALPHA", report_of(1, [("10:00", 3)]))
  schedule.record_reminder("ALPHA", report_of(1, [("10:00", 4), ("12:00", 1)]), at("09:01"))
  expect due_at(schedule, "09:01").size == 1
}

test "a partner isn't chased once our trades say that it was right" {
  var schedule = disputed_schedule()
  schedule.set_traded(amounts_at([("10:00", 4), ("12:00", 1)]), usual_cutoff, at("09:00"))
  expect due_at(schedule, "09:00").is_empty()
}

test "no saved time puts off a reminder, an offer or a change for longer" (saved: Moment) {
  now = at("09:00")
  var schedule = disputed_schedule()
  schedule.reminded_at["ALPHA"] = saved
  expect [now, now + 10m].any(
    moment => due_reminders(schedule, samples.usual_timing, moment).size == 1
  )

  schedule.set_traded(amounts_at([("10:00", 5), ("20:00", 5)]), usual_cutoff, saved)
  expect [now, now + 30m].any(moment => schedule.is_version_due(samples.usual_timing, moment))

  var rejected = schedule_with([("10:00", 5)])
  rejected.history.issue(rejected.traded, usual_cutoff, saved)
  expect rejected.record_verdict(2, :rejected("no"))
  expect [now, now + 10m].any(moment => rejected.is_version_due(samples.usual_timing, moment))
}
