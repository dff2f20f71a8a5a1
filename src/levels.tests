import ./samples { at, outlook_at, report_of, schedule_with, slot_at }

fn level_at(clock: Str, schedule: Schedule) -> Level? {
  outlook_at(clock).assess(schedule, slot_at("10:00"))?.level
}

test "what's to fix is at risk from --warn before its cutoff, and then missed" {
  var schedule = schedule_with([("10:00", 5)])
  expect schedule.record_verdict(1, :rejected("no"))
  expect level_at("08:44:59", schedule) is none
  expect level_at(each("08:45", "09:44:29"), schedule) == :at_risk
  expect level_at(each("09:44:30", "23:00"), schedule) == :missed
}

test "what's pending is at risk from --warn-pending before its cutoff, until it's answered" {
  var schedule = schedule_with([("10:00", 5)])
  expect level_at("09:41:59", schedule) is none
  expect level_at(each("09:42", "23:00"), schedule) == :at_risk
  expect schedule.record_verdict(1, :accepted)
  expect level_at(each("08:00", "23:00"), schedule) == :agreed
}

test "what isn't listed is agreed" {
  expect level_at(each("08:00", "23:00"), schedule_with([("11:00", 5)])) == :agreed
}

test "a cutoff that an earlier run brought forward counts as past" {
  var schedule = schedule_with([("20:00", 5), ("20:15", 5)]), outlook = outlook_at("09:00")
  outlook.cutoff.closed_through = at("20:00")
  schedule.traded[slot_at("19:00")] = 1
  expect outlook.risks_in(schedule).map(risk => (risk.fix_by, risk.level))
    == [(at("18:45"), Level.missed), (at("19:45"), Level.at_risk)]
}

test "--warn-pending may be longer than --warn" {
  var schedule = schedule_with([("12:00", 5), ("12:15", 5)])
  expect schedule.record_report("ALPHA", report_of(1, [("12:15", 4)]))
  outlook = Outlook { ..outlook_at("09:00"), warn_pending: 48h }
  expect outlook.risks_in(schedule).map(risk => risk.slot) == [slot_at("12:00")]
}

test "risks rank by level, then by cutoff, then by partner" {
  var schedule = schedule_with([("09:00", 5), ("10:00", 5), ("10:15", 5)])
  expect schedule.record_verdict(1, :rejected("no"))
  expect schedule.record_report("BETA", report_of(1, [("10:00", 1)]))
  expect outlook_at("09:00")
      .risks_in(schedule)
      .sorted_by(risk => risk.rank())
      .map(risk => risk.slot)
    == [slot_at("10:00"), slot_at("10:00", "BETA"), slot_at("10:15"), slot_at("09:00")]
}
