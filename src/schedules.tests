import ./amounts { Mw }
import ./samples { amounts_at, at, schedule_with, usual_cutoff }

fn Schedule.trade(edit self, clock: Str, pairs: [(Str, Mw)]) {
  @set_traded(amounts_at(pairs), usual_cutoff, at(clock))
}

test "a verdict counts only for a version that was sent" {
  var schedule = schedule_with([("20:00", 5)])
  expect not schedule.record_verdict(each(-1, 0, 2), :accepted)
  schedule.trade("09:00", [("20:00", 6)])
  schedule.issue_if_due(samples.usual_timing, at("09:30"))

  expect schedule.record_verdict(1, :accepted)
  expect schedule.verdicts.keys() == [1] and schedule.history.outgoing?.number == 2
  expect schedule.record_verdict(2, :accepted) and schedule.history.outgoing is none
}

test "a mismatch that overtakes the reply to our call is kept" {
  var schedule = schedule_with([("20:00", 5)])
  schedule.trade("09:00", [("20:00", 6)])
  schedule.issue_if_due(samples.usual_timing, at("09:30"))
  report = samples.report_of(2, [("20:00", 0)])
  expect schedule.record_report("ALPHA", report) and schedule.reports["ALPHA"] == report
}
