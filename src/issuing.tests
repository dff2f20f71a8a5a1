import ./samples { amounts_at, at, day_of, deliver, schedule_with, today }
import ./timing { Resend }
import ./versions { Version }

fn Schedule.is_due_at(self, clock: Str) -> Bool { @is_version_due(samples.usual_timing, at(clock)) }

test "a day's first version goes as soon as there's something to send" {
  var schedule = Schedule { day: day_of(today) }
  expect not schedule.is_due_at("08:00")
  schedule.trade("08:00", [("20:00", 5)])
  expect schedule.is_due_at("08:00")
}

test "changes are gathered from the first, so a busy desk can't put them off" {
  var schedule = schedule_with([("20:00", 5)])
  schedule.trade("09:00", [("20:00", 6)])
  schedule.trade("09:25", [("20:00", 7)])
  expect not schedule.is_due_at("09:29:59") and schedule.is_due_at("09:30")
}

test "a near cutoff ends the gathering, until it's too late" {
  var schedule = schedule_with([("10:00", 5)])
  schedule.trade("09:35", [("10:00", 6)])
  expect not schedule.is_due_at("09:39:59") and schedule.is_due_at("09:40")
  expect schedule.is_due_at("09:44:29") and not schedule.is_due_at(each("09:44:30", "12:00"))
}

test "a change that's undone needs no version" {
  var schedule = schedule_with([("20:00", 5)])
  schedule.trade("09:00", [("20:00", 6)])
  schedule.trade("09:05", [("20:00", 5)])
  expect not schedule.is_due_at("12:00")
}

test "a version holds up the next while it's outgoing, and is replaced at once if it's lost" {
  var schedule = schedule_with([("20:00", 5)])
  schedule.trade("09:00", [("20:00", 6)])
  schedule.issue_if_due(samples.usual_timing, at("09:30"))
  schedule.trade("09:31", [("20:00", 7)])
  expect not schedule.is_due_at("12:00")
  schedule.history.withdraw(2)
  expect schedule.is_due_at("09:32")
}

test "a rejected amount is offered again, until its cutoff" {
  var schedule = schedule_with([("10:00", 5)])
  reasons: Map<Slot, Text> = Map.of_pairs([(samples.slot_at("10:00"), "no")])
  expect schedule.record_verdict(1, each(Verdict.rejected("no"), :partly_rejected(reasons)))
  expect not schedule.is_due_at("08:09:59") and schedule.is_due_at("08:10")
  expect not schedule.is_due_at("09:45")
}

// ## Repeats

const resending = Timing {
  ..samples.usual_timing,
  resend: Resend { span: 2m, run_began: Moment.epoch() },
}

// Delivers the version that's due, if there is one.
fn Schedule.send(edit self, clock: Str) -> Version? {
  @issue_if_due(resending, at(clock))
  version = copy @history.outgoing
  @history.confirm(@history.last_number)
  version
}

test "an unanswered version is repeated after each wait, if that's asked for" {
  var schedule = schedule_with([("10:00", 5)])
  expect not schedule.is_due_at("09:00")
  expect schedule.send("08:01:59") is none and schedule.send("08:02")?.is_repeat == true
  expect schedule.send("08:03:59") is none and schedule.send("08:04")?.is_repeat == true
  expect schedule.history.newest_amounts() == amounts_at([("10:00", 5)])
}

test "any verdict on the newest version ends its repeats, and an offer isn't one" {
  var schedule = schedule_with([("10:00", 5)])
  verdict = each(Verdict.accepted, :rejected("no"), :partly_rejected(Map()))
  expect schedule.record_verdict(1, verdict) and schedule.send("08:09") is none
  expect schedule.send("08:10")?.is_repeat == if verdict is :rejected(_) { false } else { none }
}

test "nothing is repeated for closed or agreed quarter hours" {
  var schedule = schedule_with([("12:00", 1)])
  expect schedule.record_verdict(1, :accepted)
  deliver(edit schedule, "08:30", [("10:00", 5), ("12:00", 1)])
  expect schedule.send("09:44:30") is none and schedule.send("09:44:29") is not none
}

test "a late acceptance of the first version ends the repeats" {
  var schedule = schedule_with([("10:00", 5)])
  expect schedule.send("08:02") is not none and schedule.record_verdict(1, :accepted)
  expect schedule.send("08:04") is none
}

test "a change back to the accepted amount is repeated, and so is a cancellation" {
  var schedule = schedule_with([("10:00", 5)])
  expect schedule.record_verdict(1, :accepted)
  deliver(edit schedule, "08:30", [])
  if each(false, true) { deliver(edit schedule, "08:30", [("10:00", 5)]) }
  expect schedule.send("08:32")?.is_repeat == true
}

test "an amount that's to fix is repeated until it's accepted" {
  var schedule = schedule_with([("10:00", 5)])
  expect schedule.send("08:02") is not none
  expect schedule.record_report("ALPHA", samples.report_of(1, [("10:00", 4)]))
  if each(false, true) { expect schedule.record_verdict(1, :rejected("no")) }
  expect schedule.send("08:04")?.is_repeat == true
  expect schedule.record_verdict(2, :accepted) and schedule.send("08:06") is none
}

test "a change that's being gathered goes in place of a repeat" {
  var schedule = schedule_with([("10:00", 5)])
  schedule.trade("08:01", [("10:00", 7)])
  expect schedule.send("08:01:59") is none and schedule.send("08:02")?.is_repeat == false
  expect schedule.history.newest_amounts() == amounts_at([("10:00", 7)])
}

test "a version that puts a closed amount back goes in place of a repeat" {
  var schedule = schedule_with([("10:00", 5), ("12:00", 1)])
  expect schedule.send("08:02") is not none and schedule.record_verdict(1, :rejected("no"))
  expect schedule.send("09:44") is some(repeat)
    and repeat.is_repeat
    and repeat.valid_until == at("09:45")
  expect schedule.send("09:46")?.is_repeat == false
  expect schedule.history.newest_amounts() == amounts_at([("10:00", 0), ("12:00", 1)])
}
