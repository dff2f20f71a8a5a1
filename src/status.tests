import ./amounts { Mw, Slot }
import ./samples {
  amounts_at, at, day_of, deliver, report_of, schedule_with, slot_at, today, usual_cutoff,
  zone_named,
}
import ./verdicts { Verdict }

test "a day shows what's agreed, pending, to fix and too late" {
  var pairs: List<(Str, Mw)> = [
    ("09:00", 5),
    ("10:00", 5),
    ("10:15", 5),
    ("11:00", 5),
    ("12:00", -20),
  ]
  var schedule = schedule_with(pairs)
  expect schedule.record_verdict(1, :partly_rejected(Map.of_pairs([
    (slot_at("12:00"), "no\nroom"),
  ])))
  expect schedule.record_report("BETA", report_of(1, [("10:00", 0.25)]))
  pairs.push(("13:00", 1))
  deliver(edit schedule, "08:30", pairs)
  deliver(edit schedule, "08:35", pairs)
  schedule.set_traded(amounts_at(pairs[1..]), usual_cutoff, at("09:00"))

  expect describe_day(schedule, zone_named("Europe/Berlin"), usual_cutoff, at("09:00")) == """
    2027-01-09 has 96 quarter hours: 3 agreed, 1 pending, 2 to fix, 1 too late
    versions: 1 partly rejected, 2-3 unanswered
    partner  from       to         traded  sent  accepted  status
    ALPHA    09:00 CET  09:15 CET       0     5         5  too late: not sent
    ALPHA    10:00 CET  10:30 CET       5     5         5  agreed
    ALPHA    11:00 CET  11:15 CET       5     5         5  agreed
    ALPHA    12:00 CET  12:15 CET     -20   -20         0  to fix: rejected (no\u{fffd}room)
    ALPHA    13:00 CET  13:15 CET       1     1         0  pending: no answer yet
    BETA     10:00 CET  10:15 CET       0     0         0  to fix: the partner has 0.25

    """
}

test "the repeated hour is told apart by its zone's name" {
  var schedule = Schedule { day: day_of("2027-10-31") }
  for start in schedule.day.quarters()[8..12] { schedule.traded[Slot { partner: "A", start }] = 1 }
  shown = describe_day(schedule, zone_named("Europe/Berlin"), usual_cutoff, at("09:00"))
  expect shown.contains("has 100 quarter hours") and shown.contains("versions: none")
  expect shown.contains("02:00 CEST  02:00 CET")
}

test "two partners never share a row" {
  var schedule = Schedule { day: day_of(today) }
  for slot in [slot_at("10:00"), slot_at("10:15", "alpha")] { schedule.traded[slot] = 1 }
  shown = describe_day(schedule, zone_named("Europe/Berlin"), usual_cutoff, at("09:00"))
  expect shown.contains("ALPHA    10:00 CET  10:15 CET")
  expect shown.contains("alpha    10:15 CET  10:30 CET")
}

// Versions 2 to 4 are repeats of version 1.
fn repeated_schedule() -> Schedule {
  var schedule = schedule_with([("10:00", 5)])
  for number in 2..=4 {
    schedule.history.issue(schedule.traded, usual_cutoff, at("08:30"), is_answer_overdue: true)
    schedule.history.confirm(number)
  }

  schedule
}

test "an acceptance does for the versions that it repeats, and for no newer one" {
  (number, listed) =
    each((1, "1 accepted, 2-4 unanswered"), (3, "1-3 accepted, 4 unanswered"), (4, "1-4 accepted"))

  var schedule = repeated_schedule()
  expect schedule.record_verdict(number, :accepted) and describe_versions(schedule) == listed
}

test "a rejection counts only for the version that it names" {
  (verdict, title) =
    each((Verdict.rejected("no"), "rejected"), (:partly_rejected(Map()), "partly rejected"))

  var schedule = repeated_schedule()
  expect schedule.record_verdict(2, verdict) and schedule.record_verdict(4, :accepted)
  expect describe_versions(schedule) == "1 accepted, 2 {title}, 3-4 accepted"

  // A rejection that follows an acceptance takes it back, for the versions that it repeats too.
  expect schedule.record_verdict(4, verdict)
  expect describe_versions(schedule) == "1 unanswered, 2 {title}, 3 unanswered, 4 {title}"
}

test "the same amounts don't make a version a repeat" {
  var schedule = repeated_schedule()
  deliver(edit schedule, "08:40", [("10:00", 5)])
  expect schedule.record_verdict(5, :accepted)
  expect describe_versions(schedule) == "1-4 unanswered, 5 accepted"
}
