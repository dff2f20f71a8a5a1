import ./amounts { Slot }
import ./levels { Outlook }
import ./samples {
  at, day_of, outlook_at, report_of, schedule_with, slot_at, today, tomorrow, zone_named,
}
import ./schedules { Schedule }

test "neighbors share a row if they stand alike, and rows go by level, cutoff and partner" {
  var schedule = schedule_with([
    ("08:45", 5),
    ("09:30", 5),
    ("09:45", 5),
    ("10:00", -20),
    ("10:15", -20),
    ("10:30", -20),
  ])

  expect schedule.record_verdict(1, :rejected("no\nroom"))
  expect schedule.record_report("BETA", report_of(1, [("09:45", 0.001)]))
  expect describe_risks(outlook_at("09:00").risks_in(schedule), zone_named("Europe/Berlin")) == """
    at risk: 5 (12.50025 MWh); missed: 1 (1.25 MWh)
    level    fix by     partner  day         from       to             MWh  status
    at risk  09:15 CET  ALPHA    2027-01-09  09:30 CET  10:00 CET      2.5  to fix: rejected (no\u{fffd}room)
    at risk  09:30 CET  BETA     2027-01-09  09:45 CET  10:00 CET  0.00025  to fix: the partner has 0.001
    at risk  09:45 CET  ALPHA    2027-01-09  10:00 CET  10:30 CET       10  to fix: rejected (no\u{fffd}room)
    missed   08:30 CET  ALPHA    2027-01-09  08:45 CET  09:00 CET     1.25  too late: rejected (no\u{fffd}room)

    """
}

test "a row spans no gap, no two partners and no midnight" {
  var first = Schedule { day: day_of(today) }
  var second = Schedule { day: day_of(tomorrow) }
  for slot in [slot_at("23:00"), slot_at("23:15", "BETA"), slot_at("23:45", "BETA")] {
    first.traded[slot] = 1
  }

  second.traded[Slot { partner: "BETA", start: at("23:45") + 15m }] = 1
  outlook = Outlook { ..outlook_at("09:00"), warn_pending: 48h }
  found = outlook.risks_in(first) + outlook.risks_in(second)
  expect describe_risks(found, zone_named("Europe/Berlin")).count("0.25  pending: not sent") == 4
}
