import ./amounts { Slot }
import ./levels { Outlook }
import ./samples { at, day_of, outlook_at, report_of, schedule_with, slot_at, zone_named }
import ./schedules { Schedule }

test "neighbors share a row if they stand alike, and rows go by level, cutoff and partner" {
  var schedule = schedule_with([
    ("08:45", 5),
    ("09:30", 5),
    ("09:45", 5),
    ("10:00", -20),
    ("10:15", -20),
    ("10:30", -20),
  ])

  expect schedule.record_verdict(1, :rejected("no\nroom"))
  expect schedule.record_report("BETA", report_of(1, [("09:45", 0.001)]))
  expect describe_risks(outlook_at("09:00").risks_in(schedule), zone_named("UTC")) == """
    at risk: 5 (12.50025 MWh); missed: 1 (1.25 MWh)
    level    fix by     partner  day         from       to             MWh  status
    at risk  09:15 UTC  ALPHA    2027-03-01  09:30 UTC  10:00 UTC      2.5  to fix: rejected (no\u{fffd}room)
    at risk  09:30 UTC  BETA     2027-03-01  09:45 UTC  10:00 UTC  0.00025  to fix: the partner has 0.001
    at risk  09:45 UTC  ALPHA    2027-03-01  10:00 UTC  10:30 UTC       10  to fix: rejected (no\u{fffd}room)
    missed   08:30 UTC  ALPHA    2027-03-01  08:45 UTC  09:00 UTC     1.25  too late: rejected (no\u{fffd}room)

    """
}

test "a row spans no gap, no two partners and no midnight" {
  var today = Schedule { day: day_of("2027-03-01") }
  var tomorrow = Schedule { day: day_of("2027-03-02") }
  for slot in [slot_at("23:00"), slot_at("23:15", "BETA"), slot_at("23:45", "BETA")] {
    today.traded[slot] = 1
  }

  tomorrow.traded[Slot { partner: "BETA", start: at("23:45") + 15m }] = 1
  outlook = Outlook { ..outlook_at("09:00"), warn_pending: 48h }
  found = outlook.risks_in(today) + outlook.risks_in(tomorrow)
  expect describe_risks(found, zone_named("UTC")).count("0.25  pending: not sent") == 4
}
