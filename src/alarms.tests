import ./samples { amounts_at, at, day_of, outlook_at, report_of, schedule_with, slot_at, today }

// Makes an alarm if one is due, and has it delivered. Returns its items.
fn announce(edit announced: Announced, schedule: Schedule, clock: Str) -> List<Item> {
  var outbox = Outbox()
  outbox.issue_if_due([], level_changes(schedule, announced, outlook_at(clock)))
  alarm = outbox.outgoing else return []
  announced.record(alarm.levels[schedule.day.date])
  json.decode<Body>(alarm.body).items
}

fn brief(items: [Item]) -> Text { items.map(item => "{item.interval} {item.level}").join(", ") }

test "each change of level is announced once" {
  var schedule = schedule_with([("10:00", 5), ("10:15", 5)]), announced = Announced {}
  expect schedule.record_verdict(1, :rejected("no"))
  told = ["08:44", "08:45", "08:50", "09:00", "09:45", "09:50"].map(
    clock => brief(announce(edit announced, schedule, clock))
  )
  expect told == ["", "41 at risk", "", "42 at risk", "41 missed", ""]
}

test "a warning stands while its quarter hour has no level" {
  var schedule = schedule_with([("10:00", 5)]), announced = Announced {}
  expect schedule.record_verdict(1, :rejected("no"))
  expect brief(announce(edit announced, schedule, "09:00")) == "41 at risk"
  schedule.traded = amounts_at([("10:00", 4)])
  expect announce(edit announced, schedule, each("09:01", "09:43")).is_empty()
}

test "what's no longer listed is announced as agreed, even if it's no longer near" {
  var schedule = schedule_with([]), announced = Announced {}
  expect schedule.record_report("ZETA", report_of(1, [("10:00", 1)]))
  expect brief(announce(edit announced, schedule, "09:00")) == "41 at risk"
  expect schedule.record_report("ZETA", report_of(1, []))
  expect announce(edit announced, schedule, each("08:00", "09:01")) is [item]
    and (item.level, item.mwh.text(), item.status) == ("agreed", "0", "agreed")
  expect announced.levels.is_empty()
}

test "an alarm has the most urgent 1,000 items, and the next has the rest" {
  var schedule = Schedule { day: day_of(today) }, announced = Announced {}
  for number in 0..600 {
    for clock in ["09:00", "09:30"] { schedule.traded[slot_at(clock, "P{number}")] = 1 }
  }

  first = announce(edit announced, schedule, "09:13")
  expect first.size == 1000 and first.find_where(item => item.level == "missed") == 600
  expect announce(edit announced, schedule, "09:13").size == 200
  expect announce(edit announced, schedule, "09:13").is_empty()
}

test "a change to the failing duties brings an alarm of its own" {
  var outbox = Outbox()
  rounds: List<List<Text>> = [[], ["reading trades"], ["reading trades"], []]
  var bodies = List<Text>()
  for failing in rounds {
    outbox.issue_if_due(failing, [])
    if outbox.outgoing is some(alarm) { bodies.push(alarm.body) }
    outbox.confirm()
  }

  expect bodies
    == [`{"id":1,"failing":["reading trades"],"items":[]}`, `{"id":2,"failing":[],"items":[]}`]
}
