import ./amounts { Amounts }
import ./documents { outgoing_document }
import ./samples { at, day_of, deliver, report_of, schedule_with, slot_at, today, usual_cutoff }

fn after(fields: Str) -> Schedule {
  var schedule = schedule_with([("10:00", 5)])
  _ = read_message(`{"id":7,"day":"2027-01-09",` + fields + "\}").apply_to(edit schedule)
  schedule
}

test "each kind of message is recorded" {
  expect after(`"version":1,"type":"accepted"`).verdicts[1] is :accepted
  expect after(`"version":1,"type":"rejected","reason":"no"`).verdicts[1] is :rejected("no")
  expect after(
    `"version":1,"type":"partly_rejected","rejections":[{"partner":"ALPHA","interval":41}]`
  ).verdicts[1] == :partly_rejected(Map.of_pairs([(slot_at("10:00"), "no reason given")]))
  expect after(
    `"version":1,"type":"mismatch","partner":"B","declared":[{"interval":41,"mw":-2.5}]`
  ).reports["B"] == report_of(1, [("10:00", -2.5)])
}

test "any JSON will do for a reason" (reason: json.Tree) {
  field = `"reason":` + json.encode_deep(reason)
  expect after(`"version":1,"type":"rejected",` + field).verdicts[1] is :rejected(_)

  listed = `[{"partner":"ALPHA","interval":41,` + field + `}]`
  verdict = after(`"version":1,"type":"partly_rejected","rejections":` + listed).verdicts[1]
  expect verdict is :partly_rejected(reasons) and reasons.keys() == [slot_at("10:00")]
}

test "a message that makes no sense is unusable" {
  expect after(
    each(
      `"type":"accepted"`,
      `"version":2,"type":"accepted"`,
      `"version":1,"type":"admired"`,
      `"version":1,"type":"partly_rejected"`,
      `"version":1,"type":"partly_rejected","rejections":[{"partner":"ALPHA","interval":97}]`,
      `"version":1,"type":"partly_rejected","rejections":[{"partner":"\ufffdL","interval":41}]`,
      `"version":1,"type":"mismatch","partner":"B","declared":[{"interval":0,"mw":1}]`,
    )
  ) fails Unusable { .. }
}

type Code = alpha | beta | gamma
type Delivery = confirmed | given_up | in_doubt
type Sendings = List<(Code, Delivery)> where it.size <= 4
type Codes = List<Code> where it.size <= 3

test "a partial rejection counts just if its version's document had each partner" (
  sendings: Sendings,
  named: Codes,
) {
  var schedule = Schedule { day: day_of(today) }, listed = List<List<Partner>>()
  for (code, delivery) in sendings {
    schedule.history.withdraw(schedule.history.last_number)
    traded: Amounts = Map.of_pairs([(slot_at("10:00", code.name), Mw.units(1))])
    schedule.history.issue(traded, usual_cutoff, at("08:00"))
    document = outgoing_document(schedule.day, schedule.history) else panic("it was just issued")
    listed.push(document.series.map(series => series.partner))
    match delivery {
      :confirmed => schedule.history.confirm(document.version)
      :given_up => schedule.history.withdraw(document.version)
      :in_doubt => {}
    }
  }

  rejections = named.map(code => Rejection { partner: code.name, interval: 1, reason: none })
  for index, partners in listed {
    version = index + 1
    if version < listed.size and not schedule.history.was_delivered(version) { continue }
    message = Message {
      day: schedule.day.date,
      version,
      content: :partly_rejected(Rejections { rejections }),
    }

    var told = copy schedule
    if rejections.all(item => partners.has(item.partner)) {
      expect message.apply_to(edit told) == 0 and told.verdicts.has(version)
    } else {
      expect message.apply_to(edit told) fails Unusable { .. }
      expect told == schedule
    }
  }
}

test "a report with a bad entry updates a mismatch, and doesn't revive one that had ended" {
  var schedule = schedule_with([("10:00", 5), ("10:15", 5)])
  expect schedule.record_report("ALPHA", report_of(1, [("10:00", 4), ("10:15", 4)]))
  deliver(edit schedule, "08:30", [("10:00", 4), ("10:15", 5)])
  deliver(edit schedule, "08:40", [("10:00", 9), ("10:15", 5)])
  expect schedule.record_verdict(2, :accepted)

  message = read_message(
    `{"day":"2027-01-09","version":3,"type":"mismatch","partner":"ALPHA",`
      + `"declared":[{},{"interval":42,"mw":3}]}`
  )
  expect message.apply_to(edit schedule) == 1
  expect schedule.reports["ALPHA"] == report_of(3, [("10:15", 3)])
}
