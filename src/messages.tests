import ./samples { report_of, schedule_with, slot_at }

fn after(fields: Str) -> Schedule {
  var schedule = schedule_with([("10:00", 5)])
  read_message(`{"id":7,"day":"2027-03-01",` + fields + "\}").apply_to(edit schedule)
  schedule
}

test "each kind of message is recorded" {
  expect after(`"version":1,"type":"accepted"`).verdicts[1] is :accepted
  expect after(`"version":1,"type":"rejected","reason":"no"`).verdicts[1] is :rejected("no")
  expect after(
    `"version":1,"type":"partly_rejected","rejections":[{"partner":"ALPHA","interval":41}]`
  ).verdicts[1] == :partly_rejected(Map.of_pairs([(slot_at("10:00"), "no reason given")]))
  expect after(
    `"version":1,"type":"mismatch","partner":"B","declared":[{"interval":41,"mw":-2.5}]`
  ).reports["B"] == report_of(1, [("10:00", -2.5)])
}

test "a message that makes no sense is unusable" {
  expect after(
    each(
      `"type":"accepted"`,
      `"version":2,"type":"accepted"`,
      `"version":1,"type":"admired"`,
      `"version":1,"type":"partly_rejected"`,
      `"version":1,"type":"partly_rejected","rejections":[{"partner":"ALPHA","interval":97}]`,
      `"version":1,"type":"mismatch","partner":"B","declared":[{"interval":0,"mw":1}]`,
    )
  ) fails Unusable { .. }
}
