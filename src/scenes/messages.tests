// Reading the operator's messages, and chasing the partners whose mismatches they report.
import time
import server/scenarios { Peers, move_clock, wait, write_file }
import ../samples { today }
import ./fake_operator { FakeOperator, message_json }
import ./stage {
  acceptance, day_file, listed, mismatch_at, operator_says, rejection_at, saved_day, shown, skip_to,
  start_keeper, with_machine, write_trades,
}

with scenarios, Peers = FakeOperator {}

test "a rejection counts however its reason is written, and so does the next message" {
  (reason, described) = each((`null`, "no reason given"), (`57`, "57"), (`"über"`, "\u{fffd}ber"))
  with_machine(() => {
    Peers.writes_latin1 = true
    _ = start_keeper()
    operator_says(1, `"type":"rejected","reason":` + reason)
    operator_says(1, mismatch_at(42))
    expect shown().ends_with("to fix: rejected ({described}), the partner has 0")
  })
}

test "an unusable message is reported, and doesn't hold up the next" {
  with_machine(() => {
    keeper = start_keeper()
    operator_says(1, `"type":"admired"`)
    operator_says(1, acceptance, "9999-12-31")
    operator_says(2, acceptance)
    expect shown().starts_with("WARNING: message 3 was ignored: we delivered no version 2")
    expect shown().contains("0 agreed") and keeper.stderr().count("was ignored") == 3
    operator_says(1, acceptance)
    expect shown().contains("4 agreed")
  })
}

test "a message with no usable id is reported once, and doesn't hold up the next" {
  bad = each(
    `{"day":"2027-01-09","version":1,"type":"accepted"}`,
    `{"id":null}`,
    `{"id":"one"}`,
    `{"id":0}`,
    `{"id":1.5}`,
    `{"id":99999999999999999999}`,
    `null`,
    `[]`,
  )

  with_machine(() => {
    keeper = start_keeper()
    Peers.messages.push(bad)
    wait(16s)
    expect shown().starts_with("WARNING: a message with no usable id was ignored: {bad}")
    expect shown().contains("0 agreed")
    operator_says(1, acceptance)
    expect shown().contains("4 agreed") and keeper.stderr().count("was ignored") == 1

    move_clock(23h + 59m)
    expect shown().contains("WARNING: a message with no usable id")
    move_clock(1m)
    wait(6s)
    expect not shown().contains("WARNING")
  })
}

test "messages count in the order of their ids, and one that's repeated doesn't count again" {
  with_machine(() => {
    _ = start_keeper()
    rejection = message_json(1, today, 1, `"type":"rejected"`)
    Peers.messages = [message_json(2, today, 1, acceptance), rejection, rejection]
    wait(16s)
    expect shown().contains("4 agreed")
  })
}

test "a message is read again until it's recorded, and then not even after a restart" {
  with_machine(() => {
    first = start_keeper()
    good = saved_day()
    write_file(day_file, "nonsense")
    operator_says(1, mismatch_at(41))
    write_file(day_file, good)
    wait(6s)
    expect shown().contains("to fix: the partner has 0")
    first.signal(:kill)
    expect not start_keeper().stderr().contains("mismatch")
  })
}

test "an interval names the same quarter hour everywhere on a day when the clocks change" {
  (day, interval, utc, local) = each(
    ("2027-03-28", 1, "2027-03-27T23:00", "00:00 CET 00:15 CET"),
    ("2027-03-28", 8, "2027-03-28T00:45", "01:45 CET 03:00 CEST"),
    ("2027-03-28", 9, "2027-03-28T01:00", "03:00 CEST 03:15 CEST"),
    ("2027-03-28", 92, "2027-03-28T21:45", "23:45 CEST 00:00 CEST"),
    ("2027-10-31", 9, "2027-10-31T00:00", "02:00 CEST 02:15 CEST"),
    ("2027-10-31", 13, "2027-10-31T01:00", "02:00 CET 02:15 CET"),
    ("2027-10-31", 100, "2027-10-31T22:45", "23:45 CET 00:00 CET"),
  )

  start = time.parse("{utc}:00Z") else panic("that's a time")
  with_machine(() => {
    write_trades(["1,ALPHA,buy,{start},{start + 15m},5"])
    skip_to(start - 2h)
    _ = start_keeper()
    expect Peers.received is [version] and version.series["ALPHA"].find(5.0) == interval - 1

    operator_says(1, rejection_at(interval), day)
    operator_says(1, mismatch_at(interval), day)
    expect shown().ends_with("status ALPHA {local} 5 5 0 to fix: rejected (no), the partner has 0")
    expect Peers.reminders is [reminder]
      and reminder.contains("\"interval\":{interval},\"ours\":5.000,")
      and reminder.contains("\"fix_by\":\"{start - 15m}\"")
    expect listed("--within 2h --json").1
      .contains("\"day\":\"{day}\",\"partner\":\"ALPHA\",\"interval\":{interval},")
  })
}

test "a partner is chased until its mismatch is cleared, though another can't be reached" {
  with_machine(() => {
    Peers.accepts_at_once = true
    _ = start_keeper()
    operator_says(1, `"type":"mismatch","partner":"UNKNOWN","declared":[{"interval":50,"mw":1}]`)
    operator_says(1, `"type":"mismatch","partner":"ALPHA","declared":[{"interval":41,"mw":4}]`)
    expect shown().contains("ALPHA 10:00 CET 10:15 CET 5 5 5 to fix: the partner has 4")
    expect shown().starts_with("WARNING: chasing partners: {today}: reminder to UNKNOWN")
    dispute = `{"interval":41,"ours":5.000,"theirs":4.000,"fix_by":"2027-01-09T08:45:00.000Z"}`
    expect Peers.reminders == [`{"partner":"ALPHA","disputes":[` + dispute + `]}`]

    move_clock(10m)
    wait(10s)
    expect Peers.reminders.size == 2

    operator_says(1, `"type":"mismatch","partner":"ALPHA","declared":[]`)
    move_clock(10m)
    wait(10s)
    expect Peers.reminders.size == 2 and shown().contains("4 agreed")
  })
}

test "a partner's amount that isn't whole kilowatts is still a mismatch, and so is the next" {
  (field, theirs) = each(
    (`,"mw":3.3333`, "3.3333"),
    (`,"mw":5.0001`, "5.0001"),
    (`,"mw":1e30`, "1e30"),
    (`,"mw":"n/a"`, `"n/a"`),
    (`,"mw":null`, "null"),
    ("", "null"),
  )

  with_machine(() => {
    Peers.accepts_at_once = true
    _ = start_keeper()
    declared = `[{"interval":40` + field + `},{"interval":41,"mw":0}]`
    operator_says(1, `"type":"mismatch","partner":"ALPHA","declared":` + declared)
    expect shown().contains("09:45 CET 10:00 CET 5 5 5 to fix: the partner has {theirs} ALPHA")
    expect shown().contains("10:00 CET 10:15 CET 5 5 5 to fix: the partner has 0")
    expect Peers.reminders is [reminder] and reminder.contains("\"theirs\":{theirs},")
    expect not shown().contains("WARNING")
  })
}

test "a report with a bad entry adds its other mismatches, and clears none" {
  bad = each(`{"interval":97,"mw":0}`, `{"interval":"x","mw":0}`, `{"mw":0}`, `null`)
  with_machine(() => {
    Peers.accepts_at_once = true
    _ = start_keeper()
    operator_says(1, mismatch_at(39))
    declared = `[` + bad + `,{"interval":41,"mw":4}]`
    operator_says(1, `"type":"mismatch","partner":"ALPHA","declared":` + declared)
    expect shown().starts_with("WARNING: message 3 had 1 entry with no interval of {today}")
    expect shown().contains("09:30 CET 09:45 CET 5 5 5 to fix: the partner has 0")
    expect shown().contains("10:00 CET 10:15 CET 5 5 5 to fix: the partner has 4")
  })
}
