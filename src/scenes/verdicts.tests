// What acceptances and rejections do to the status, and to later versions.
import server/scenarios { HostProcess, Peers, move_clock, wait }
import ../samples { at, today }
import ./fake_operator { FakeOperator }
import ./stage {
  acceptance, heard, operator_says, purchase, raw_status, received, rejection_at, row_in, shown,
  skip_to, start_at, start_keeper, whole_rejection, with_machine, with_receiver, without_waits,
  write_trades,
}

with scenarios, Peers = FakeOperator {}

// Has ALPHA at `mw` from 09:30 until `to`, and BETA at noon if `beta` isn't 0.
fn change_trades(mw: Int, to: Str, beta: Int = 0) {
  alpha = purchase(1, "09:30", to, mw)
  noon = purchase(2, "12:00", "12:15", beta, "BETA")
  if beta == 0 { write_trades([alpha]) } else { write_trades([alpha, noon]) }
  wait(4s)
}

// A, B and C each have 900 from 10:00, which is interval 41.
fn start_with_three_partners() -> HostProcess {
  lines = List.filled_by(3, index => purchase(index, "10:00", "10:15", 900, ["A", "B", "C"][index]))
  start_at("09:00", lines, "--gather 0s")
}

test "a delayed acceptance counts only for its own version, even after the day has ended" {
  with_machine(() => {
    _ = start_keeper("--gather 0s")
    write_trades([purchase(1, "09:30", "10:30", 5), purchase(2, "10:15", "10:30", 1)])
    wait(3s)
    operator_says(1, acceptance)
    expect shown().contains("3 agreed, 1 pending") and shown().contains("1 accepted, 2 unanswered")

    move_clock(72h)
    operator_says(2, acceptance)
    expect shown("--day {today}").contains("4 agreed, 0 pending")
    expect shown() == "nothing is scheduled from today on"
  })
}

test "partial rejections of a version add up, until another verdict replaces them" {
  with_receiver(() => {
    first = start_with_three_partners()
    operator_says(1, rejection_at(41, "limit", "A"))
    first.signal(:kill)
    _ = start_keeper("--gather 0s")
    operator_says(1, rejection_at(41, "credit", "B"))
    expect row_in(raw_status(), "A") == "900 900 0 to fix: rejected (limit)"
    operator_says(1, rejection_at(41, "unknown area", "A"))
    expect row_in(raw_status(), "A") == "900 900 0 to fix: rejected (unknown area)"
    expect row_in(raw_status(), "B") == "900 900 0 to fix: rejected (credit)"
    expect row_in(raw_status(), "C") == "900 900 900 agreed"
    expect heard() == ["1: A 41 at risk", "2: B 41 at risk"]

    operator_says(1, acceptance)
    expect ["A", "B", "C"].all(partner => row_in(raw_status(), partner) == "900 900 900 agreed")
    operator_says(1, rejection_at(41, "limit", "C"))
    expect ["A", "B"].all(partner => row_in(raw_status(), partner) == "900 900 900 agreed")
    expect row_in(raw_status(), "C") == "900 900 0 to fix: rejected (limit)"
  })
}

test "a whole rejection ends the partial ones before it, and an empty or unfit one ends none" {
  with_machine(() => {
    _ = start_with_three_partners()
    operator_says(1, rejection_at(41, "limit", "A"))
    operator_says(1, `"type":"partly_rejected","rejections":[]`)
    operator_says(
      1,
      `"type":"partly_rejected","rejections":[{"partner":"B","interval":41,"reason":"limit"},`
        + `{"partner":"Z","interval":41,"reason":"limit"}]`,
    )
    expect row_in(raw_status(), "A") == "900 900 0 to fix: rejected (limit)"
    expect ["B", "C"].all(partner => row_in(raw_status(), partner) == "900 900 900 agreed")
    expect shown()
      .starts_with(`WARNING: message 3 was ignored: version 1 of 2027-01-09 has no partner "Z"`)

    operator_says(1, `"type":"rejected","reason":"all"`)
    for partner in ["A", "B", "C"] {
      expect row_in(raw_status(), partner) == "900 900 0 to fix: rejected (all)"
    }

    operator_says(1, rejection_at(41, "credit", "C"))
    expect ["A", "B"].all(partner => row_in(raw_status(), partner) == "900 900 900 agreed")
    expect row_in(raw_status(), "C") == "900 900 0 to fix: rejected (credit)"
  })
}

test "a rejected amount is offered again, and may then be accepted" {
  with_machine(() => {
    _ = start_keeper()
    operator_says(
      1,
      `"type":"partly_rejected","rejections":[{"partner":"ALPHA","interval":41,"reason":"limit"}]`,
    )
    expect shown().contains("ALPHA 10:00 CET 10:15 CET 5 5 0 to fix: rejected (limit)")
    Peers.accepts_at_once = true
    move_clock(10m)
    wait(10s)
    expect shown().contains("4 agreed") and shown().contains("1 partly rejected, 2 accepted")
  })
}

test "a rejected version isn't offered again once all that it changed has closed" {
  with_machine(() => {
    _ = start_keeper("--gather 0s")
    operator_says(1, acceptance)
    skip_to(at("09:10"))
    write_trades([purchase(1, "09:30", "10:30", 5), purchase(2, "09:30", "09:45", 2)])
    wait(3s)
    operator_says(2, `"type":"rejected","reason":"limit"`)
    skip_to(at("09:21"))
    wait(3s)
    expect received() == "1: [5, 5, 5, 5], 2: [7, 5, 5, 5]"
  })
}

test "an offer of a rejected amount isn't retried past its cutoff" {
  with_machine(() => {
    change_trades(900, "09:45")
    _ = start_keeper("--gather 0s --chase 14m")
    operator_says(1, whole_rejection)
    Peers.failing_puts = :before_work
    skip_to(at("09:14"))
    wait(75s)
    Peers.failing_puts = none
    wait(5s)
    expect received() == "1: [900, 0, 0, 0]" and shown().contains("2 never arrived")
  })
}

test "a closed quarter hour that's agreed stays so when a later version is accepted" {
  with_machine(() => {
    _ = start_keeper("--gather 0s --chase 24h")
    operator_says(1, acceptance)
    write_trades([purchase(1, "09:30", "10:30", 5), purchase(2, "09:30", "09:45", 2)])
    wait(3s)
    operator_says(2, rejection_at(39))
    skip_to(at("09:16"))
    write_trades([purchase(1, "09:30", "10:30", 5)])
    wait(3s)
    expect shown().contains("09:30 CET 09:45 CET 5 7 5 agreed")

    write_trades([purchase(1, "09:30", "11:00", 5)])
    wait(4s)
    operator_says(3, acceptance)
    expect shown().contains("09:30 CET 09:45 CET 5 5 5 agreed")
  })
}

test "a mistyped amount that closed doesn't get every later version rejected" {
  with_machine(() => {
    _ = start_keeper(without_waits)
    operator_says(1, acceptance)
    change_trades(900, "10:30")
    operator_says(2, whole_rejection)
    skip_to(at("09:16"))
    change_trades(9, "10:30", beta: 1)
    expect received() == "1: [5, 5, 5, 5], 2: [900, 900, 900, 900], 3: [5, 9, 9, 9]"

    operator_says(3, acceptance)
    expect shown().contains("4 agreed, 0 pending, 0 to fix, 1 too late")
    expect shown().contains("ALPHA 09:30 CET 09:45 CET 9 5 5 too late: not sent")
  })
}

test "a closed amount that was never accepted goes back to 0, and keeps its reason" {
  with_machine(() => {
    change_trades(900, "09:45")
    _ = start_keeper("--gather 0s --chase 20m")
    operator_says(1, rejection_at(39, "over 500 MW"))
    skip_to(at("09:25"))
    wait(4s)
    expect received() == "1: [900, 0, 0, 0]"

    change_trades(900, "09:45", beta: 1)
    expect received() == "1: [900, 0, 0, 0], 2: [0, 0, 0, 0]"
    expect Peers.received[1].body.contains(`"valid_until":"2027-01-09T08:27:0`)
    row = "ALPHA 09:30 CET 09:45 CET 900 0 0 too late: rejected (over 500 MW)"
    expect shown().contains(row)
    operator_says(2, each(acceptance, whole_rejection))
    expect shown().contains(row)
  })
}

test "a closed amount is repeated until the newest verdict on it is a rejection" {
  (third, fourth) = each(("", 5), (whole_rejection, 5), (acceptance, 7))
  with_machine(() => {
    change_trades(5, "09:45")
    _ = start_keeper(without_waits)
    operator_says(1, acceptance)
    change_trades(7, "09:45")
    skip_to(at("09:16"))
    change_trades(7, "09:45", beta: 1)
    operator_says(2, whole_rejection)
    if third != "" { operator_says(3, third) }
    change_trades(7, "09:45", beta: 2)
    expect Peers.received.map(version => version.series["ALPHA"][38])
      == [5.0, 7.0, 7.0, F64(fourth)]
  })
}

test "a rejection that names an unknown partner is reported, and makes nothing agreed" {
  with_machine(() => {
    change_trades(5, "10:30", beta: 1)
    _ = start_keeper()
    operator_says(1, rejection_at(41, partner: "alpha"))
    expect shown().contains("0 agreed, 5 pending") and shown().contains("1 unanswered")
    expect shown()
      .starts_with(`WARNING: message 1 was ignored: version 1 of 2027-01-09 has no partner "alpha"`)
    operator_says(1, rejection_at(41))
    expect shown().contains("4 agreed, 0 pending, 1 to fix")
  })
}
