// What `risks` lists, and how it exits.
import server/scenarios {
  CommandResult, Peers, move_clock, read_file_bytes, run_command, set_peer, wait, write_file,
}
import ../samples { at, today, tomorrow }
import ./fake_operator { FakeOperator }
import ./stage {
  all_clear, heard, listed, mismatch_at, operator_says, purchase, report_from, saved_day, start_at,
  start_keeper, with_machine, with_receiver, write_trades,
}

with scenarios, Peers = FakeOperator {}

test "risks goes by the last run's --warn and --warn-pending" {
  (options, count) = each(("", 0), ("--warn 74m", 0), ("--warn 76m", 1), ("--warn-pending 31m", 2))
  with_machine(() => {
    write_trades([purchase(1, "09:30", "10:45", 5)])
    start_keeper("--warn 48h --warn-pending 48h").signal(:kill)
    _ = start_keeper(options)
    operator_says(1, mismatch_at(43))
    (code, text) = listed()
    expect code == (if count == 0 { 0 } else { 3 }) and text.starts_with("at risk: {count} (")
    expect listed("--within 76m").1.contains("to fix: the partner has 0")
    expect not listed("--within 74m").1.contains("to fix")
  })
}

test "risks covers today and later days, or the one that's given, and changes nothing" {
  with_machine(() => {
    write_trades([
      purchase(1, "09:30", "09:45", 4),
      purchase(2, "09:30", "09:45", 8, "BETA", days_later: 2),
    ])
    keeper = start_keeper("--days-ahead 2 --warn-pending 48h")
    move_clock(24h)
    wait(6s)
    expect listed().1.starts_with("at risk: 1 (2 MWh)")
    expect listed("--day {today}").1.starts_with("at risk: 1 (1 MWh)")
    expect listed("--day {tomorrow}") == (0, all_clear)

    keeper.signal(:kill)
    before = (saved_day(), read_file_bytes("state/overview"))
    expect listed("--within 1m").0 == 4
    expect (saved_day(), read_file_bytes("state/overview")) == before
  })
}

test "mismatches are at risk by their gaps, even with no trade" {
  with_receiver(() => {
    Peers.accepts_at_once = true
    sale = "1,BETA,sell,{at("10:00")},{at("10:15")},10"
    _ = start_at("09:00", [sale, purchase(2, "10:00", "10:15", 4, "DELTA")])
    for (partner, mw) in [("ZETA", "0.001"), ("BETA", "-7.5"), ("DELTA", "null")] {
      report_from(partner, "\{\"interval\":41,\"mw\":{mw}\}")
    }

    stdout = """
      at risk: 3 (1.62525 MWh); missed: 0 (0 MWh)
      level    fix by     partner  day         from       to             MWh  status
      at risk  09:45 CET  BETA     2027-01-09  10:00 CET  10:15 CET    0.625  to fix: the partner has -7.5
      at risk  09:45 CET  DELTA    2027-01-09  10:00 CET  10:15 CET        1  to fix: the partner has null
      at risk  09:45 CET  ZETA     2027-01-09  10:00 CET  10:15 CET  0.00025  to fix: the partner has 0.001

      """
    expect run_command("risks --state state") == CommandResult { exit_code: 3, stdout }
    expect listed("--partner BETA") is (3, text) and text.starts_with("at risk: 1 (0.625 MWh)")
    expect listed("--partner beta") == (0, all_clear)

    report_from("ZETA", "")
    expect heard()
      == ["1: ZETA 41 at risk", "2: BETA 41 at risk", "3: DELTA 41 at risk", "4: ZETA 41 agreed"]
  })
}

test "risks exits with 4 if the keeper isn't working, whichever partner is asked for" {
  (trouble, warning) = each(
    ("killed", "the keeper isn't running"),
    ("frozen", "the keeper has saved nothing"),
    ("cut off", "reading messages"),
  )

  with_machine(() => {
    keeper = start_keeper()
    if trouble == "killed" { keeper.signal(:kill) }
    if trouble == "frozen" { keeper.signal(:stop) }
    if trouble == "cut off" { set_peer("operator", :down) }
    wait(31s)
    (code, text) = listed("--partner OTHER")
    expect code == 4 and text.starts_with("WARNING: {warning}") and text.ends_with(all_clear)
  })
}

test "missed quarter hours and skipped messages leave the exit code at 0" {
  with_machine(() => {
    write_trades([purchase(1, "09:00", "10:30", 5)])
    _ = start_keeper()
    operator_says(1, `"type":"admired"`)
    (code, text) = listed()
    expect code == 0 and text.starts_with("WARNING: message 1 was ignored")
    expect text.contains("at risk: 0 (0 MWh); missed: 2 (2.5 MWh)")
  })
}

test "risks --json has the warnings, and an item for each quarter hour" {
  with_machine(() => {
    keeper = start_keeper()
    expect run_command("risks --state state --json").stdout == `{"warnings":[],"items":[]}` + "\n"

    write_trades([purchase(1, "09:15", "10:30", 5)])
    operator_says(1, mismatch_at(41, 4))
    keeper.signal(:kill)
    expect listed("--json")
      == (
        4,
        `{"warnings":["the keeper isn't running"],"items":[`
          + `{"day":"2027-01-09","partner":"ALPHA","interval":41,"level":"at risk",`
          + `"fix_by":"2027-01-09T08:45:00.000Z","mwh":1.25,"status":"to fix: the partner has 4"},`
          + `{"day":"2027-01-09","partner":"ALPHA","interval":38,"level":"missed",`
          + `"fix_by":"2027-01-09T08:00:00.000Z","mwh":1.25,"status":"too late: not sent"}]}`,
      )
  })
}

test "risks fails as the status does if a day can't be read" {
  with_machine(() => {
    _ = start_keeper()
    write_file("state/days/2027-01-28", "nonsense")
    expect listed().0 == 1 and run_command("status --state state").exit_code == 1
  })
}
