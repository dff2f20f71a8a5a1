// What the commands refuse. The scenes of a running keeper are in scenes/, by topic.
import server/scenarios { CommandResult, Peers, run_command }
import ./scenes/fake_operator { FakeOperator }
import ./scenes/stage { listed, run_arguments, shown, start_keeper, with_machine, write_trades }

with scenarios, Peers = FakeOperator {}

// Runs the command with no OPERATOR_URL, so a run whose options are in order exits with 1.
fn expect_refusal(arguments: Str, code: Int, complaint: Str) {
  write_trades([])
  refused = run_command(arguments)
  expect refused.exit_code == code and refused.stdout == "" and refused.stderr.contains(complaint)
}

test "a second keeper is refused, and the status says when the first has stopped" {
  with_machine(() => {
    keeper = start_keeper("--zone UTC")
    expect run_command(run_arguments)
      == CommandResult { exit_code: 1, stderr: "keeper: another keeper is using state\n" }
    keeper.signal(:term)
    expect keeper.wait_for_exit(1s) == 0
    expect shown().starts_with("WARNING: the keeper isn't running")
    expect run_command(run_arguments)
      == CommandResult { exit_code: 1, stderr: "keeper: \"state\" is for the zone UTC\n" }
  })
}

test "a short --lead, an unknown zone and an unused state folder are refused" {
  with_machine(() => {
    expect run_command("{run_arguments} --lead 10s").exit_code == 2
    expect run_command("{run_arguments} --zone Mars").stderr.contains(`"Mars" isn't a time zone`)
    expect run_command("status --state state")
      == CommandResult { exit_code: 1, stderr: "keeper: no keeper has used state\n" }
  })
}

test "--trust-cutoff is only for a run, and one with no operator leaves no state" {
  flags = each("--cutoff 15m --trust-cutoff", "--trust-cutoff --trust-clock")
  scenarios.run(main, autostart: false, () => {
    write_trades([])
    expect run_command("{run_arguments} {flags}")
      == CommandResult { exit_code: 1, stderr: "keeper: OPERATOR_URL isn't set\n" }
    expect run_command("status --state state")
      == CommandResult { exit_code: 1, stderr: "keeper: no keeper has used state\n" }
    expect_refusal("status --state state --trust-cutoff", 2, "--trust-cutoff")
  })
}

test "thresholds range from 1m to 48h" {
  (arguments, code, complaint) = each(
    ("{run_arguments} --warn 48h --warn-pending 1m", 1, "OPERATOR_URL"),
    ("{run_arguments} --warn-pending 59s", 2, "--warn-pending"),
    ("{run_arguments} --warn 49h", 2, "--warn"),
    ("risks --state state --within 49h", 2, "--within"),
  )

  scenarios.run(main, autostart: false, () => {
    expect_refusal(arguments, code, complaint)
    expect run_command("risks --state state --day 2027-01-09 --partner BETA --within 48h --json")
      == CommandResult { exit_code: 1, stderr: "keeper: no keeper has used state\n" }
  })
}

test "--resend ranges from 10s to 24h, and is only for a run" {
  (arguments, code, complaint) = each(
    ("{run_arguments} --resend 10s", 1, "OPERATOR_URL"),
    ("{run_arguments} --resend 24h --gather 0s", 1, "OPERATOR_URL"),
    ("{run_arguments} --resend 9s", 2, "--resend"),
    ("{run_arguments} --resend 1441m", 2, "--resend"),
    ("status --state state --resend 2m", 2, "--resend"),
  )

  scenarios.run(main, autostart: false, () => expect_refusal(arguments, code, complaint))
}

test "a run's options reach their limits, and a blank partner or an unreal day is refused" {
  limits = "--cutoff 24h --lead 1m --gather 24h --chase 1s --days-ahead 31"
  (arguments, code, complaint) = each(
    ("{run_arguments} {limits}", 1, "OPERATOR_URL"),
    ("{run_arguments} --days-ahead 32", 2, "--days-ahead"),
    (`risks --state state --partner ""`, 2, "--partner"),
    ("status --state state --day 2027-02-29", 2, "--day"),
  )

  scenarios.run(main, autostart: false, () => expect_refusal(arguments, code, complaint))
}

test "a wrong ALARM_URL stops a run before it begins" {
  with_machine(["ALARM_URL=desk"], () => {
    refused = run_command(run_arguments)
    expect refused.exit_code == 1 and refused.stderr.contains("ALARM_URL")
    expect listed().0 == 1
  })
}
