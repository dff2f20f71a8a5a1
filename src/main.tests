// These tests run the real main on a simulated machine. Each begins on 2027-03-01 at 09:00 UTC.
import server/scenarios {
  CommandResult, HostProcess, move_clock, run_command, start_command, wait, write_file,
}
import ./samples { trade_file }

with scenarios

// A purchase from ALPHA, between two times on the first day.
fn purchase(id: Int, from: Str, to: Str, mw: Int) -> Text {
  "{id},ALPHA,buy,2027-03-01T{from}:00Z,2027-03-01T{to}:00Z,{mw}"
}

fn write_trades(lines: [Str]) { write_file("trades.csv", trade_file(lines)) }

const run_arguments = "run --trades trades.csv --state state"

fn start_keeper(options: Str = "--zone UTC") -> HostProcess {
  keeper = start_command("{run_arguments} {options}")
  wait(3s)
  keeper
}

fn with_machine(scene: fn()) {
  scenarios.run(main, autostart: false, () => {
    write_trades([purchase(1, "09:30", "10:30", 5)])
    scene()
  })
}

// Returns the status with single spaces, so that a test needn't count them.
fn shown(options: Str = "") -> Text {
  finished = run_command("status --state state {options}")
  expect finished.exit_code == 0
  finished.stdout.words().list().join(" ")
}

// ## Trades

test "the status follows the trade file" {
  with_machine(() => {
    _ = start_keeper()
    expect shown().contains("0 agreed, 4 pending, 0 to fix, 0 too late")
    write_trades([purchase(1, "09:00", "10:30", 5)])
    wait(3s)
    expect shown().contains("0 agreed, 4 pending, 0 to fix, 2 too late")
    expect shown("--day 2027-03-02") == "2027-03-02 has no schedule"
  })
}

test "a bad trade file raises one alert and cancels nothing, even on a new day" {
  with_machine(() => {
    week = "1,ALPHA,buy,2027-03-02T00:00:00Z,2027-03-09T00:00:00Z,5"
    write_trades([week])
    keeper = start_keeper()
    write_trades([week, week])
    wait(5s)
    expect shown().starts_with(`WARNING: reading trades: trade "1" is listed twice`)
    expect not shown().contains("2027-03-03")

    move_clock(24h)
    wait(3s)
    expect shown().count("96 pending") == 1 and shown().contains("2027-03-03")
    expect keeper.stderr().count("listed twice") == 1

    write_trades([week])
    wait(3s)
    expect not shown().contains("WARNING")
  })
}

// ## Starting and stopping

test "a second keeper is refused, and the status says when the first has stopped" {
  with_machine(() => {
    keeper = start_keeper()
    expect run_command(run_arguments)
      == CommandResult { exit_code: 1, stderr: "keeper: another keeper is using state\n" }
    keeper.signal(:term)
    expect keeper.wait_for_exit(1s) == 0
    expect shown().starts_with("WARNING: the keeper isn't running")
    expect run_command(run_arguments)
      == CommandResult { exit_code: 1, stderr: "keeper: \"state\" is for the zone UTC\n" }
  })
}

test "mistakes on the command line" {
  with_machine(() => {
    expect run_command("{run_arguments} --lead 10s").exit_code == 2
    expect run_command("{run_arguments} --zone Mars").stderr.contains(`"Mars" isn't a time zone`)
    expect run_command("status --state state")
      == CommandResult { exit_code: 1, stderr: "keeper: no keeper has used state\n" }
  })
}
