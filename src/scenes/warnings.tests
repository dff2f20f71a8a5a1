// The status warns for as long as the keeper or one of its duties isn't working.
import server/scenarios {
  Peers, move_clock, read_file_bytes, remove_file, set_disk_fault, wait, write_file,
}
import ../samples { today, tomorrow }
import ./fake_operator { FakeOperator }
import ./stage {
  acceptance, all_clear, daily_purchases, expect_warning, heard, listed, operator_says, purchase,
  raw_status, report_from, shown, start_agreed, start_at, start_keeper, with_machine, with_receiver,
  write_trades,
}

with scenarios, Peers = FakeOperator {}

fn saved_overview() -> List<u8> {
  read_file_bytes("state/overview") else panic("a keeper has saved it")
}

test "the status warns while a full disk keeps it out of date" {
  with_machine(() => {
    _ = start_keeper()
    operator_says(1, acceptance)
    write_trades([purchase(1, "09:30", "10:30", 7)])
    set_disk_fault(:full)
    wait(35s)
    expect shown().starts_with("WARNING: the keeper has saved nothing since {today} 09:00 CET")
    set_disk_fault(:ok)
    wait(6s)
    expect shown().starts_with("{today} has 96 quarter hours: 0 agreed, 4 pending")
  })
}

test "whatever stops a change from being sent, the status warns within 35 s" {
  fault = each(scenarios.DiskFault.ok, :full, :error, :slow(5m))
  with_machine(() => {
    keeper = start_keeper("--gather 0s")
    write_trades([purchase(1, "09:30", "10:30", 7)])
    set_disk_fault(fault, optional: true)
    if each(false, true) { keeper.signal(:stop) }
    if each(false, true) { Peers.failing_puts = :before_work }
    wait(35s)
    expect shown().starts_with("WARNING") == (Peers.received.size == 1)
  })
}

test "a duty has one warning for all its failing days, which loses each as it ends" {
  with_receiver(() => {
    Peers.hung_calls = [("PUT", tomorrow), ("PUT", today)]
    first = start_at("09:00", daily_purchases([5, 5]))
    wait(15s)
    expect shown().count("WARNING") == 1 and heard() == ["1: sending versions"]
    expect shown().starts_with("WARNING: sending versions: {today}: ")
    expect shown().contains("; {tomorrow}: ")

    is_down_at_midnight = each(false, true)
    if is_down_at_midnight { first.signal(:kill) }
    move_clock(15h)
    if is_down_at_midnight { _ = start_keeper() }
    wait(15s)
    expect shown().starts_with("WARNING: sending versions: {tomorrow}: ")
  })
}

test "a start that can't ask for the newest versions warns of each day, even with no trades" {
  with_receiver(() => {
    Peers.are_schedules_down = true
    _ = start_at("09:00", [], "--gather 0s")
    wait(7s)
    expect raw_status().lines() is [warning, "nothing is scheduled from today on"]
      and warning.starts_with("WARNING: sending versions: {today}: ")
      and warning.contains("; {tomorrow}: ")
    expect listed().0 == 4

    Peers.are_schedules_down = false
    wait(10s)
    expect listed() == (0, all_clear) and Peers.received.is_empty()
    expect heard() == ["1: sending versions", "2: "]
  })
}

test "an overview that's put back neither ends a duty's warning, nor revives one that's over" {
  duty = each("reading trades", "sending versions", "reading messages", "chasing partners")
  with_receiver(() => {
    _ = start_agreed()
    while_working = saved_overview()
    match duty {
      "reading trades" => remove_file("trades.csv")
      "sending versions" => {
        Peers.failing_puts = :before_work
        write_trades([purchase(1, "10:00", "10:15", 7)])
      }
      "reading messages" => Peers.feed_delay = 25s
      else => report_from("UNKNOWN", `{"interval":90,"mw":1}`)
    }

    wait(20s)
    while_failing = saved_overview()
    write_file("state/overview", while_working)
    wait(1500ms)
    expect_warning("WARNING: {duty}", 15s)

    write_trades([purchase(1, "10:00", "10:15", 7)])
    Peers.failing_puts = none
    Peers.feed_delay = 0s
    report_from("UNKNOWN", "")
    wait(15s)
    write_file("state/overview", while_failing)
    wait(5s)
    expect listed() == (0, all_clear) and heard() == ["1: {duty}", "2: "]
  })
}
