// A call or a read that hangs holds up no other duty and no other day.
import server/scenarios { Peers, move_clock, set_disk_fault, start_command, wait, write_file }
import ../samples { at, tomorrow, trade_file }
import ./fake_operator { FakeOperator, message_json }
import ./stage {
  PauseMs, Small, all_clear, daily_purchases, date_after, expect_arrivals, expect_warning, listed,
  mismatch_at, operator_says, purchase, received, run_arguments, shown, skip_to, start_at,
  start_keeper, wait_until, with_machine, write_trades,
}

with scenarios, Peers = FakeOperator {}

type Method = get | put | post

type Hangs = List<(Method, Small)> where it.size <= 3

type Changes = List<(Small, PauseMs)> where it.size <= 5

test "a hanging message feed doesn't make a change miss its cutoff" {
  with_machine(() => {
    Peers.feed_delay = 25s
    _ = start_keeper()
    move_clock(14m + 22s)
    write_trades([purchase(1, "09:30", "10:30", 7)])
    wait(4s)
    expect received() == "1: [5, 5, 5, 5], 2: [7, 7, 7, 7]"
  })
}

test "a trade file on a share that hangs doesn't make a change miss its cutoff" {
  with_machine(() => {
    write_file("share/trades.csv", trade_file([purchase(1, "09:30", "10:30", 5)]))
    _ = start_command("run --trades share/trades.csv --state state")
    wait(3s)
    write_file("share/trades.csv", trade_file([purchase(1, "09:30", "10:30", 7)]))
    wait(3s)

    // The fake mount stalls only a read, so the file has to change.
    write_file("share/trades.csv", trade_file([purchase(1, "09:30", "10:30", 9)]))
    set_disk_fault(:stalled("share"))
    wait(3s)
    skip_to(at("09:10"))
    wait(3s)
    expect received() == "1: [5, 5, 5, 5], 2: [7, 7, 7, 7]"
    wait(22s)
    expect shown().starts_with("WARNING: reading trades: its disk doesn't answer")
    set_disk_fault(:ok)
    wait(3s)
    expect not shown().contains("WARNING")
  })
}

test "a PUT that hangs for the next day doesn't make a change miss its cutoff" {
  with_machine(() => {
    Peers.hung_calls = [("PUT", tomorrow)]
    _ = start_at("09:44:08", daily_purchases([5, 5]), "--gather 0s")
    wait_until("09:44:21")
    write_trades(daily_purchases([7, 5]))
    wait(20s)
    expect_arrivals([("09:44:08", 5.0), ("09:44:21", 7.0)])
  })
}

test "a PUT that hangs for the next day delays no repeat, and is warned of until it's answered" {
  options = "--gather 0s --resend 12s"
  warning = "WARNING: sending versions: {tomorrow}: "
  with_machine(() => {
    Peers.hung_calls = [("PUT", tomorrow)]
    first = start_at("09:00", daily_purchases([5, 5]), options)
    wait(8500ms)
    expect_warning(warning, 150s)  // That's long enough for a version to expire and be replaced.
    expect Peers.received.size >= 10
    for index in 1..Peers.received.size {
      // Each expires two minutes after it was issued.
      expect Peers.received[index].valid_until >= Peers.received[index - 1].valid_until + 12s
      expect Peers.received[index].at <= Peers.received[index - 1].at + 17s
    }

    first.signal(:kill)
    _ = start_command("{run_arguments} {options}")
    expect_warning(warning, 15s)
    Peers.hung_calls = []
    wait(12s)
    expect listed() == (0, all_clear) and Peers.received.any(version => version.day == tomorrow)
  })
}

test "whichever calls hang for other days, a day's versions and reminders go at once" (
  hangs: Hangs,
  changes: Changes,
) {
  with_machine(() => {
    var traded = [1; 3]
    _ = start_at("09:00", daily_purchases(traded), "--gather 0s --days-ahead 2")
    for (method, days) in hangs {
      Peers.hung_calls.push((method.name.upper_ascii(), date_after(days)))
      Peers.messages.push(
        message_json(Peers.messages.size + 1, date_after(days), 1, mismatch_at(42, 1))
      )
      traded[days] += 1
    }

    for index, (days, pause) in changes {
      wait(10ms * pause)
      traded[days] += 1
      write_trades(daily_purchases(traded))
      day = date_after(days)
      if Peers.hung_calls.any(((_, hung)) => hung == day) { continue }

      wait(3500ms)
      newest = Peers.received.last_where(version => version.day == day)
      expect newest?.series["ALPHA"][40] == F64(traded[days])
      operator_says(1, mismatch_at(42, 100 + index), day)
      expect Peers.reminders.any(reminder => reminder.contains("\"theirs\":{100 + index}."))
    }
  })
}
