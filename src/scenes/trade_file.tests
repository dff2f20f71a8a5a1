// How the keeper follows the trade file, and warns of one that it can't take.
import server/scenarios {
  Peers, move_clock, read_file_bytes, remove_file, set_disk_fault, start_command, wait, write_file,
}
import ../samples { at, day_of, today, tomorrow, trade_file }
import ./fake_operator { FakeOperator }
import ./stage {
  PauseMs, all_clear, expect_warning, heard, listed, purchase, raw_status, received, row_in,
  run_arguments, shown, skip_to, start_agreed, start_keeper, start_on_hung_share, with_machine,
  with_receiver, write_trades,
}

with scenarios, Peers = FakeOperator {}

// Has the file grow by a line of 1 MW after each pause, from `first` lines to `last`.
fn grow_trades(first: Int, last: Int, pause: PauseMs) {
  for count in first..=last {
    lines = List.filled_by(count, index => purchase(100 + index, "09:30", "10:30", 1))
    write_trades(lines)
    wait(1ms * pause)
  }
}

type Mishap = bad_line | unfinished | not_utf8 | missing | hung | restart

type Mishaps = List<(Mishap, PauseMs)> where it.size <= 8

// Leaves the share without a file that can be taken. Each `serial` gives other contents.
fn spoil_share(mishap: Mishap, serial: Int) {
  good =
    trade_file([purchase(1, "10:00", "10:15", 7), purchase(2, "10:00", "10:15", serial, "BETA")])
  set_disk_fault(:ok)
  match mishap {
    :bad_line | :restart => write_file("share/trades.csv", good + "nonsense\n")
    :unfinished => write_file("share/trades.csv", good.trim_end())
    :not_utf8 => write_file("share/trades.csv", concat([good, [u8(255)]]))
    :missing => if read_file_bytes("share/trades.csv") is not none {
      remove_file("share/trades.csv")
    }
    :hung => {
      write_file("share/trades.csv", good + "nonsense\n")
      set_disk_fault(:stalled("share"), optional: true)
    }
  }
}

test "the status follows the trade file" {
  with_machine(() => {
    _ = start_keeper()
    expect shown().contains("0 agreed, 4 pending, 0 to fix, 0 too late")
    write_trades([purchase(1, "09:00", "10:30", 5)])
    wait(3s)
    expect shown().contains("0 agreed, 4 pending, 0 to fix, 2 too late")
    expect shown("--day {tomorrow}") == "{tomorrow} has no schedule"
  })
}

test "a bad trade file is logged once and cancels nothing, even on a new day" {
  with_machine(() => {
    week = "1,ALPHA,buy,{day_of(tomorrow).start},{day_of("2027-01-16").end},5"
    write_trades([week])
    keeper = start_keeper()
    write_trades([week, week])
    wait(5s)
    expect shown().starts_with(`WARNING: reading trades: trade "1" is listed twice`)
    expect not shown().contains("2027-01-11")

    move_clock(24h)
    wait(3s)
    expect shown().count("96 pending") == 2 and shown().contains("2027-01-11")
    expect keeper.stderr().count("listed twice") == 1

    write_trades([week])
    wait(3s)
    expect not shown().contains("WARNING")
  })
}

test "a day follows the trade file until the market's midnight, and no longer" {
  (time_left, traded, is_today) = each((1m, 7, true), (0s, 5, false))
  with_machine(() => {
    _ = start_keeper()
    skip_to(day_of(today).end - time_left)
    write_trades([purchase(1, "09:30", "10:30", 7)])
    wait(6s)
    expect shown("--day {today}").contains("09:30 CET 10:30 CET {traded} 5 0")
    expect shown().contains(today) == is_today
  })
}

test "a restart reads the trades before it sends what it had gathered" {
  with_machine(() => {
    first = start_keeper()
    write_trades([purchase(1, "09:30", "10:30", 7)])
    wait(3s)
    first.signal(:kill)
    write_trades([purchase(1, "09:30", "10:30", 9)])
    skip_to(at("09:12"))
    _ = start_keeper()
    expect received() == "1: [5, 5, 5, 5], 2: [9, 9, 9, 9]"
  })
}

test "a restart on a bad trade file sends what it had gathered, and then the mended file" {
  with_machine(() => {
    first = start_agreed("--gather 2h")
    write_trades([purchase(1, "10:00", "10:15", 7)])
    wait(3s)
    expect row_in(raw_status(), "ALPHA") == "7 5 5 pending: not sent"
    first.signal(:kill)

    write_trades([purchase(1, "10:00", "10:15", 9), "nonsense"])
    _ = start_keeper("--gather 0s")
    wait(7s)
    expect received() == "1: [0, 0, 5, 0], 2: [0, 0, 7, 0]"
    expect shown().starts_with("WARNING: reading trades") and listed().0 == 4

    write_trades([purchase(1, "10:00", "10:15", 9)])
    wait(10s)
    expect received() == "1: [0, 0, 5, 0], 2: [0, 0, 7, 0], 3: [0, 0, 9, 0]"
    expect listed() == (0, all_clear)
  })
}

test "a restart in the middle of a rewrite cancels nothing" {
  with_machine(() => {
    grow_trades(12, 12, 300)
    start_keeper().signal(:kill)
    write_trades([])
    _ = start_command("{run_arguments} --gather 0s")
    grow_trades(1, 12, 300)
    wait(3s)
    expect received() == "1: [12, 12, 12, 12]"
  })
}

test "a cancellation counts though new trades keep coming" {
  with_machine(() => {
    _ = start_keeper("--gather 0s")
    var lines = List<Text>()
    for id in 2..32 {
      lines.push(purchase(id, "20:00", "21:00", 1))
      write_trades(lines)
      wait(500ms)
    }

    expect received().starts_with("1: [5, 5, 5, 5], 2: [0, 0, 0, 0]")
  })
}

test "a busy file is followed, and a half-written one isn't" (pause: PauseMs, is_starting: Bool) {
  arguments = "{run_arguments} --gather 0s"
  count = 14_000 / pause
  with_machine(() => {
    keeper = start_command(arguments)
    if not is_starting { wait(3s) }
    grow_trades(1, count, pause)
    expect Peers.received.last() is some(last) and last.series["ALPHA"][38] > F64(count / 2)
    wait(3s)
    before = received()
    expect before.ends_with("{count}]")

    // The same trades are now written again, just as slowly.
    grow_trades(0, count / 2, pause)
    if is_starting {
      keeper.signal(:kill)
      _ = start_command(arguments)
    }

    grow_trades(count / 2 + 1, count, pause)
    wait(3s)
    expect received() == before
  })
}

test "a refused trade file's warning outlasts appends and a restart" {
  pause = each(700ms, 3s)
  with_receiver(() => {
    first = start_agreed()
    bad = purchase(2, "10:00", "10:15", 1, "BAD") + ".2345"
    var lines: List<Text> = [purchase(1, "10:00", "10:15", 7), bad]
    write_trades(lines)
    wait(3s)

    count = 80s / pause
    for id in 0..count {
      if id == 60s / pause {
        first.signal(:kill)
        _ = start_command("{run_arguments} --gather 0s")
      }

      lines.push(purchase(100 + id, "10:00", "10:15", 1, "BETA"))
      write_trades(lines)
      expect_warning("WARNING: reading trades", pause)
    }

    expect heard() == ["1: reading trades"] and Peers.received.size == 1
    lines.retain(line => line != bad)
    write_trades(lines)
    wait(5s)
    expect listed() == (0, all_clear) and heard() == ["1: reading trades", "2: "]
    expect Peers.received is [_, second]
      and second.series["ALPHA"][40] == 7.0
      and second.series["BETA"][40] == F64(count)
  })
}

test "a share that hangs from the start is warned of from the first read that fails" {
  with_machine(() => {
    start_agreed().signal(:kill)
    start_on_hung_share()
    wait(26s)
    expect_warning("WARNING: reading trades: its disk doesn't answer", 1m)
    set_disk_fault(:ok)
    wait(3s)
    expect listed() == (0, all_clear)
  })
}

test "whatever follows a failure to read the trades, only a good file ends it" (
  first: Mishap,
  is_at_start: Bool,
  later: Mishaps,
) {
  arguments = "run --trades share/trades.csv --state state --gather 0s"
  with_receiver(() => {
    write_file("share/trades.csv", trade_file([purchase(1, "10:00", "10:15", 5)]))
    if is_at_start { spoil_share(first, 0) }
    var keeper = start_command(arguments)
    if not is_at_start {
      wait(3s)
      spoil_share(first, 0)
    }

    wait(if first is :hung { 27s } else { 3s })
    for index, (mishap, pause) in later {
      spoil_share(mishap, index + 1)
      if mishap is :restart {
        keeper.signal(:kill)
        keeper = start_command(arguments)
      }

      expect_warning("WARNING: reading trades", 3ms * pause)
    }

    expect_warning("WARNING: reading trades", 5s)
    set_disk_fault(:ok)
    write_file("share/trades.csv", trade_file([purchase(1, "10:00", "10:15", 9)]))
    wait(6s)
    expect row_in(raw_status(), "ALPHA").starts_with("9 9 ") and listed() == (0, all_clear)
    expect heard() == ["1: reading trades", "2: "]
  })
}
