// A quarter hour that has closed stays closed when the cutoff or the clock changes, unless a run is
// told to trust them.
import server/scenarios { Peers, move_clock, wait }
import ../samples { at }
import ./fake_operator { FakeOperator }
import ./stage {
  crash_while_sending, mismatch_at, operator_says, purchase, received, rejection_at, shown, skip_to,
  start_keeper, with_machine, write_trades,
}

with scenarios, Peers = FakeOperator {}

test "a restart with a shorter cutoff doesn't reopen a quarter hour" {
  with_machine(() => {
    first = start_keeper("--gather 0s --cutoff 25m")
    skip_to(at("09:06"))
    write_trades([purchase(1, "09:30", "10:30", 7)])
    wait(3s)
    too_late = "09:30 CET 09:45 CET 7 5 0 too late"
    expect shown().contains(too_late)
    first.signal(:kill)

    // The second restart no longer sees the longer cutoff.
    start_keeper("--gather 0s --cutoff 5m").signal(:kill)
    _ = start_keeper("--gather 0s --cutoff 5m")
    expect shown().contains(too_late) and received() == "1: [5, 5, 5, 5], 2: [5, 7, 7, 7]"

    // The next quarter hour was still open, so it gets the extra time.
    Peers.cutoff = 5m
    skip_to(at("09:22"))
    write_trades([purchase(1, "09:30", "10:30", 9)])
    wait(3s)
    expect received().ends_with("3: [5, 9, 9, 9]")
  })
}

test "a restart with a longer cutoff doesn't retry a version that's now too late" {
  with_machine(() => {
    crash_while_sending()
    Peers.cutoff = 25m
    _ = start_keeper("--gather 0s --cutoff 25m")
    wait(2m)
    expect received() == "1: [5, 5, 5, 5], 3: [5, 7, 7, 7]"
  })
}

test "setting the clock back doesn't reopen a quarter hour" {
  with_machine(() => {
    _ = start_keeper("--gather 0s")
    move_clock(20m)
    wait(2s)
    move_clock(-20m)
    write_trades([purchase(1, "09:30", "10:30", 7)])
    wait(5s)
    expect received() == "1: [5, 5, 5, 5], 2: [5, 7, 7, 7]"
    wait(5s)
    expect shown().starts_with("WARNING: keeping time: the machine's clock was set back")
  })
}

test "a restart after the clock was set back doesn't reopen a quarter hour" {
  with_machine(() => {
    first = start_keeper()
    skip_to(at("09:20"))
    wait(6s)
    first.signal(:kill)
    move_clock(-each(20m, 24h * 365))
    write_trades([purchase(1, "09:30", "10:30", 7)])
    _ = start_keeper("--gather 0s")
    expect received() == "1: [5, 5, 5, 5], 2: [5, 7, 7, 7]"
    expect shown().starts_with("WARNING: keeping time: the machine's clock was set back")
    expect shown().contains("09:30 CET 09:45 CET 7 5 0 too late")
  })
}

test "--trust-clock recovers for good from a clock that was ahead" {
  with_machine(() => {
    first = start_keeper()
    move_clock(24h * 365)
    wait(6s)
    first.signal(:kill)
    skip_to(at("09:01"))
    start_keeper("--trust-clock").signal(:kill)
    write_trades([purchase(1, "09:30", "10:30", 7)])
    _ = start_keeper("--gather 0s")
    expect received() == "1: [5, 5, 5, 5], 2: [7, 7, 7, 7]" and not shown().contains("WARNING")
  })
}

test "a partner is still chased after a clock that was ahead is corrected" {
  with_machine(() => {
    first = start_keeper()
    skip_to(at("09:58"))
    operator_says(1, mismatch_at(42))
    first.signal(:kill)
    skip_to(at("09:01"))
    _ = start_keeper("--trust-clock")
    skip_to(at("09:30"))
    wait(6s)
    expect Peers.reminders.size == 3
  })
}

test "--trust-cutoff recovers for good from a cutoff that was mistyped" {
  with_machine(() => {
    write_trades([purchase(1, "10:15", "13:00", 5)])
    skip_to(at("10:00"))
    start_keeper("--cutoff 15h").signal(:kill)
    skip_to(at("10:01"))
    start_keeper("--cutoff 15m").signal(:kill)
    expect shown().contains("0 to fix, 11 too late") and Peers.received.is_empty()

    skip_to(at("10:02"))
    start_keeper("--cutoff 15m --trust-cutoff").signal(:kill)
    expect Peers.received is [first]
      and first.series["ALPHA"][41..52] == [0.0] + List.filled(10, 5.0)
    expect shown().contains("10 pending, 0 to fix, 1 too late")
    expect shown().contains("10:15 CET 10:30 CET 5 0 0 too late: not sent")

    skip_to(at("10:03"))
    _ = start_keeper("--gather 0s")
    write_trades([purchase(1, "10:15", "13:00", 5), purchase(2, "12:00", "12:15", 1)])
    wait(3s)
    expect Peers.received is [_, second] and second.series["ALPHA"][48] == 6.0
  })
}

test "what --trust-cutoff reopens is offered again and chased" {
  with_machine(() => {
    first = start_keeper()
    operator_says(1, rejection_at(41))
    first.signal(:kill)
    mistaken = start_keeper("--cutoff 15h")
    operator_says(1, mismatch_at(42))
    mistaken.signal(:kill)
    expect shown().contains("0 to fix, 2 too late") and Peers.reminders.is_empty()

    skip_to(at("09:11"))
    _ = start_keeper("--trust-cutoff")
    expect received() == "1: [5, 5, 5, 5], 2: [5, 5, 5, 5]" and Peers.reminders.size == 1
    expect shown().contains("2 to fix, 0 too late")
  })
}

test "--trust-cutoff and --trust-clock each undo just their own mistake" {
  (flags, sent) = each(
    ("", "1: [5, 5, 5, 5]"),
    ("--trust-clock", "1: [5, 5, 5, 5]"),
    ("--trust-cutoff", "1: [5, 5, 5, 5], 2: [5, 7, 7, 7]"),
    ("--trust-cutoff --trust-clock", "1: [5, 5, 5, 5], 2: [7, 7, 7, 7]"),
  )

  with_machine(() => {
    start_keeper().signal(:kill)
    skip_to(at("09:20"))
    start_keeper("--cutoff 15h").signal(:kill)
    skip_to(at("09:01"))
    write_trades([purchase(1, "09:30", "10:30", 7)])
    _ = start_keeper("--gather 0s {flags}")
    expect received() == sent
  })
}

test "--trust-cutoff does nothing to a new state folder" {
  with_machine(() => {
    _ = start_keeper("--cutoff 40m --trust-cutoff")
    expect received() == "1: [0, 5, 5, 5]" and not shown().contains("WARNING")
  })
}
