// When versions go, and what becomes of one whose call fails. The fake operator checks each version
// that arrives.
import sim
import server/scenarios {
  Peers, becomes_true, main_host, move_clock, set_disk_fault, set_peer, start_command, wait,
}
import ../samples { at, day_of, today }
import ./fake_operator { FakeOperator }
import ./stage {
  acceptance, crash_while_sending, operator_says, purchase, purchase_all_year, received,
  run_arguments, shown, skip_to, start_keeper, with_machine, write_trades,
}

with scenarios, Peers = FakeOperator {}

type OutageHours = Int where 2 <= it <= 10_000

// A trade changes 40 s before its first cutoff and again just after that, while things go wrong.
fn race_a_cutoff(except: [sim.FaultKind]) {
  with_machine(() => {
    Peers.accepts_at_once = true
    main_host().start_service("{run_arguments} --gather 0s")
    wait(3s)
    move_clock(14m + 17s)
    write_trades([purchase(1, "09:30", "23:45", 7)])
    simulate(except: except, () => wait(6s))

    wait(40s)
    write_trades([purchase(1, "09:30", "23:45", 9)])
    expect becomes_true(
      5m,
      () => Peers.received.last() is some(last) and last.series["ALPHA"][94] == 9.0,
    )
    wait(20s)
    expect shown().ends_with("23:45 CET 9 9 9 agreed") and shown().contains(" 0 pending")
    clock_warnings = if except.has(:clock_jump) {
      0
    } else {
      shown().count("WARNING: keeping time")
    }

    expect shown().count("WARNING") == clock_warnings
  })
}

test "changes are gathered into one version, which goes before the cutoff" {
  with_machine(() => {
    _ = start_keeper()
    for mw in [6, 7] {
      write_trades([purchase(1, "09:30", "10:30", mw)])
      wait(4m)
    }

    expect received() == "1: [5, 5, 5, 5]"
    wait(2m)
    expect received() == "1: [5, 5, 5, 5], 2: [7, 7, 7, 7]"
  })
}

test "a day when the clocks change is sent with its own number of quarter hours" {
  (date, count) = each(("2027-03-28", 92), ("2027-10-31", 100))
  with_machine(() => {
    write_trades([purchase_all_year])
    skip_to(day_of(date).start + 10h)
    _ = start_keeper()
    by_day = Peers.received.sorted_by(version => version.day[..])
    expect by_day.map(version => version.series["ALPHA"].size) == [count, 96]
  })
}

test "when an outage spans a cutoff, the next version repeats what really arrived" {
  did_arrive = each(false, true)
  with_machine(() => {
    _ = start_keeper("--gather 0s")
    move_clock(14m)
    Peers.failing_puts = if did_arrive { :after_work } else { :before_work }
    write_trades([purchase(1, "09:30", "10:30", 7)])
    wait(10s)
    expect shown().contains("WARNING: sending versions") and shown().contains("2 being sent")

    write_trades([purchase(1, "09:30", "10:30", 9)])
    wait(30s)
    Peers.failing_puts = none
    wait(30s)
    expect received()
      == if did_arrive {
        "1: [5, 5, 5, 5], 2: [7, 7, 7, 7], 3: [7, 9, 9, 9]"
      } else {
        "1: [5, 5, 5, 5], 3: [5, 9, 9, 9]"
      }

    expect shown().contains("1 too late") and not shown().contains("WARNING")
  })
}

test "a version that turns up after it was given up is built on" {
  is_accepted = each(false, true)
  with_machine(() => {
    _ = start_keeper("--gather 0s")
    skip_to(at("09:14"))
    Peers.failing_puts = :after_work
    Peers.stale_newest = 1
    write_trades([purchase(1, "09:30", "10:30", 5), purchase(2, "09:30", "09:45", 2)])
    wait(65s)
    expect shown().contains("2 never arrived")

    Peers.failing_puts = none
    Peers.stale_newest = none
    if is_accepted {
      operator_says(2, acceptance)
      expect shown().contains("4 agreed") and shown().contains("2 accepted")
    }

    write_trades([purchase(1, "09:30", "10:30", 9)])
    wait(4s)
    expect received() == "1: [5, 5, 5, 5], 2: [7, 5, 5, 5], 3: [7, 9, 9, 9]"
  })
}

test "a start notices that a given-up version turned up, once the disk lets it save that" {
  with_machine(() => {
    first = start_keeper("--gather 0s")
    skip_to(at("09:14"))
    Peers.failing_puts = :after_work
    Peers.stale_newest = 1
    write_trades([purchase(1, "09:30", "10:30", 5), purchase(2, "09:30", "09:45", 2)])
    wait(65s)
    first.signal(:kill)
    expect shown().contains("2 never arrived")

    Peers.stale_newest = none
    set_peer("operator", :slow(2s))
    _ = start_command(run_arguments)
    wait(500ms)
    set_disk_fault(:full)
    wait(5s)
    set_disk_fault(:ok)
    wait(5s)
    expect shown().contains("versions: 1-2 unanswered")
  })
}

test "nothing is sent that can't be saved" {
  with_machine(() => {
    keeper = start_keeper()
    write_trades([purchase(1, "09:30", "10:30", 7)])
    wait(3s)
    set_disk_fault(:full)
    move_clock(10m)
    wait(5s)
    expect Peers.received.size == 1 and keeper.stderr().count("sending versions") == 1
    set_disk_fault(:ok)
    wait(2s)
    expect Peers.received.size == 2
  })
}

test "a version that was left in doubt is settled on the next day too" {
  with_machine(() => {
    crash_while_sending()
    move_clock(24h)
    _ = start_keeper()
    expect shown("--day {today}").contains("4 too late versions: 1 unanswered, 2 never arrived")
  })
}

test "a version that was left in doubt is settled after a long weekend" {
  with_machine(() => {
    crash_while_sending()
    move_clock(72h)
    _ = start_keeper()
    expect shown("--day {today}").contains("4 too late versions: 1 unanswered, 2 never arrived")
  })
}

test "no outage leaves a version in doubt" (keeper_down: OutageHours, operator_down: OutageHours) {
  with_machine(() => {
    crash_while_sending()
    move_clock(1h * keeper_down)
    set_peer("operator", :drop)
    _ = start_keeper()
    move_clock(1h * operator_down)
    wait(6s)
    set_peer("operator", :ok)
    wait(6s)
    status = shown("--day {today}")
    expect status.contains("2 never arrived") and not status.contains("WARNING")
  })
}

test "whatever fails, closed quarter hours stay as they were and open ones end up agreed" {
  // Only the operator can turn back a call that's on its way when the date jumps. See the next
  // test.
  race_a_cutoff([:clock_jump])
}

test "closed quarter hours outlast a jump of the date, if the operator checks valid_until" {
  Peers.checks_expiry = true
  race_a_cutoff([])
}

test "a busy half hour with a flaky operator and power cuts ends with the last trade agreed" {
  with_machine(() => {
    Peers.accepts_at_once = true
    set_peer("operator", :flaky(50))
    main_host().start_service("{run_arguments} --gather 0s")
    for mw in 1..=30 {
      write_trades([purchase(1, "09:30", "23:45", mw)])
      wait(62s)
      if mw % 7 == 0 {
        main_host().power_loss()
        main_host().start()
      }
    }

    set_peer("operator", :ok)
    wait(3m)
    expect shown().ends_with("23:45 CET 30 30 30 agreed") and shown().contains(" 0 pending")
  })
}
