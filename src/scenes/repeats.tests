// Versions that go unanswered, and are sent again under `--resend`.
import server/scenarios { HostProcess, Peers, becomes_true, main_host, move_clock, set_peer, wait }
import ../samples { at, today, tomorrow }
import ./fake_operator { FakeOperator }
import ./stage {
  acceptance, expect_arrivals, listed_fates, operator_says, purchase, raw_status, reach,
  run_arguments, shown, skip_to, start_at, start_keeper, wait_until, whole_rejection, with_machine,
  write_trades,
}

with scenarios, Peers = FakeOperator {}

const resending = "--resend 2m"

fn start_unanswered(clock: Str, options: Str = resending) -> HostProcess {
  start_at(clock, [purchase(1, "10:00", "10:15", 5)], options)
}

// Version 2 changes the amount, and version 3 repeats it.
fn repeat_a_change() {
  _ = start_unanswered("09:00", "{resending} --gather 0s")
  wait_until("09:01")
  write_trades([purchase(1, "10:00", "10:15", 7)])
  wait_until("09:03:05")
  expect_arrivals([("09:00", 5.0), ("09:01", 7.0), ("09:03", 7.0)])
}

// Two days go unanswered with `--resend 10s`, while things go wrong.
fn repeat_through(trouble: fn()) {
  with_machine(() => {
    write_trades(["1,ALPHA,buy,{at("23:45")},{at("23:45") + 30m},5"])
    main_host().start_service("{run_arguments} --resend 10s")
    wait(9s)
    trouble()
    wait(35s)  // By now no call is still on its way.
    move_clock(2m)
    wait(15s)

    for day in [today, tomorrow] {
      // None races a cutoff, so they expire as far apart as they were issued.
      arrived = Peers.received.filter(version => version.day == day)
      for index in 1..arrived.size {
        expect arrived[index].valid_until >= arrived[index - 1].valid_until + 10s
        expect arrived[index].series == arrived[0].series
      }

      newest = arrived.last() else panic("each day has a version")
      expect Clock.now() <= newest.at + 15s
      operator_says(newest.number, acceptance, day)
      status = raw_status("--day {day}")
      expect status.contains("1 agreed, 0 pending")
      expect arrived.all(version => listed_fates(status)[version.number - 1] == "accepted")
    }
  })
}

test "an unanswered version is repeated until one is accepted" {
  with_machine(() => {
    _ = start_unanswered("09:00")
    wait_until("09:05")
    expect shown().contains("versions: 1-3 unanswered")
    operator_says(3, acceptance)
    reach("09:10")
    expect shown().contains("versions: 1-3 accepted") and shown().ends_with("5 5 5 agreed")
    expect_arrivals([("09:00", 5.0), ("09:02", 5.0), ("09:04", 5.0)])
    expect Peers.received.all(version => version.series == Peers.received[0].series)
  })
}

test "without --resend no version is repeated, even if an earlier run had that option" {
  with_machine(() => {
    if each(false, true) { start_unanswered("09:00").signal(:kill) }
    _ = start_unanswered("09:00:03", "")
    reach("09:40")
    expect Peers.received.size == 1
  })
}

test "the repeats end at the cutoff" {
  with_machine(() => {
    _ = start_unanswered("09:41")
    wait_until("09:50")
    expect_arrivals([("09:41", 5.0), ("09:43", 5.0)])
    expect shown().ends_with("5 5 0 pending: no answer yet")
  })
}

test "the wait for a repeat carries on across a restart, and one makes up for an outage" {
  (restart, second, third) = each(("09:01:30", "09:02", "09:04"), ("09:09", "09:09", "09:11"))
  with_machine(() => {
    first = start_unanswered("09:00")
    wait_until("09:01")
    first.signal(:kill)
    wait_until(restart)
    _ = start_keeper(resending)
    wait_until("{third}:10")
    expect_arrivals([("09:00", 5.0), (second, 5.0), (third, 5.0)])
  })
}

test "an accepted repeat does for its original, and not for the version before that" {
  with_machine(() => {
    repeat_a_change()
    operator_says(3, acceptance)
    expect shown().contains("versions: 1 unanswered, 2-3 accepted")
  })
}

test "a late acceptance of the original ends the repeats, and marks none of them accepted" {
  with_machine(() => {
    repeat_a_change()
    operator_says(2, acceptance)
    reach("09:10")
    expect shown().contains("versions: 1 unanswered, 2 accepted, 3 unanswered partner")
    expect shown().ends_with("7 7 7 agreed")
  })
}

test "a rejected repeat is offered again by --chase, and its original stays unanswered" {
  with_machine(() => {
    repeat_a_change()
    operator_says(3, whole_rejection)
    expect shown().contains("versions: 1-2 unanswered, 3 rejected")
    wait_until("09:13:10")
    expect_arrivals([("09:00", 5.0), ("09:01", 7.0), ("09:03", 7.0), ("09:13", 7.0)])
  })
}

test "a repeat that's due ends the gathering of a change" {
  with_machine(() => {
    _ = start_unanswered("09:00")
    write_trades([purchase(1, "10:00", "10:15", 7)])
    wait_until("09:04:10")
    expect_arrivals([("09:00", 5.0), ("09:02", 7.0), ("09:04", 7.0)])
  })
}

test "a repeat is retried and expires, and one that never arrived isn't called accepted" {
  (back, last, listed_versions) =
    each(("09:03", 2, "1-2 accepted"), ("09:04:20", 3, "1 accepted, 2 never arrived, 3 accepted"))

  with_machine(() => {
    _ = start_unanswered("09:00")
    Peers.failing_puts = :before_work
    wait_until("09:02:10")
    expect shown().contains("versions: 1 unanswered, 2 being sent")
    wait_until(back)
    Peers.failing_puts = none
    wait(2s)
    operator_says(last, acceptance)
    expect shown().contains("versions: {listed_versions} partner")
  })
}

test "a clock that was ahead neither hurries a repeat nor holds it back" {
  (ahead, flag) = each(("09:30", "--trust-clock"), ("09:00:03", ""))
  with_machine(() => {
    // The version is issued between two heartbeats, so even the saved time is before it.
    first = start_at("09:00", [], resending)
    skip_to(at(ahead))
    write_trades([purchase(1, "10:00", "10:15", 5)])
    expect becomes_true(3s, () => Peers.received.size == 1)
    first.signal(:kill)

    skip_to(at("08:00"))
    _ = start_keeper("{resending} {flag}")
    wait_until("08:01:59")
    expect Peers.received.size == 1
    wait(6s)
    expect Peers.received.size == 2
    wait(2m)
    expect Peers.received.size == 3
  })
}

test "whatever fails, the repeats carry on and none is early" {
  set_time_limit(120s)
  repeat_through(() => simulate(except: [:clock_jump], () => wait(6s)))
}

test "with a flaky operator and power cuts, the repeats carry on and none is early" {
  repeat_through(() => {
    set_peer("operator", :flaky(50))
    for round in 1..=20 {
      wait(1s * round)
      main_host().power_loss()
      main_host().start()
    }

    set_peer("operator", :ok)
  })
}
