// The alarms that the back office gets. The fake receiver checks each one that arrives.
import server/scenarios {
  CommandResult, Peers, main_host, move_clock, remove_file, run_command, set_disk_fault, set_peer,
  start_command, wait, write_file,
}
import ../samples { at, today, trade_file }
import ./fake_operator { FakeOperator, message_json }
import ./stage {
  acceptance, alarm_count, alarm_url, all_clear, count_around, day_file, heard, listed,
  operator_says, purchase, reach, received, rejection_at, run_arguments, shown, skip_to, start_at,
  start_keeper, with_machine, with_receiver, write_trades,
}

with scenarios, Peers = FakeOperator {}

fn last_item() -> (Text, F64, Text) {
  some([item]) = Peers.receiver.alarms.last()?.items else panic("the last alarm has one item")
  (item.level, item.mwh, item.status)
}

test "an alarm goes when only time has passed, with its own token or none" {
  has_token = each(true, false)
  with_machine(
    if has_token { [alarm_url(), "ALARM_TOKEN=alarm-key"] } else { [alarm_url()] },
    () => {
      if not has_token { Peers.receiver.token = none }
      _ = start_keeper()
      expect count_around("09:12", 10s, alarm_count) == (0, 1)
        and heard() == ["1: ALPHA 39 at risk"]
    },
  )
}

test "a rejection is announced as it comes to be at risk, is missed or is corrected" {
  with_receiver(() => {
    Peers.accepts_at_once = true
    Peers.most_mw = 500.0
    _ = start_at("08:00", [purchase(1, "10:00", "10:30", 900, "GAMMA")])
    reach("08:40")
    expect run_command("risks --state state") == CommandResult { stdout: "{all_clear}\n" }
    expect listed("--within 2h")
      == (
        3,
        "at risk: 2 (450 MWh); missed: 0 (0 MWh) level fix by partner day from to MWh status "
          + "at risk 09:45 CET GAMMA 2027-01-09 10:00 CET 10:30 CET 450 to fix: rejected (over 500 MW)",
      )

    expect count_around("08:45", 10s, alarm_count) == (0, 1)
    expect Peers.receiver.tries[0].1
      == `{"id":1,"failing":[],"items":[{"day":"2027-01-09","partner":"GAMMA","interval":41,`
        + `"level":"at risk","fix_by":"2027-01-09T08:45:00.000Z","mwh":225,`
        + `"status":"to fix: rejected (over 500 MW)"}]}`
    expect count_around("09:00", 10s, alarm_count) == (1, 2)
    expect count_around("09:44:30", 10s, alarm_count) == (2, 3)

    reach("09:50")
    stdout = """
      at risk: 1 (225 MWh); missed: 1 (225 MWh)
      level    fix by     partner  day         from       to         MWh  status
      at risk  10:00 CET  GAMMA    2027-01-09  10:15 CET  10:30 CET  225  to fix: rejected (over 500 MW)
      missed   09:45 CET  GAMMA    2027-01-09  10:00 CET  10:15 CET  225  too late: rejected (over 500 MW)

      """
    expect run_command("risks --state state") == CommandResult { exit_code: 3, stdout }

    reach("09:51")
    write_trades([purchase(1, "10:00", "10:30", 90, "GAMMA")])
    wait(15s)
    expect heard().size == 3
    reach("09:55")
    expect heard()
      == ["1: GAMMA 41 at risk", "2: GAMMA 42 at risk", "3: GAMMA 41 missed", "4: GAMMA 42 agreed"]
    expect listed() is (0, text) and text.starts_with("at risk: 0 (0 MWh); missed: 1 (22.5 MWh)")
  })
}

test "an unanswered version is at risk until it's accepted" {
  with_receiver(() => {
    _ = start_at("09:00", [purchase(1, "10:00", "10:15", 5)])
    expect count_around("09:42", 10s, alarm_count) == (0, 1)
    expect last_item() == ("at risk", 1.25, "pending: no answer yet")
    reach("09:50")
    expect heard().size == 1 and listed().0 == 3
    reach("09:52")
    operator_says(1, acceptance)
    expect heard().size == 2 and last_item() == ("agreed", 0.0, "agreed")
  })
}

test "alarms cover yesterday, and no earlier day" {
  (hours, later) = each((24, 1), (48, 0))
  with_receiver(() => {
    write_trades([purchase(1, "09:30", "09:45", 5)])
    _ = start_keeper()
    expect count_around("09:12", 10s, alarm_count) == (0, 1)
    move_clock(1h * hours)
    operator_says(1, acceptance)
    expect heard().size == 1 + later
  })
}

test "a later day is announced once it's near, and cleared though it's no longer near" {
  with_receiver(() => {
    write_trades([purchase(1, "09:00", "09:15", 5, days_later: 2)])
    start_keeper("--days-ahead 2 --warn-pending 48h").signal(:kill)
    _ = start_keeper()
    expect heard() == ["1: ALPHA 37 at risk"]
    operator_says(1, acceptance, "2027-01-11")
    expect heard()[1..] == ["2: ALPHA 37 agreed"]
  })
}

test "a clock that was ahead doesn't make the keeper forget what it announced" {
  with_receiver(() => {
    skip_to(at("09:12"))
    first = start_keeper()
    move_clock(24h * 365)
    wait(6s)
    skip_to(at("09:13"))
    wait(10s)
    first.signal(:kill)
    _ = start_keeper("--trust-clock")
    expect heard() == ["1: ALPHA 39 at risk", "2: keeping time", "3: "]
  })
}

test "more than 1,000 items go in several alarms at once" {
  with_receiver(() => {
    lines = List.filled_by(60, index => purchase(index, "00:00", "09:00", 1, "P{index}"))
    write_trades(lines)
    _ = start_keeper()
    expect Peers.receiver.alarms.map(alarm => alarm.items.size) == [1000, 1000, 160]
  })
}

test "only a 2xx ends an alarm's retries, which come every 5 seconds" {
  with_receiver(() => {
    Peers.receiver.status = each(303, 404, 409, 429, 500)
    _ = start_keeper()
    skip_to(at("09:12"))
    wait(20s)
    expect Peers.receiver.tries is [first, .., last]
      and Peers.receiver.tries.size == 4
      and 15s <= last.0 - first.0 < 16s
    expect shown().starts_with("WARNING: sending alarms: alarm 1 isn't confirmed")
    Peers.receiver.status = each(200, 299)
    wait(20s)
    expect Peers.receiver.tries.size == 5 and not shown().contains("WARNING")
  })
}

test "a slow or dead receiver holds up no other duty, and hears everything later" {
  trouble = each(scenarios.PeerResponse.stall, :down, :drop, :slow(20s))
  with_receiver(() => {
    set_peer("receiver", trouble)
    _ = start_keeper()
    skip_to(at("09:12"))
    wait(3s)
    write_trades([purchase(1, "09:30", "10:30", 7)])
    wait(3s)
    expect received() == "1: [5, 5, 5, 5], 2: [7, 7, 7, 7]"
    operator_says(2, acceptance)
    expect shown().starts_with("WARNING: sending alarms") and shown().contains("4 agreed")

    set_peer("receiver", :ok)
    wait(16s)
    expect heard() == ["1: ALPHA 39 at risk", "2: ALPHA 39 agreed"] and listed() == (0, all_clear)
  })
}

test "an alarm outlasts a failing receiver and a crash, and a failing duty is announced" {
  with_receiver(() => {
    first = start_at("09:00", [purchase(1, "10:00", "10:15", 5)])
    Peers.receiver.status = 500
    reach("09:42")
    reach("09:44")
    first.signal(:kill)
    _ = start_keeper()
    reach("09:50")
    expect listed() is (4, text) and text.starts_with("WARNING: sending alarms")
    reach("09:52")
    operator_says(1, acceptance)

    Peers.receiver.status = 200
    reach("09:55")
    expect heard() == ["1: ALPHA 41 at risk", "2: ALPHA 41 agreed"]

    remove_file("trades.csv")
    wait(10s)
    expect heard()[2..] == ["3: reading trades"] and listed().0 == 4
    write_trades([purchase(1, "10:00", "10:15", 5)])
    wait(10s)
    expect heard()[3..] == ["4: "] and listed() == (0, all_clear)
  })
}

test "a restart announces what changed while no alarms went, and nothing twice" {
  with_receiver(() => {
    skip_to(at("09:12"))
    for _ in 0..2 { start_keeper().signal(:kill) }
    expect Peers.receiver.tries.size == 1
    skip_to(at("09:27"))
    _ = start_keeper()
    expect heard() == ["1: ALPHA 39 at risk", "2: ALPHA 40 at risk"]
    expect Peers.receiver.tries.size == 2
  })
}

test "a run with no receiver stops warning of alarms, and the next with one carries on" {
  with_receiver(() => {
    Peers.receiver.status = 500
    skip_to(at("09:12"))
    start_keeper().signal(:kill)
    expect shown().contains("sending alarms")

    second = start_command("ALARM_URL= {run_arguments}")
    operator_says(1, acceptance)
    expect listed() == (0, all_clear)
    second.signal(:kill)

    Peers.receiver.status = 200
    _ = start_keeper()
    expect heard() == ["1: ALPHA 39 at risk", "2: ALPHA 39 agreed"]
  })
}

test "a day that can't be read isn't called agreed, and doesn't silence the others" {
  with_receiver(() => {
    write_trades([
      purchase(1, "09:30", "09:45", 5),
      purchase(2, "00:00", "00:15", 8, "BETA", days_later: 1),
    ])
    _ = start_keeper()
    expect count_around("09:12", 10s, alarm_count) == (0, 1)
    write_file(day_file, "nonsense")
    wait(10s)
    skip_to(at("23:42"))
    wait(10s)
    expect heard().last() is some(last)
      and last.ends_with("chasing partners, sending versions, BETA 1 at risk")
    expect Peers.receiver.levels[(today, "ALPHA", 39)] == "at risk"
    expect run_command("status --state state").stdout.contains("sending alarms: {today}")
  })
}

test "no alarm is sent that can't be saved" {
  with_receiver(() => {
    _ = start_keeper()
    set_disk_fault(:full)
    expect count_around("09:12", 10s, alarm_count) == (0, 0) and listed().0 == 4
    set_disk_fault(:ok)
    wait(10s)
    expect heard() == ["1: ALPHA 39 at risk"]
  })
}

test "a damaged outbox doesn't start the alarms' ids again" {
  with_receiver(() => {
    skip_to(at("09:12"))
    _ = start_keeper()
    write_file("state/alarms/outbox", "nonsense")
    expect count_around("09:27", 10s, alarm_count) == (1, 1) and listed().0 == 4
  })
}

test "alarms go though the trade file's share hangs from the start" {
  with_receiver(() => {
    start_keeper().signal(:kill)
    skip_to(at("09:12"))
    write_file("share/trades.csv", trade_file([]))
    set_disk_fault(:stalled("share"))
    _ = start_command("run --trades share/trades.csv --state state")
    wait(10s)
    expect heard() == ["1: ALPHA 39 at risk"]
  })
}

test "whatever fails, what stays at risk or missed is announced, and what's agreed is cleared" {
  with_receiver(() => {
    main_host().start_service(run_arguments)
    wait(3s)
    expect count_around("09:12", 10s, alarm_count) == (0, 1)
    Peers.messages.push(message_json(1, today, 1, rejection_at(40)))
    simulate(except: [:clock_jump], () => wait(8s))

    wait(1m)
    levels = [39, 40].map(interval => Peers.receiver.levels.get((today, "ALPHA", interval)))
    expect levels == [some("agreed"), some("at risk")] and listed().0 == 3
  })
}

test "a flaky receiver hears of every missed quarter hour, through power cuts" {
  with_receiver(() => {
    set_peer("receiver", :flaky(50))
    main_host().start_service(run_arguments)
    for round in 1..=20 {
      write_trades([
        purchase(1, "00:00", "{(round / 4).zero_pad(2)}:{(round % 4 * 15).zero_pad(2)}", 1),
      ])
      wait(1s * round)
      main_host().power_loss()
      main_host().start()
    }

    set_peer("receiver", :ok)
    wait(1m)
    expect Peers.receiver.levels.count((_, level) => level == "missed") == 20
  })
}
