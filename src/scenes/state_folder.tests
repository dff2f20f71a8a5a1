// State folders that are lost, restored from a backup or swapped under a running keeper.
import server/scenarios {
  Peers, main_host, move_clock, remove_file, run_command, set_disk_fault, set_peer, start_command,
  wait, write_file,
}
import ../samples { at, today, tomorrow, trade_file }
import ./fake_operator { FakeOperator }
import ./stage {
  PauseMs, Small, all_clear, crash_while_sending, daily_purchases, date_after, day_file,
  expect_warning, heard, listed, mismatch_at, operator_says, purchase, raw_status, received, row_in,
  run_arguments, saved_day, shown, skip_to, start_agreed, start_at, start_keeper,
  start_on_hung_share, with_machine, with_receiver, write_trades,
}

with scenarios, Peers = FakeOperator {}

type Backup = Map<Text, List<u8>>

// Returns the files of the state folder.
fn back_up() -> Backup {
  var files = main_host().edit_disk(disk => copy disk.files)
  files.retain((path, _) => path.starts_with("state/"))
  files
}

fn copy_back(backup: Backup) {
  for path, contents in backup { write_file(path, contents) }
}

// Leaves just the backup's files in the state folder.
fn restore(backup: Backup) {
  for path, _ in back_up() { remove_file(path) }
  copy_back(backup)
}

fn lacks_version(number: Int, day: Str = today) -> Text {
  "{day}: the operator has a version {number}, which isn't in this state folder"
}

// What the right folder has to do next, by the trades that it knows of.
type Leftover = nothing | repeat | change

type Hindrance = unhindered | hung_operator | hung_share

// Leaves a backup with ALPHA at 5 in place, and a trade of 5, though the operator has accepted 7.
// Returns the right folder.
fn restore_old_backup() -> Backup {
  keeper = start_agreed()
  backup = back_up()
  write_trades([purchase(1, "10:00", "10:15", 7)])
  wait(10s)
  keeper.signal(:kill)
  right = back_up()
  restore(backup)
  write_trades([purchase(1, "10:00", "10:15", 5)])
  right
}

type Edits = List<(Small, Small)> where it.size <= 4

// Gives one day after another a new amount, and waits for that to be sent.
fn change_amounts(edit traded: [Int; 3], edits: Edits) {
  for (days, mw) in edits {
    traded[days] = mw
    write_trades(daily_purchases(traded))
    wait(4s)
  }
}

test "a keeper that has lost its records doesn't start a day's numbers again" {
  with_machine(() => {
    start_keeper().signal(:kill)
    keeper = start_command("run --trades trades.csv --state other")
    wait(5s)
    expect Peers.received.size == 1 and keeper.stderr().contains("the operator has a version 1")
  })
}

test "a day that's restored from an old backup isn't sent" {
  with_machine(() => {
    crash_while_sending()
    backup = saved_day()
    skip_to(at("09:20"))
    start_keeper().signal(:kill)
    write_file(day_file, backup)
    _ = start_keeper()
    expect received() == "1: [5, 5, 5, 5], 3: [5, 7, 7, 7]"
    expect shown().contains("the operator has a version 3") and shown().contains("2 never arrived")
  })
}

test "a backup is warned of until the right folder is back, or the day has ended" {
  with_machine(() => {
    right = restore_old_backup()
    _ = start_keeper("--gather 0s")
    wait(6s)
    expect_warning(lacks_version(2), 1m)
    set_peer("operator", :down)
    expect_warning(lacks_version(2), 10s)
    set_peer("operator", :ok)
    expect Peers.received.size == 2

    is_put_back = each(true, false)
    if is_put_back { copy_back(right) } else { move_clock(15h) }
    wait(10s)
    expect listed().0 == 0 and not shown().contains("isn't in this state folder")
    expect Peers.received[2..].map(version => version.series["ALPHA"][40])
      == if is_put_back { [5.0] } else { List<F64>() }
  })
}

test "a backup is warned of even while the trade file's share hangs" {
  with_machine(() => {
    _ = restore_old_backup()
    start_on_hung_share()
    wait(9s)
    expect_warning(lacks_version(2), 1m)
  })
}

test "a backup from before a day had any trade is warned of, and the other days are still sent" {
  with_machine(() => {
    first = start_agreed()
    backup = back_up()
    write_trades(daily_purchases([5, 5]))
    wait(10s)
    first.signal(:kill)
    restore(backup)
    write_trades([purchase(1, "10:00", "10:15", 5)])

    _ = start_keeper("--gather 0s")
    wait(6s)
    expect_warning(lacks_version(1, tomorrow), 5s)
    write_trades([purchase(1, "10:00", "10:15", 7)])
    expect_warning(lacks_version(1, tomorrow), 3s)
    expect Peers.received is [_, _, third]
      and third.day == today
      and third.series["ALPHA"][40] == 7.0
  })
}

test "whichever backup is restored, just the days that the operator is ahead on are warned of" (
  before: Edits,
  after: Edits,
  is_running: Bool,
) {
  options = "--gather 0s --days-ahead 2"
  with_machine(() => {
    Peers.accepts_at_once = true
    var traded = [0; 3]
    keeper = start_at("09:00", [], options)
    change_amounts(edit traded, before)
    backup = back_up()
    known = Peers.received.size
    change_amounts(edit traded, after)
    sent = Peers.received.size

    if is_running {
      restore(backup)
    } else {
      keeper.signal(:kill)
      restore(backup)
      _ = start_command("{run_arguments} {options}")
    }

    wait(9s)
    (code, text) = listed()
    expect code == (if sent > known { 4 } else { 0 }) and Peers.received.size == sent
    for days in 0..3 {
      day = date_after(days)
      if Peers.received[known..].last_where(version => version.day == day) is some(newest) {
        expect text.contains(lacks_version(newest.number, day))
      } else {
        expect not text.contains("{day}: the operator has")
      }
    }
  })
}

test "a state folder that's half copied gives no all-clear" {
  (file, arguments, complaint) = each(
    (day_file, "risks --state state", "used"),
    (day_file, "status --state state --day {today}", "used"),
    ("state/overview", "risks --state state --json", "damaged"),
    ("state/overview", "status --state state", "damaged"),
  )

  with_machine(() => {
    write_file(file, "half copied")
    refused = run_command(arguments)
    expect refused.exit_code == 1 and refused.stdout == "" and refused.stderr.contains(complaint)
  })
}

test "a change goes once the right state folder is put back" {
  with_machine(() => {
    start_agreed().signal(:kill)
    right = back_up()
    restore(Map())
    write_trades([purchase(1, "10:00", "10:15", 7)])
    _ = start_keeper("--gather 0s")
    expect_warning(lacks_version(1), 10s)

    copy_back(right)
    wait(10s)
    expect Peers.received is [_, second] and second.series["ALPHA"][40] == 7.0
    expect row_in(raw_status(), "ALPHA") == "7 7 7 agreed" and listed() == (0, all_clear)
  })
}

test "a day whose file is removed gets its trades again, and isn't sent" {
  with_machine(() => {
    _ = start_agreed()
    remove_file(day_file)
    if each(false, true) { remove_file("state/days") }
    wait(10s)
    expect row_in(raw_status(), "ALPHA") == "5 0 0 pending: not sent" and Peers.received.size == 1
    expect_warning(lacks_version(1), 5s)
  })
}

test "a day that's removed while the operator is being asked about it isn't numbered again" {
  with_machine(() => {
    _ = start_agreed()
    set_peer("operator", :slow(4s))
    write_trades([purchase(1, "10:00", "10:15", 7)])
    wait(4s)
    remove_file(day_file)
    wait(15s)
    expect Peers.received.size == 1 and listed().1.contains(lacks_version(1))
  })
}

test "a replaced day gets its trades again while both its version and its reminder hang" {
  pause = each(0..12)
  with_machine(() => {
    _ = start_agreed()
    before = saved_day()
    Peers.hung_calls = [("GET", today), ("POST", today)]
    write_trades([purchase(1, "10:00", "10:15", 7)])
    operator_says(1, mismatch_at(41))
    wait(1s * pause)
    write_file(day_file, before)
    wait(5500ms)
    expect row_in(raw_status(), "ALPHA") == "7 5 5 pending: not sent"
  })
}

test "however and whenever a day's state is swapped, only the trade file's amounts count" (
  days: Small,
  leftover: Leftover,
  hindrance: Hindrance,
  is_removed: Bool,
  pause: PauseMs,
) {
  day = date_after(days)
  arguments = "run --trades share/trades.csv --state state --resend 10s --warn-pending 48h"
  with_receiver(() => {
    Peers.accepts_at_once = leftover is not :repeat
    write_file("share/trades.csv", trade_file([purchase(1, "10:00", "10:15", 5, days_later: days)]))
    first = start_command("ALARM_URL= {arguments} --days-ahead 2")
    wait(7s)
    if leftover is :change {
      write_file("share/trades.csv", trade_file([
        purchase(1, "10:00", "10:15", 6, days_later: days),
      ]))
    }

    wait(2500ms)
    first.signal(:kill)
    right = back_up()

    // The last of the days is scheduled only because the run before this one looked further ahead.
    restore(Map())
    Peers.accepts_at_once = false
    write_file("share/trades.csv", trade_file([purchase(1, "10:00", "10:15", 7, days_later: days)]))
    second = start_command("{arguments} --days-ahead 2")
    wait(3s)
    second.signal(:kill)
    if hindrance is :hung_operator { Peers.hung_calls = [("GET", day), ("PUT", day)] }
    _ = start_command("{arguments} --gather 0s")
    wait(2s)
    if hindrance is :hung_share { set_disk_fault(:stalled("share"), optional: true) }
    wait(13ms * pause)

    file = "state/days/{day}"
    if is_removed { remove_file(file) } else { write_file(file, right[file]) }
    wait(9s)
    expect shown("--day {day}").contains("10:00 CET 10:15 CET 7 ")
    expect Peers.received[1..].all(version => version.series["ALPHA"][40] == 7.0)
    expect (Peers.received.size > 1) == (not is_removed and hindrance is not :hung_operator)
    expect not heard().any(alarm => alarm.contains("agreed"))
  })
}
