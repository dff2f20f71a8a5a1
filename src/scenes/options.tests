// The options that time a run. Each gets a value that no other has, so that two can't be swapped
// unnoticed.
import server/scenarios { Peers, wait }
import ../samples { at, today }
import ./fake_operator { FakeOperator }
import ./stage {
  count_around, listed, mismatch_at, operator_says, purchase, purchase_all_year, received, shown,
  skip_to, start_keeper, with_machine, write_trades,
}

with scenarios, Peers = FakeOperator {}

test "--zone decides when a day begins, and how its times are shown" {
  with_machine(() => {
    _ = start_keeper("--zone UTC")
    expect Peers.received is [first] and first.series["ALPHA"].find(5.0) == 34
    expect shown().contains("ALPHA 08:30 UTC 09:30 UTC 5 5 0 pending")
    skip_to(at("09:12"))
    wait(6s)
    expect listed().1.contains("at risk 08:15 UTC ALPHA {today} 08:30 UTC 08:45 UTC")
  })
}

test "--cutoff decides what's sent, what's too late and when a mismatch must be fixed by" {
  (cutoff, first, late_count, fix_by) = each(
    (0s, "1: [5, 5, 5, 5]", 0, "10:15"),
    (40m, "1: [0, 5, 5, 5]", 1, "09:35"),
    (1h, "1: [0, 0, 0, 5]", 3, "09:15"),
  )

  with_machine(() => {
    Peers.cutoff = cutoff
    _ = start_keeper("--cutoff {cutoff}")
    expect received() == first and shown().contains("0 to fix, {late_count} too late")
    operator_says(1, mismatch_at(42))
    expect Peers.reminders is [reminder] and reminder.contains("{at(fix_by)}")
  })
}

test "a change is sent until 30 s before --cutoff, and no later" {
  cutoff = each(0s, 7m, 25m)
  (time_left, second) = each((36s, "2: [7, 7, 7, 7]"), (30s, "2: [5, 7, 7, 7]"))
  with_machine(() => {
    Peers.cutoff = cutoff
    _ = start_keeper("--gather 0s --cutoff {cutoff}")
    skip_to(at("09:30") - cutoff - time_left)
    write_trades([purchase(1, "09:30", "10:30", 7)])
    wait(5s)
    expect received() == "1: [5, 5, 5, 5], {second}"
  })
}

test "a change waits for --gather, or until --lead before its cutoff" {
  (options, due) = each(
    ("", "09:15"),
    ("--gather 3m", "09:03"),
    ("--gather 2h", "09:55"),
    ("--gather 2h --lead 22m", "09:38"),
  )

  with_machine(() => {
    _ = start_keeper(options)
    write_trades([purchase(1, "09:30", "10:15", 5)])
    wait(3s)
    expect count_around(due, 25s, () => Peers.received.size) == (1, 2)
  })
}

test "--chase spaces the offers of a rejected amount" {
  (options, due) = each(("", "09:10"), ("--chase 4m", "09:04"))
  with_machine(() => {
    _ = start_keeper(options)
    operator_says(1, `"type":"rejected","reason":"busy"`)
    expect shown().contains("4 to fix, 0 too late versions: 1 rejected")
    expect count_around(due, 25s, () => Peers.received.size) == (1, 2)
  })
}

test "--chase spaces reminders, and --lead times the last call" {
  (options, due) = each(("", "09:10"), ("--chase 4m", "09:04"), ("--chase 2h --lead 22m", "09:38"))
  with_machine(() => {
    _ = start_keeper(options)
    operator_says(1, mismatch_at(42))
    expect count_around(due, 25s, () => Peers.reminders.size) == (1, 2)
  })
}

test "--days-ahead counts from the day whose quarter hours are closing" {
  (options, days) =
    each(("", "09 10"), ("--days-ahead 3", "09 10 11 12"), ("--cutoff 20h", "10 11"))

  with_machine(() => {
    write_trades([purchase_all_year])
    _ = start_keeper(options)
    expect Peers.received.map(version => version.day.last_bytes(2)).sorted().join(" ") == days
    expect shown().starts_with("{today} has 96")  // Today is shown even if it's all too late.
  })
}

test "a day that was sent still follows its trades after --days-ahead is lowered" {
  with_machine(() => {
    write_trades([purchase(1, "09:30", "10:30", 5, days_later: 3)])
    start_keeper("--days-ahead 3").signal(:kill)
    write_trades([])
    _ = start_keeper("--gather 0s")
    expect received() == "1: [5, 5, 5, 5], 2: [0, 0, 0, 0]"
  })
}
