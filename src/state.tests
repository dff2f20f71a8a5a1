import system { Disks, FakeDisk }
import tasks
import ./samples { day_of, report_of, schedule_with, slot_at }

with Fs, Disk, Disks, FileInfo, FileControl = FakeDisk.new(), Turns = semaphore.Semaphore.new(1)

test "a schedule reads back as it was saved" {
  folder = StateFolder { top: "state" }
  _lock = folder.occupy()
  var sample = schedule_with([("10:00", 5)])
  expect sample.record_verdict(1, :rejected("no"))
  expect sample.record_report("ALPHA", report_of(1, [("10:00", 4)]))

  _ = folder.change_schedule(sample.day, (edit schedule) => schedule = copy sample)
  expect folder.schedule(sample.day.date) == sample
  expect folder.dates_from(sample.day.date) == [sample.day.date]
  expect folder.dates_from(day_of("2027-03-02").date).is_empty()
}

test "tasks that change a day at the same time lose nothing" {
  folder = StateFolder { top: "state" }
  _lock = folder.occupy()
  day = day_of("2027-03-01")
  slots = [slot_at("10:00"), slot_at("10:15"), slot_at("10:30")]
  _ = simulate(
    only: [],
    () => tasks.map(
      slots,
      slot => folder.change_schedule(day, (edit schedule) => schedule.traded[slot] = 1),
    ),
  )
  expect folder.schedule(day.date)?.traded.size == 3
}

test "a damaged day is never taken for a new one" {
  folder = StateFolder { top: "state" }
  _lock = folder.occupy()
  io.save("state/days/2027-03-01", each("", "nonsense"))
  expect folder.change_schedule(day_of("2027-03-01"), (edit _) => {}) fails error.Error { .. }
}

test "a folder has one keeper at a time" {
  folder = StateFolder { top: "state" }
  lock = folder.occupy()
  expect folder.is_occupied()
  expect folder.occupy() fails error.Error { .. }
  _ = take lock
  expect not folder.is_occupied()
}
