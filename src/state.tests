import codec
import system { Disks, FakeDisk }
import tasks
import ./amounts { Mw }
import ./samples { day_of, report_of, schedule_with, slot_at, today, tomorrow }

with Fs, Disk, Disks, FileInfo, FileControl = FakeDisk.new(), Turns = semaphore.Semaphore.new(1)

test "a schedule reads back as it was saved" {
  folder = StateFolder { top: "state" }
  _lock = folder.occupy()
  var sample = schedule_with([("10:00", 5)])
  expect sample.record_verdict(1, :rejected("no"))
  expect sample.record_report("ALPHA", report_of(1, [("10:00", 4)]))

  _ = folder.change_schedule(sample.day, (edit schedule) => schedule = copy sample)
  expect folder.schedule(sample.day.date) == sample
  expect folder.dates_from(sample.day.date) == [sample.day.date]
  expect folder.dates_from(day_of(tomorrow).date).is_empty()
}

test "tasks that change a day at the same time lose nothing" {
  folder = StateFolder { top: "state" }
  _lock = folder.occupy()
  day = day_of(today)
  slots = [slot_at("10:00"), slot_at("10:15"), slot_at("10:30")]
  _ = simulate(
    only: [],
    () => tasks.map(
      slots,
      slot => folder.change_schedule(day, (edit schedule) => schedule.traded[slot] = 1),
    ),
  )
  expect folder.schedule(day.date)?.traded.size == 3
}

test "a damaged day is never taken for a new one" {
  folder = StateFolder { top: "state" }
  _lock = folder.occupy()
  io.save("state/days/2027-01-09", each("", "nonsense"))
  expect folder.change_schedule(day_of(today), (edit _) => {}) fails error.Error { .. }
}

test "a day that can't be read is never taken for a new one" {
  io.make_folders("state/days/2027-01-09")
  expect StateFolder { top: "state" }.schedule(day_of(today).date) fails io.Error { .. }
}

test "a day whose partner's amount is no longer JSON counts as damaged" {
  folder = StateFolder { top: "state" }
  _lock = folder.occupy()
  var sample = schedule_with([("10:00", 5)]), report = report_of(1, [])
  report.declared[slot_at("10:00").start] = :other("3.3333")
  expect sample.record_report("ALPHA", report)
  io.save("state/days/2027-01-09", bytes.encode(sample).replace("3.3333", "3.33x3"))
  expect folder.schedule(sample.day.date) fails error.Error { .. }
}

test "a folder has one keeper at a time" {
  folder = StateFolder { top: "state" }
  lock = folder.occupy()
  expect folder.is_occupied()
  expect folder.occupy() fails error.Error { .. }
  _ = take lock
  expect not folder.is_occupied()
}

// ## What earlier releases saved

// Puts a file in the state folder, from its bytes in hex.
fn folder_with(file: Path, hex: Str) -> StateFolder {
  io.make_folders("state/days")
  io.save(file, codec.from_hex(hex.replace("\n", "")) else panic("that's hex"))
  StateFolder { top: "state" }
}

fn read_overview(hex: Str) -> Overview { folder_with("state/overview", hex).existing_overview() }

fn read_day(hex: Str) -> Schedule {
  folder = folder_with("state/days/{today}", hex)
  folder.schedule(day_of(today).date) else panic("it was just saved")
}

// These were saved by the first release, with `--cutoff 25m`.
const first_overview = "85429a839cbab34fcbb5d61b002f68590260e04d4575726f70652f4265726c696e"
const first_day = """
  872b0a2551a89f41aeb2c5aecbfbd26201c192d36282f461686d1e0004bd00a664064547414d4d414b6f766572203530
  30204d57606a82f461686d1e00408c759e64064442455441390f2782f461686d1e002931ab9e64064442455441390f27
  82f461686d1e0012d6e09e64064442455441390f2782f461686d1e00fb7a169f64064442455441390f2782f461686d1e
  0004bd00a664064547414d4d411aa0bb0d1e5825c5af876406832b08241ff461195b511e00dc3208ab64061e007c5bea
  966406837f10e64d53e401e0a104766b278263ecbffa011e5544ecb68764066a82f461686d1e00408c759e6406444245
  5441390f2782f461686d1e002931ab9e64064442455441390f2782f461686d1e0012d6e09e64064442455441390f2782
  f461686d1e00fb7a169f64064442455441390f2782f461686d1e0004bd00a664064547414d4d411aa0bb0d1e5536c5af
  87640662444245544182bd32e6e8681e00408c759e6406001e002931ab9e6406001e0012d6e09e6406001e00fb7a169f
  64060001
  """

test "the first release's state folder can still be read" {
  overview = read_overview(first_overview)
  expect overview.cutoff() == Cutoff { notice: 25m }
  expect overview is Overview { warn: 1h, warn_pending: 3m, .. }
  declared = read_day(first_day).reports["BETA"].declared
  expect declared.size == 4 and declared.all((_, figure) => figure == :exact(0))
}

// An earlier release saved this. Version 1's rejection names ALPHA, and version 2's names alpha.
const day_with_unknown_partner = """
  872b0a2551a89f41aeb2c5aecbfbd26401c192d36282f461686d1e0088b322a0640645414c504841426e6f02c192d362
  82f461686d1e0088b322a0640645616c706861426e6f606282f461686d1e0088b322a0640645414c5048411a88bf0d1e
  51ddd22e896406832b08241ff461195b511e0080c6deab64061e0020efc0976406847f10e64d966153e402e0e0a20476
  6b278263ecbffa011ee792ad358964066282f461686d1e0088b322a0640645414c5048411aa0bb0d1ee784862e896406
  021e35fcf9358964066282f461686d1e0088b322a0640645414c5048411a88bf0d1e35eed22e89640660
  """

test "a saved rejection of an unknown partner is no verdict, and the rest of its day is kept" {
  schedule = read_day(day_with_unknown_partner)
  expect schedule.verdicts.keys() == [1]
  expect schedule.history.delivered.size == 2 and schedule.traded.values() == [Mw.units(901_000)]
}

// The last release without `--resend` saved this. Version 2 offers version 1's amounts again.
const day_with_offer = """
  8800002b0a2551a89f41aeb2c5aecbfbd2026201c192d36282f461686d1e0004bd00a664064547414d4d414b6f766572
  20353030204d57606282f461686d1e0004bd00a664064547414d4d411aa0bb0d1e223fc6bf8c6406832b08241ff46119
  5b511e00dc3208ab64061e007c5bea966406847f10e64d966153e402e0e0a206766b27820c830fb463ecbffa011e9666
  edc68c640660e06282f461686d1e0004bd00a664064547414d4d411aa0bb0d1e9658c6bf8c6406021e1fd639c78c6406
  601e0004bd00a66406601e1fc812c08c640660
  """

test "no version of an earlier release is a repeat, though it changed nothing" {
  schedule = read_day(day_with_offer)
  expect schedule.history.delivered is [first, offer]
    and offer.changes.is_empty()
    and not first.is_repeat
    and not offer.is_repeat
}

// The last release that had one failure for all of a duty's days saved this.
const overview_with_failures = """
  89057e429af69a839cbab34fcbb5d689e30bee1b00b108191b002f6859e000645072656164696e67206d657373616765
  7358416974207761736e27742073656e742c20626563617573652074686520636f6e6e656374696f6e206661696c6564
  3a20636f6e6e656374696f6e20726566757365644e72656164696e67207472616465735822226e6f6e652e637376223a
  206e6f20737563682066696c65206f7220666f6c646572e04d4575726f70652f4265726c696e1ea615ada79064061c00
  4827ad01
  """

test "an earlier release's overview keeps its failures and its options" {
  overview = read_overview(overview_with_failures)
  expect overview is Overview { notice: 25m, warn: 2h, warn_pending: 7m, heartbeat: some(_), .. }
  expect overview.failures.size == 2
  expect overview.failures[Job { duty: "reading trades" }] == `"none.csv": no such file or folder`
}
