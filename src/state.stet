// The state folder, which has a file for each day, one about the keeper itself, and the records of
// alarms. A restart carries on from just what's in it.
import bytes { Bytes }
import error
import io
import semaphore
import time
import ./alarms { Announced, Outbox }
import ./calendar { Day }
import ./cutoffs { Cutoff, Notice }
import ./failures { Job }
import ./levels { Outlook, Threshold, default_warn, default_warn_pending }
import ./old_formats { OverviewV1 }
import ./schedules { Schedule }

// Changes take turns, since other tasks run while one is being saved.
pub shared port Turns = semaphore.Semaphore

pub data Overview {
  zone_name: Text,
  notice: Duration,  // This and the next are the last run's Cutoff.
  closed_through: Moment? = none,
  heartbeat: Moment? = none,  // the keeper's time, which it saves every few seconds
  last_message: Int = 0,  // the id of the last of the operator's messages that was dealt with
  last_ignored: (Moment, Text)? = none,  // when a message was last unusable, and why
  failures: Map<Job, Text> = Map(),  // what's failing now, and why
  warn: Threshold = default_warn,  // This and the next are the last run's options.
  warn_pending: Threshold = default_warn_pending,
}

pub Overview is Bytes {
  is_saved = true
  notice as "cutoff"
  version = 2

  fn upgrade(take old: OverviewV1) -> Overview {
    var failures = Map<Job, Text>()
    for duty, reason in old.alerts { failures[Job { duty }] = reason }
    Overview {
      zone_name: old.zone_name,
      notice: old.notice,
      closed_through: old.closed_through,
      heartbeat: old.heartbeat,
      last_message: old.last_message,
      last_ignored: old.last_ignored,
      failures,
      warn: old.warn,
      warn_pending: old.warn_pending,
    }
  }

  failures as "alerts"
}

pub fn Overview.cutoff(self) -> Cutoff {
  notice = Notice.of(@notice) else fail error.other("the saved cutoff is damaged")
  Cutoff { notice, closed_through: @closed_through }
}

pub fn Overview.outlook(self, now: Moment) -> Outlook {
  Outlook { cutoff: @cutoff(), warn: @warn, warn_pending: @warn_pending, now }
}

// The machine's time, unless a keeper has already lived through that.
pub fn Overview.time_at(self, wall: Moment) -> Moment { max(wall, @heartbeat else wall) }

pub data StateFolder { top: Path }

// Creates the folder if it's new, and keeps other keepers out until the result is dropped.
pub fn StateFolder.occupy(self) -> io.Lock {
  io.make_folders(@days())
  io.make_folders(@alarms())

  // The wait outlasts the moment for which `is_occupied` holds the lock.
  io.lock("{@top}/", 2s) catch io.Error { reason: :busy, .. } {
    fail error.other("another keeper is using {@top.display()}")
  }
}

// Without an overview, the whole folder is gone, and a new one would be in the way of putting it
// back.
pub fn StateFolder.remake_days(self) {
  if io.exists(@overview_file()) { io.make_folders(@days()) }
}

pub fn StateFolder.is_occupied(self) -> Bool {
  _lock = io.lock("{@top}/", 0s, shared: true) catch io.Error { reason: :busy, .. } { return true }
  false
}

pub fn StateFolder.overview(self) -> Overview? { load<Overview>(@overview_file()) }

pub fn StateFolder.existing_overview(self) -> Overview {
  @overview() else fail error.other("no keeper has used {@top.display()}")
}

pub fn StateFolder.save_overview(self, overview: Overview) {
  io.save(@overview_file(), bytes.encode(overview))
}

pub fn StateFolder.change_overview(self, change: fn(edit Overview)) {
  semaphore.with_permit(Turns, () => {
    var overview = @existing_overview()
    change(edit overview)
    @save_overview(overview)
  })
}

// Lists the dates that have a schedule, in order.
pub fn StateFolder.dates(self) -> List<time.Date> {
  io.list_names(@days()).filter_map(name => time.Date.parse(name))
}

pub fn StateFolder.dates_from(self, first: time.Date) -> List<time.Date> {
  @dates().filter(date => date >= first)
}

pub fn StateFolder.schedule(self, date: time.Date) -> Schedule? {
  file = @day_file(date)
  schedule = try load<Schedule>(file)
  if schedule.reports.any((_, report) => report.is_damaged()) { fail damaged(file) }
  schedule
}

// Returns the changed schedule, once it's safely on disk.
pub fn StateFolder.change_schedule<E>(
  self,
  day: Day,
  change: fn(edit Schedule) fails E,
) -> Schedule {
  semaphore.with_permit(Turns, () => {
    var schedule = @schedule(day.date) else Schedule { day }
    change(edit schedule)

    // This saves even if nothing changed. What was read may come from a save that never synced.
    io.save(@day_file(day.date), bytes.encode(schedule))
    schedule
  })
}

// Only one task uses the records of alarms, so it needn't take turns.
pub fn StateFolder.outbox(self) -> Outbox { load<Outbox>(@outbox_file()) else Outbox() }

pub fn StateFolder.save_outbox(self, outbox: Outbox) {
  io.save(@outbox_file(), bytes.encode(outbox))
}

pub fn StateFolder.announced(self, date: time.Date) -> Announced {
  load<Announced>(@announced_file(date)) else Announced {}
}

pub fn StateFolder.save_announced(self, date: time.Date, announced: Announced) {
  io.save(@announced_file(date), bytes.encode(announced))
}

fn StateFolder.overview_file(self) -> Path { "{@top}/overview" }
fn StateFolder.days(self) -> Path { "{@top}/days" }
fn StateFolder.day_file(self, date: time.Date) -> Path { "{@days()}/{date.text()}" }
fn StateFolder.alarms(self) -> Path { "{@top}/alarms" }
fn StateFolder.outbox_file(self) -> Path { "{@alarms()}/outbox" }
fn StateFolder.announced_file(self, date: time.Date) -> Path { "{@alarms()}/{date.text()}" }

fn load<T: Bytes<bytes.Anywhere> + Owned>(file: Path) -> T? {
  saved = io.read(file) catch io.Error { reason: :missing, .. } { return none }
  some(bytes.try_decode<T>(saved) else fail damaged(file))
}

fn damaged(file: Path) -> error.Error { error.other("{file.display()} is damaged") }
