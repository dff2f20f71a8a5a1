// keeper run --trades FILE --state FOLDER [OPTIONS]
// keeper status --state FOLDER [--day DATE]
// keeper risks --state FOLDER [--day DATE] [--partner CODE] [--within SPAN] [--json]
//
// OPERATOR_URL says where the grid operator is, and OPERATOR_TOKEN is its token, if it needs one.
// ALARM_URL and ALARM_TOKEN say the same of a receiver of alarms, if there is one.
import cli
import client
import error
import io
import semaphore
import sockets
import time
import tzdata
import zone
import ./amounts { Partner, Slot }
import ./announcer { Announcer }
import ./book { Book, Netted, NettedDays }
import ./cutoffs { Cutoff, Notice }
import ./failures { FailureBoard, Failures }
import ./health { Health, health_of }
import ./keeper { Keeper }
import ./levels { Finding, Outlook, Threshold, default_warn, default_warn_pending }
import ./operator { Operator }
import ./receipts { ReceiptLog, Receipts }
import ./receiver { Receiver }
import ./risks { describe_risks, risks_as_json }
import ./schedules { Schedule }
import ./sender { Sender }
import ./state { Overview, StateFolder, Turns }
import ./status { describe_day }
import ./steady_clock { SteadyClock, Time }
import ./timing { Patience, Resend, Timing }
import ./versions { History }

// Keeps a grid operator's copy of a power schedule current as trades change.
type Command =
  | run(RunOptions)        // watch the trades and submit schedules, until stopped
  | status(StatusOptions)  // show what's agreed, pending, to fix or too late
  | risks(RisksOptions)    // list what's at risk or missed

data RunOptions {
  trades: cli.File,  // the CSV file of all current trades
  state: cli.File,  // the folder for the keeper's records
  zone: Text = "Europe/Berlin",  // the market's time zone
  cutoff: Notice = 15m,  // how long before its start a quarter hour closes
  lead: Lead = 5m,  // how long before a cutoff to stop gathering changes
  gather: Span = 15m,  // the longest that a change waits for others
  chase: Pause = 10m,  // how often to follow up a mismatch or a rejection
  resend: Patience?,  // how long a version may go unanswered before it's sent again
  warn: Threshold = default_warn,  // how long before its cutoff what's to fix is at risk
  warn_pending: Threshold = default_warn_pending,  // the same for what's pending
  days_ahead: DaysAhead = 1,  // how many days to schedule after the current one
  trust_clock: Bool,  // go by the machine's clock, even if the last run's was ahead
  trust_cutoff: Bool,  // go by this --cutoff alone, and reopen what longer ones closed
}

data StatusOptions {
  state: cli.File,  // the folder that the keeper was given
  day: time.Date?,  // the day to show, in place of today and those after it
}

data RisksOptions {
  state: cli.File,     // the folder that the keeper was given
  day: time.Date?,     // the day to cover, in place of today and those after it
  partner: Partner?,   // the only partner to list
  within: Threshold?,  // replaces the last run's --warn, for this look
  json: Bool,          // print JSON, with an item for each quarter hour
}

type Span = Duration where 0s <= it <= 24h
type Pause = Duration where 1s <= it <= 24h
type Lead = Duration where 1m <= it <= 24h  // Nothing is sent in the last 30 s before a cutoff.
type DaysAhead = Int where 1 <= it <= 31

Command is cli.Cli

RunOptions is cli.Cli {
  trades as "--trades FILE",
  state as "--state FOLDER",
  zone as "--zone NAME",
  resend as "--resend SPAN"
}

StatusOptions is cli.Cli { state as "--state FOLDER", day as "--day DATE" }

RisksOptions is cli.Cli {
  state as "--state FOLDER",
  day as "--day DATE",
  partner as "--partner CODE",
  within as "--within SPAN"
}

// A running keeper gets at its days only through the book, so it never goes by a stale copy of the
// trades.
claim never uses StateFolder.schedule except [
  Book.read,
  Book.save_trades,
  Book.change,
  Book.record,
  Book.saved_day,
  show_status,
  risks_on,
]

claim never uses StateFolder.change_schedule except [Book.change, Book.record]

// Every version leaves through the one function that has the claims about sending.
claim never uses Operator.submit except [Sender.send_version]

// And it's made by the one that has the claims about closed quarter hours.
claim never uses History.issue except [Schedule.issue_if_due]

// A version is given up only where it's proved to have expired.
claim never uses History.withdraw except [Sender.settle_expired]
claim never uses Sender.settle_expired except [Sender.tend_day]

// Every alarm is saved, sent and recorded by the one function that has the claims about that.
claim never uses Receiver.post except [Announcer.deliver]
claim never uses StateFolder.save_outbox except [Announcer.deliver]
claim never uses StateFolder.save_announced except [Announcer.deliver]

fn zone_named(name: Str) -> zone.Zone {
  tzdata.load(name) else fail error.other("{name} isn't a time zone, such as Europe/Berlin")
}

fn run(options: RunOptions) {
  // The keeper gets each option in its own place.
  claim before Keeper.run(started) {
    started.timing.cutoff.notice == options.cutoff
      and started.timing.lead == options.lead
      and started.timing.gather == options.gather
      and started.timing.chase == options.chase
      and started.timing.resend?.span == options.resend
      and started.book.days_ahead == options.days_ahead
  }

  claim before Keeper.run(started) {
    last record_start returned recorded
      and started.timing.cutoff == recorded
      and started.book.cutoff == recorded
  }

  // With --trust-cutoff, just what its own cutoff has closed is closed.
  claim before Keeper.run(started) {
    if options.trust_cutoff {
      every start: Moment, moment: Moment {
        started.timing.cutoff.has_passed(start, moment) == (moment >= start - options.cutoff)
      }
    }
  }

  // Without it, what the saved cutoff had closed by this start stays closed.
  claim before SteadyClock.new(began) {
    if not options.trust_cutoff
        and last StateFolder.overview returned some(found)
        and last record_start returned recorded {
      every start: Moment, later: Moment {
        if not found.cutoff().leaves_time(start, began)
            and later >= began
            and start <= began + 30s + 24h {
          not recorded.leaves_time(start, later)
        }
      }
    }
  }

  // A wait that counts from the start of the run goes by the keeper's own time.
  claim before Keeper.run(started) {
    last SteadyClock.new(began) returned _
      and (started.timing.resend?.run_began else began) == began
  }

  // Its time carries on from the last run's.
  claim before SteadyClock.new(start) {
    if not options.trust_clock and last StateFolder.overview returned some(found) {
      start >= (found.heartbeat else start)
    }
  }

  folder = StateFolder { top: options.state.path() }
  grid_operator = Operator.from_settings()
  alarm_receiver = Receiver.from_settings()
  market = zone_named(options.zone)

  _lock = folder.occupy()
  overview = folder.overview() else Overview { zone_name: options.zone, notice: options.cutoff }

  // Another zone would move every quarter hour of the days that have been sent.
  if overview.zone_name != options.zone {
    fail error.other("{folder.top.display()} is for the zone {overview.zone_name}")
  }

  now = if options.trust_clock { Clock.now() } else { overview.time_at(Clock.now()) }
  cutoff = record_start(folder, overview, options, now)
  keeper = Keeper {
    book: Book { folder, market, cutoff, days_ahead: options.days_ahead },
    trade_file: options.trades.path(),
    operator: grid_operator,
    receiver: alarm_receiver,
    timing: Timing {
      cutoff,
      lead: options.lead,
      gather: options.gather,
      chase: options.chase,
      resend: options.resend.map(span => Resend { span, run_began: now }),
    },
  }

  with Turns = semaphore.Semaphore.new(1),
      Time = SteadyClock(now),
      Failures = FailureBoard(overview.failures),
      Netted = NettedDays(),
      Receipts = ReceiptLog(),
      Http = client.new_pool(quiet: true) {
    _ = sockets.until_signal([:int, :term, :hup], 5s, () => keeper.run())
  }
}

// Saves this run's cutoff, thresholds and first heartbeat, and returns the cutoff.
fn record_start(
  folder: StateFolder,
  overview: Overview,
  options: RunOptions,
  now: Moment,
) -> Cutoff {
  // `status`, `risks` and the next run will find what this run goes by.
  claim if succeeds {
    last StateFolder.save_overview(_, saved) returned _
      and saved.notice == result.notice
      and saved.closed_through == result.closed_through
      and saved.warn == options.warn
      and saved.warn_pending == options.warn_pending
  }

  notice = options.cutoff
  cutoff = if options.trust_cutoff {
    Cutoff { notice }
  } else {
    overview.cutoff().changed_to(notice, now)
  }

  folder.save_overview(Overview {
    ..overview,
    notice,
    closed_through: cutoff.closed_through,
    heartbeat: now,
    warn: options.warn,
    warn_pending: options.warn_pending,
  })

  cutoff
}

// A state folder as `status` and `risks` find it, whether or not a keeper is running.
data View {
  folder: StateFolder,
  overview: Overview,
  market: zone.Zone,
  now: Moment,
  health: Health,
}

fn View.open(state: cli.File) -> View {
  folder = StateFolder { top: state.path() }
  overview = folder.existing_overview()
  market = zone_named(overview.zone_name)
  now = overview.time_at(Clock.now())
  View { folder, overview, market, now, health: health_of(folder, overview, market, now) }
}

// Returns the chosen date, or else those that have a schedule from today on.
fn View.dates(self, chosen: time.Date?) -> List<time.Date> {
  if chosen is some(date) { [date] } else { @folder.dates_from(@market.to_local(@now).date) }
}

fn show_status(options: StatusOptions) {
  view = View.open(options.state)
  io.write_stdout(view.health.describe())

  days = view.dates(options.day).map(date => {
    schedule = view.folder.schedule(date) else return "{date} has no schedule\n"
    describe_day(schedule, view.market, view.overview.cutoff(), view.now)
  })

  io.write_stdout(
    if days.is_empty() { "nothing is scheduled from today on\n" } else { days.join("\n") }
  )
}

// Returns the exit code.
fn show_risks(options: RisksOptions) -> u8 {
  // It exits with 4 just if the keeper isn't running, has been silent or has a failing duty.
  claim if succeeds {
    last StateFolder.is_occupied returned is_running
      and last StateFolder.existing_overview returned saved
      and last Clock.now returned wall
      and (result != 4)
        == (is_running and wall <= (saved.heartbeat else wall) + 30s and saved.failures.is_empty())
  }

  // It never exits with 0 while anything is at risk in a day that it read.
  claim if succeeds and result == 0 {
    last risks_on(_, _, seen, partner) returned found
      and partner == options.partner
      and every risk in found { risk.level is not :at_risk }
      and last StateFolder.existing_overview returned saved
      and last Clock.now returned wall
      and seen.now >= wall
      and seen.cutoff.notice == saved.notice
      and seen.cutoff.closed_through == saved.closed_through
      and seen.warn == (options.within else saved.warn)
      and seen.warn_pending == saved.warn_pending
  }

  view = View.open(options.state)
  outlook = Outlook {
    ..view.overview.outlook(view.now),
    warn: options.within else view.overview.warn,
  }

  found = risks_on(view.folder, view.dates(options.day), outlook, options.partner)

  io.write_stdout(
    if options.json {
      risks_as_json(view.health.warnings, found)
    } else {
      view.health.describe() + describe_risks(found, view.market)
    }
  )

  if not view.health.is_working { return 4 }
  if found.any(risk => risk.level is :at_risk) { 3 } else { 0 }
}

fn risks_on(
  folder: StateFolder,
  dates: [time.Date],
  outlook: Outlook,
  partner: Partner?,
) -> List<Finding> {
  claim if succeeds {
    every date in dates { StateFolder.schedule(_, date) returned _ }
  }

  claim if succeeds {
    every StateFolder.schedule(_, _) returned kept {
      if kept is some(schedule) {
        every slot: Slot {
          if outlook.level_of(schedule, slot) == :at_risk
              and (partner is none or partner == slot.partner) {
            any risk in result { risk.slot == slot and risk.level is :at_risk }
          }
        }
      }
    }
  }

  var found = List<Finding>()
  for date in dates {
    schedule = folder.schedule(date) else continue
    found.append(
      outlook.risks_in(schedule).filter(risk => partner is none or partner == risk.slot.partner)
    )
  }

  found
}

fn main() -> u8 {
  command = cli.read<Command>("keeper") catch e { return cli.report(e) }
  {
    match command {
      :run(options) => run(options)
      :status(options) => show_status(options)
      :risks(options) => return show_risks(options)
    }
  } catch e {
    return io.report(1, "keeper: {e}")
  }

  0
}
