// What the scenes share. A scene runs the real main on a simulated machine, against a fake operator
// and a fake receiver of alarms. Each begins on 2027-01-09 at 09:00 in Berlin.
import server/scenarios {
  HostProcess, Peers, move_clock, peer_address, read_file_bytes, run_command, set_disk_fault,
  start_command, wait, write_file,
}
import ../main
import ../samples { at, today, trade_file }
import ./fake_operator { FakeOperator, message_json }

with scenarios, Peers = FakeOperator {}

// ## Trades

// A line of the trade file, between two times of one day.
pub fn purchase(
  id: Int,
  from: Str,
  to: Str,
  mw: Int,
  partner: Str = "ALPHA",
  days_later: Int = 0,
) -> Text {
  "{id},{partner},buy,{at(from) + 24h * days_later},{at(to) + 24h * days_later},{mw}"
}

// A purchase from 10:00 to 10:15 on each day from today on, with these amounts.
pub fn daily_purchases(amounts: [Int]) -> List<Text> {
  List.filled_by(
    amounts.size,
    days => purchase(days + 1, "10:00", "10:15", amounts[days], days_later: days),
  )
}

pub const purchase_all_year = "1,ALPHA,buy,2027-01-01T00:00:00Z,2028-01-01T00:00:00Z,5"

pub fn write_trades(lines: [Text]) { write_file("trades.csv", trade_file(lines)) }

// ## The machine and its clock

pub fn with_machine(others: [Text] = [], scene: fn()) {
  variables = ["OPERATOR_URL={peer_address("operator")}", "OPERATOR_TOKEN=placeholder"] + others
  scenarios.run(main.main, autostart: false, settings: variables.map(line => line[..]), () => {
    skip_to(at("09:00"))
    write_trades([purchase(1, "09:30", "10:30", 5)])
    scene()
  })
}

pub fn alarm_url() -> Text { "ALARM_URL={peer_address("receiver")}/desk?team=power" }

pub fn with_receiver(scene: fn()) { with_machine([alarm_url(), "ALARM_TOKEN=alarm-key"], scene) }

pub fn skip_to(moment: Moment) { move_clock(moment - Clock.now()) }

// Skips to this time, and lets every duty have its turn.
pub fn reach(clock: Str) {
  skip_to(at(clock))
  wait(15s)
}

// Lives through the time until then, so that a version that's early is seen.
pub fn wait_until(clock: Str) { wait(at(clock) - Clock.now()) }

// Returns the count just before this time, and again once `span` has passed since.
pub fn count_around(clock: Str, span: Duration, count: fn() -> Int) -> (Int, Int) {
  skip_to(at(clock) - 12s)
  wait(11s)
  before = count()
  wait(1s + span)
  (before, count())
}

pub fn date_after(days: Int) -> Text { "2027-01-{(9 + days).zero_pad(2)}" }

// ## Starting a keeper

pub const run_arguments = "run --trades trades.csv --state state"

pub const without_waits = "--gather 0s --chase 24h"

pub fn start_keeper(options: Str = "") -> HostProcess {
  keeper = start_command("{run_arguments} {options}")
  wait(3s)
  keeper
}

pub fn start_at(clock: Str, lines: [Text], options: Str = "") -> HostProcess {
  skip_to(at(clock))
  write_trades(lines)
  start_keeper(options)
}

// Returns a keeper whose version 1, with ALPHA at 5, has been accepted.
pub fn start_agreed(options: Str = "--gather 0s") -> HostProcess {
  Peers.accepts_at_once = true
  keeper = start_at("09:00", [purchase(1, "10:00", "10:15", 5)], options)
  wait(6s)
  expect row_in(raw_status(), "ALPHA") == "5 5 5 agreed" and listed() == (0, all_clear)
  keeper
}

// Starts a keeper whose trade file is on a share that hangs.
pub fn start_on_hung_share() {
  write_file("share/trades.csv", trade_file([purchase(1, "10:00", "10:15", 5)]))
  set_disk_fault(:stalled("share"))
  _ = start_command("run --trades share/trades.csv --state state --gather 0s")
}

// Kills a keeper whose version 2 is outgoing, and hasn't arrived.
pub fn crash_while_sending() {
  keeper = start_keeper("--gather 0s")
  skip_to(at("09:06"))
  Peers.failing_puts = :before_work
  write_trades([purchase(1, "09:30", "10:30", 7)])
  wait(3s)
  keeper.signal(:kill)
  Peers.failing_puts = none
}

// ## The operator's messages

// Publishes a message about a version, and gives the keeper time to read it.
pub fn operator_says(version: Int, fields: Str, day: Str = today) {
  message = message_json(Peers.messages.size + 1, day, version, fields)
  Peers.messages.push(message)
  wait(11s)
}

pub const acceptance = `"type":"accepted"`

pub const whole_rejection = `"type":"rejected","reason":"no"`

pub fn rejection_at(interval: Int, reason: Str = "no", partner: Str = "ALPHA") -> Text {
  entry = "\"partner\":\"{partner}\",\"reason\":\"{reason}\",\"interval\":{interval}"
  `"type":"partly_rejected","rejections":[{` + entry + "\}]"
}

pub fn mismatch_at(interval: Int, mw: Int = 0) -> Text {
  `"type":"mismatch","partner":"ALPHA","declared":[{"interval":` + "{interval},\"mw\":{mw}\}]"
}

pub fn report_from(partner: Str, entries: Str) {
  operator_says(1, "\"type\":\"mismatch\",\"partner\":\"{partner}\",\"declared\":[{entries}]")
}

// ## What the operator and the receiver got

// What each version that arrived says of ALPHA's four quarter hours from 09:30.
pub fn received() -> Text {
  Peers.received.map(version => "{version.number}: {version.series["ALPHA"][38..42]}").join(", ")
}

// The versions that arrived, each within 5 s after its time and with its amount for 10:00.
pub fn expect_arrivals(expected: [(Str, F64)]) {
  expect Peers.received.size == expected.size
  for index, (clock, mw) in expected {
    version = Peers.received[index]
    expect version.number == index + 1 and version.series["ALPHA"][40] == mw
    expect at(clock) <= version.at <= at(clock) + 5s
  }
}

pub fn heard() -> List<Text> { Peers.receiver.summaries() }

pub fn alarm_count() -> Int { Peers.receiver.alarms.size }

// ## What the back office sees

pub fn raw_status(options: Str = "") -> Text {
  finished = run_command("status --state state {options}")
  expect finished.exit_code == 0
  finished.stdout
}

// Returns the status with single spaces, so that a test needn't count them.
pub fn shown(options: Str = "") -> Text { raw_status(options).words().list().join(" ") }

// Returns the amounts and the status of the partner's first row from this time, as "5 5 5 agreed".
pub fn row_in(status: Str, partner: Str, from: Str = "10:00") -> Text {
  rows = status.lines().map(line => line.words().list())
  row = rows.first_where(words => words.first_items(2) == [partner, from])
    else panic("it has a row")
  row[5..].join(" ")
}

// Returns what the status lists for each version, so "1-2 accepted" gives two items.
pub fn listed_fates(status: Str) -> List<Text> {
  line = status.lines().filter_map(text => text.strip_prefix("versions: "))[0]
  var fates = List<Text>()
  for part in line.split(',') {
    (numbers, some(fate)) = part.trim().cut(' ') else panic("a fate follows the numbers")
    last = (numbers.cut('-').1 else numbers).to_int() else panic("that's a number")
    fates.grow_to(last, fate)
  }

  fates
}

// Returns the exit code, and the output with single spaces.
pub fn listed(options: Str = "") -> (Int, Text) {
  finished = run_command("risks --state state {options}")
  (finished.exit_code, finished.stdout.words().list().join(" "))
}

pub const all_clear = "at risk: 0 (0 MWh); missed: 0 (0 MWh)"

// Waits this long, and expects a warning and exit code 4 throughout.
pub fn expect_warning(warning: Str, span: Duration) {
  until = Clock.now() + span
  while Clock.now() < until {
    expect listed() is (4, text) and text.contains(warning)
    wait(350ms)
  }
}

// ## The state folder

pub const day_file = "state/days/{today}"

pub fn saved_day() -> List<u8> {
  read_file_bytes(day_file) else panic("a keeper has saved it")
}

// ## Generated values

pub type Small = Int where 0 <= it <= 2

pub type PauseMs = Int where 200 <= it <= 900
