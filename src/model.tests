// A plain model of three quarter hours with ALPHA, written from the rules in NOTES.md and with none
// of the keeper's code. It supposes that each change is sent at once.
import ./samples { at }

// They aren't neighbors, so each has a row of its own in the status.
pub table Quarter | from: Str | to: Str | interval: Int {
  early           | "09:30"   | "09:45" | 39
  middle          | "10:00"   | "10:15" | 41
  late            | "11:00"   | "11:15" | 45
}

// A version has an amount for each Quarter, and `rejected` is none until it's answered.
pub data ModelVersion {
  mw: [Int; 3],
  rejected: List<Quarter>? = none,
  put_back: List<Quarter> = [],
}

pub data ModelReport { version: Int, quarter: Quarter, mw: Int }

pub data Model {
  traded: [Int; 3] = [1; 3],
  versions: List<ModelVersion> = [ModelVersion { mw: [1; 3] }],
  closed: List<Quarter> = [],
  report: ModelReport? = none,
  announced: List<Text> = ["agreed", "agreed", "agreed"],
}

pub fn Model.close(edit self, cutoff: Duration, now: Moment) {
  for quarter in Quarter.all {
    if now >= at(quarter.from) - cutoff { @closed.push_unique(quarter) }
  }
}

pub fn Model.trust_cutoff(edit self, cutoff: Duration, now: Moment) {
  @closed.clear()
  @close(cutoff, now)
  @send_changes()
}

pub fn Model.trade(edit self, quarter: Quarter, mw: Int) {
  @traded[Int(quarter)] = mw
  @send_changes()
}

fn Model.send_changes(edit self) {
  if Quarter.all.all(quarter => @closed.has(quarter) or @sent(quarter) == @traded[Int(quarter)]) {
    return
  }

  var next = ModelVersion { mw: @traded }
  for quarter in @closed {
    mw = if @stands_rejected(quarter) { @accepted(quarter) } else { @sent(quarter) }
    next.mw[Int(quarter)] = mw
    if mw != @sent(quarter) { next.put_back.push(quarter) }
  }

  @versions.push(next)
}

fn Model.sent(self, quarter: Quarter) -> Int { @versions[@versions.size - 1].mw[Int(quarter)] }

fn Model.accepted(self, quarter: Quarter) -> Int {
  accepting = @versions.last_where(version => version.rejects(quarter) == false) else return 0
  accepting.mw[Int(quarter)]
}

fn ModelVersion.rejects(self, quarter: Quarter) -> Bool? {
  @rejected.map(named => named.has(quarter))
}

fn Model.stands_rejected(self, quarter: Quarter) -> Bool {
  other = @versions.find_last_where(version => version.mw[Int(quarter)] != @sent(quarter))
  since_change = @versions[(other else -1) + 1..]
  since_change.filter_map(version => version.rejects(quarter)).last() == true
}

// The last verdict on the traded amount rejects it, and only the keeper has changed it since.
pub fn Model.shows_rejection(self, quarter: Quarter) -> Bool {
  traded = @traded[Int(quarter)]
  if @accepted(quarter) == traded { return false }
  for index, version in reverse @versions {
    mw = version.mw[Int(quarter)]
    was = if index == 0 { 0 } else { @versions[index - 1].mw[Int(quarter)] }
    if mw == traded and version.rejects(quarter) is some(is_rejected) { return is_rejected }
    if mw != traded and mw != was and not version.put_back.has(quarter) { return false }
  }

  false
}

pub fn Model.hear(edit self, report: ModelReport) {
  if report.version >= (@report?.version else 0) { @report = report }
}

pub fn Model.is_agreed(self, quarter: Quarter) -> Bool {
  traded = @traded[Int(quarter)]
  var outcomes: List<Int> = [0]  // every amount that the operator could hold in the end
  var is_disputed = @report is some(report) and report.quarter == quarter and report.mw != traded
  for index, version in @versions {
    mw = version.mw[Int(quarter)]
    outcomes.push(mw)
    rejected = version.rejected else continue
    if rejected.has(quarter) {
      outcomes.pop()
    } else {
      outcomes = [mw]
      if @report is some(report) and index + 1 >= report.version and mw == report.mw {
        is_disputed = false
      }
    }
  }

  not is_disputed and outcomes.all(mw => mw == traded)
}

// The level that a row of the status has with the default thresholds. It's announced if it has one.
pub fn Model.announce(
  edit self,
  quarter: Quarter,
  row: Str,
  cutoff: Duration,
  now: Moment,
) -> Text? {
  time_left = if @closed.has(quarter) { 0s } else { at(quarter.from) - cutoff - now }
  level: Text = if @is_agreed(quarter) {
    "agreed"
  } else if row.contains("too late") {
    "missed"
  } else if time_left <= (if row.contains("to fix") { 1h } else { 3m }) {
    "at risk"
  } else {
    return none
  }

  @announced[Int(quarter)] = level
  level
}
