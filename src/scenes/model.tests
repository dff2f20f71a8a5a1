// A plain model of three quarter hours with ALPHA, written from the rules in README.md and
// NOTES.md, with none of the keeper's code. It supposes that each change is sent at once.
import ../samples { at }

// They aren't neighbors, so each has a row of its own in the status.
pub table Quarter | from: Str | to: Str | interval: Int {
  early           | "09:30"   | "09:45" | 39
  middle          | "10:00"   | "10:15" | 41
  late            | "11:00"   | "11:15" | 45
}

// A version has an amount for each Quarter, and `rejected` is none until it's answered.
pub data ModelVersion {
  mw: [Int; 3],
  rejected: List<Quarter>? = none,
  named: List<Quarter> = [],  // by the partial rejections since its last other verdict
  put_back: List<Quarter> = [],
  issued_at: Moment = at("09:00"),
  original: Int? = none,  // for a repeat, the index of the version that began its series
}

pub data ModelReport { version: Int, quarter: Quarter, mw: Int }

pub data Model {
  traded: [Int; 3] = [1; 3],
  versions: List<ModelVersion> = [ModelVersion { mw: [1; 3] }],
  closed: List<Quarter> = [],
  report: ModelReport? = none,
  announced: List<Text> = ["agreed", "agreed", "agreed"],
  now: Moment = at("09:00"),
}

pub fn Model.close(edit self, cutoff: Duration, now: Moment) {
  @now = now
  for quarter in Quarter.all {
    if now >= at(quarter.from) - cutoff { @closed.push_unique(quarter) }
  }
}

pub fn Model.trust_cutoff(edit self, cutoff: Duration, now: Moment) {
  @closed.clear()
  @close(cutoff, now)
  @send_changes()
}

pub fn Model.trade(edit self, quarter: Quarter, mw: Int) {
  @traded[Int(quarter)] = mw
  @send_changes()
}

pub fn ModelVersion.judge_whole(edit self, is_accepted: Bool) {
  @named.clear()
  @rejected = Quarter.all.filter(_ => not is_accepted)
}

pub fn ModelVersion.reject(edit self, quarter: Quarter) {
  @named.push(quarter)
  @rejected = @named
}

fn Model.send_changes(edit self) {
  if Quarter.all.all(quarter => @closed.has(quarter) or @sent(quarter) == @traded[Int(quarter)]) {
    return
  }

  @versions.push(@next_version())
}

pub fn Model.repeat_if_due(edit self, resend: Duration?) {
  span = resend else return
  index = @versions.size - 1
  newest = @versions[index]
  if newest.rejected is not none or @now < newest.issued_at + span { return }
  if not Quarter.all.any(quarter => @waits(quarter)) { return }

  var next = @next_version()
  if next.mw == newest.mw { next.original = newest.original else index }
  @versions.push(next)
}

fn Model.waits(self, quarter: Quarter) -> Bool {
  is_pending = not @is_agreed(quarter) and not @is_disputed(quarter)
  not @closed.has(quarter) and (is_pending or @sent(quarter) != @accepted(quarter))
}

// What the status lists for each version.
pub fn Model.fates(self) -> List<Text> {
  List.filled_by(@versions.size, index => {
    version = @versions[index]
    is_covered = @versions[index + 1..].any(later => {
      later.original == (version.original else index) and later.rejected is some([])
    })

    match version.rejected?.size {
      none => if is_covered { "accepted" } else { "unanswered" }
      some(0) => "accepted"
      some(_) => if version.named.is_empty() { "rejected" } else { "partly rejected" }
    }
  })
}

fn Model.next_version(self) -> ModelVersion {
  var next = ModelVersion { mw: @traded, issued_at: @now }
  for quarter in @closed {
    mw = if @stands_rejected(quarter) { @accepted(quarter) } else { @sent(quarter) }
    next.mw[Int(quarter)] = mw
    if mw != @sent(quarter) { next.put_back.push(quarter) }
  }

  next
}

fn Model.sent(self, quarter: Quarter) -> Int { @versions[@versions.size - 1].mw[Int(quarter)] }

fn Model.accepted(self, quarter: Quarter) -> Int {
  accepting = @versions.last_where(version => version.rejects(quarter) == false) else return 0
  accepting.mw[Int(quarter)]
}

fn ModelVersion.rejects(self, quarter: Quarter) -> Bool? {
  @rejected.map(named => named.has(quarter))
}

fn Model.stands_rejected(self, quarter: Quarter) -> Bool {
  other = @versions.find_last_where(version => version.mw[Int(quarter)] != @sent(quarter))
  since_change = @versions[(other else -1) + 1..]
  since_change.filter_map(version => version.rejects(quarter)).last() == true
}

// The last verdict on the traded amount rejects it, and only the keeper has changed it since.
pub fn Model.shows_rejection(self, quarter: Quarter) -> Bool {
  traded = @traded[Int(quarter)]
  if @accepted(quarter) == traded { return false }
  for index, version in reverse @versions {
    mw = version.mw[Int(quarter)]
    was = if index == 0 { 0 } else { @versions[index - 1].mw[Int(quarter)] }
    if mw == traded and version.rejects(quarter) is some(is_rejected) { return is_rejected }
    if mw != traded and mw != was and not version.put_back.has(quarter) { return false }
  }

  false
}

pub fn Model.hear(edit self, report: ModelReport) {
  if report.version >= (@report?.version else 0) { @report = report }
}

pub fn Model.is_agreed(self, quarter: Quarter) -> Bool {
  var outcomes: List<Int> = [0]  // every amount that the operator could hold in the end
  for version in @versions {
    mw = version.mw[Int(quarter)]
    outcomes.push(mw)
    rejected = version.rejected else continue
    if rejected.has(quarter) { outcomes.pop() } else { outcomes = [mw] }
  }

  not @is_disputed(quarter) and outcomes.all(mw => mw == @traded[Int(quarter)])
}

fn Model.is_disputed(self, quarter: Quarter) -> Bool {
  report = @report else return false
  is_met = @versions[report.version - 1..].any(version => {
    version.rejects(quarter) == false and version.mw[Int(quarter)] == report.mw
  })

  report.quarter == quarter and report.mw != @traded[Int(quarter)] and not is_met
}

// The level that a row of the status has with the default thresholds. It's announced if it has one.
pub fn Model.announce(
  edit self,
  quarter: Quarter,
  row: Str,
  cutoff: Duration,
  now: Moment,
) -> Text? {
  time_left = if @closed.has(quarter) { 0s } else { at(quarter.from) - cutoff - now }
  level: Text = if @is_agreed(quarter) {
    "agreed"
  } else if row.contains("too late") {
    "missed"
  } else if time_left <= (if row.contains("to fix") { 1h } else { 3m }) {
    "at risk"
  } else {
    return none
  }

  @announced[Int(quarter)] = level
  level
}
