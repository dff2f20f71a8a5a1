// Runs the keeper and a plain model through the same steps, and compares them after each.
import server/scenarios { Peers, move_clock, wait }
import ../samples { at, today }
import ./fake_operator { FakeOperator }
import ./model { Model, ModelReport, Quarter }
import ./stage {
  Small, acceptance, listed, listed_fates, mismatch_at, operator_says, purchase, raw_status,
  rejection_at, row_in, skip_to, start_keeper, whole_rejection, with_receiver, without_waits,
  write_trades,
}

with scenarios, Peers = FakeOperator {}

// An `age` counts back from the newest version.
type Step =
  | trade(Quarter, mw: Small)
  | accept(age: Small)
  | reject(age: Small, Quarter)
  | reject_whole(age: Small)
  | dispute(age: Small, Quarter, mw: Small)
  | idle
  | restart(cutoff: Small)
  | trust_cutoff(cutoff: Small)
  | trade_while_down(Quarter, mw: Small, hours_set_back: Small)

type Steps = List<Step> where it.size <= 14

fn write_model_trades(desk: Model) {
  lines = Quarter.all.map(quarter => {
    purchase(quarter.interval, quarter.from, quarter.to, desk.traded[Int(quarter)])
  })

  write_trades(lines)
}

fn follow_model(steps: [Step], resend: Duration? = none) {
  options = without_waits + (resend.map(span => " --resend {span}") else "")
  with_receiver(() => {
    var desk = Model {}, moment = at("09:00")
    write_model_trades(desk)
    var keeper = start_keeper(options)
    for step in steps {
      // Each step begins on a minute, and so is over well before the 30 s ahead of a cutoff.
      moment += if step is :idle { 20m } else { 1m }
      skip_to(moment)
      desk.close(Peers.cutoff, moment)
      if resend is not none {
        wait(3s)  // A repeat or an alarm that has come due goes before the step.
        desk.repeat_if_due(resend)
        status = raw_status()
        for quarter in Quarter.all {
          _ = desk.announce(quarter, row_in(status, "ALPHA", quarter.from), Peers.cutoff, moment)
        }
      }

      newest = desk.versions.size
      match step {
        :trade(quarter, mw) => {
          desk.trade(quarter, mw)
          write_model_trades(desk)
          wait(4s)
        }
        :accept(age) => {
          version = max(newest - age, 1)
          desk.versions[version - 1].judge_whole(is_accepted: true)
          operator_says(version, acceptance)
        }
        :reject(age, quarter) => {
          version = max(newest - age, 1)
          desk.versions[version - 1].reject(quarter)
          operator_says(version, rejection_at(quarter.interval))
        }
        :reject_whole(age) => {
          version = max(newest - age, 1)
          desk.versions[version - 1].judge_whole(is_accepted: false)
          operator_says(version, whole_rejection)
        }
        :dispute(age, quarter, mw) => {
          version = max(newest - age, 1)
          desk.hear(ModelReport { version, quarter, mw })
          operator_says(version, mismatch_at(quarter.interval, mw))
        }
        :trade_while_down(quarter, mw, hours_set_back) => {
          wait(6s)  // The keeper has to live through the time that was skipped to.
          keeper.signal(:kill)
          move_clock(-1h * hours_set_back)
          desk.trade(quarter, mw)
          write_model_trades(desk)
          keeper = start_keeper("{options} --cutoff {Peers.cutoff}")
        }
        :idle => {}
        :restart(cutoff) => {
          keeper.signal(:kill)
          Peers.cutoff = 30m * cutoff
          desk.close(Peers.cutoff, moment)
          keeper = start_keeper("{options} --cutoff {Peers.cutoff}")
        }
        :trust_cutoff(cutoff) => {
          keeper.signal(:kill)
          Peers.cutoff = 30m * cutoff
          desk.trust_cutoff(Peers.cutoff, moment)
          keeper = start_keeper("{options} --cutoff {Peers.cutoff} --trust-cutoff")
        }
      }

      desk.repeat_if_due(resend)
      expect_as_in(desk)
      wait(6s)  // Until its next heartbeat, a jump of the clock makes the keeper seem silent.
      expect_levels(edit desk, moment)
    }
  })
}

fn expect_as_in(desk: Model) {
  status = raw_status()
  expect listed_fates(status) == desk.fates()
  rows = status.lines().filter(line => line.starts_with("ALPHA"))
  for quarter in Quarter.all {
    expect Peers.received.map(version => version.series["ALPHA"][quarter.interval - 1])
      == desk.versions.map(version => F64(version.mw[Int(quarter)]))
    expect rows.filter(line => line.contains(quarter.from)) is [row]
      and row.ends_with("agreed") == desk.is_agreed(quarter)
      and row.contains("rejected (no)") == desk.shows_rejection(quarter)
      and not row.contains(if desk.closed.has(quarter) { "to fix" } else { "too late" })
  }
}

fn expect_levels(edit desk: Model, moment: Moment) {
  status = raw_status()
  (code, listing) = listed("--json")
  var is_any_at_risk = false
  for quarter in Quarter.all {
    level = desk.announce(quarter, row_in(status, "ALPHA", quarter.from), Peers.cutoff, moment)
    for title in ["at risk", "missed", "agreed"] {
      expect listing.contains("\"interval\":{quarter.interval},\"level\":\"{title}\"")
        == (level == title and title != "agreed")
    }

    if level == "at risk" { is_any_at_risk = true }
    told = Peers.receiver.levels.get((today, "ALPHA", quarter.interval)) else "agreed"
    expect told == desk.announced[Int(quarter)]
  }

  expect code
    == if status.contains("WARNING: keeping time") { 4 } else if is_any_at_risk { 3 } else { 0 }
}

// A repeat then comes due between two steps, and never during one.
const model_resend = 90s

type Verdicts = List<(Small, Bool)> where it.size <= 4

// None stands for a verdict on the whole version, which the Bool says is an acceptance or not.
type Answers = List<(Quarter?, Bool)> where it.size <= 5

test "the operator's copy and the status follow a plain model" (steps: Steps) {
  set_time_limit(120s)
  follow_model(steps)
}

test "the keeper follows the model with --resend" (steps: Steps) {
  set_time_limit(120s)
  follow_model(steps, model_resend)
}

// Steps that are drawn freely seldom close a rejected amount, and then bring several versions.
test "the keeper follows the model whichever verdicts come once a change has closed" (
  verdicts: Verdicts,
) {
  set_time_limit(120s)
  var steps: List<Step> = [:trade(:early, 2), :idle]
  for index, (age, is_accepted) in verdicts {
    steps.push(if is_accepted { :accept(age) } else { :reject_whole(age) })
    steps.push(:trade(:late, index % 2))
  }

  follow_model(steps)
}

test "the keeper follows the model however many verdicts one version gets" (answers: Answers) {
  set_time_limit(120s)
  steps: List<Step> = answers.map(((named, is_accepted)) => {
    if named is some(quarter) { return Step.reject(0, quarter) }
    if is_accepted { Step.accept(0) } else { Step.reject_whole(0) }
  })

  follow_model(steps + [:idle, :trade(:late, 2)])
}

test "a verdict that's taken back starts the repeats again" {
  follow_model([:idle, :accept(1), :idle, :reject_whole(1), :idle, :accept(0)], model_resend)
}

test "a warning that was announced just before a restart with a shorter cutoff stands" {
  steps: List<Step> = [
    :trade(:middle, 0),
    :restart(0),
    :idle,
    :trade_while_down(:middle, 0, 0),
    :dispute(0, :early, 0),
    :trade(:middle, 0),
    :trust_cutoff(1),
    :restart(0),
  ]

  follow_model(steps, model_resend)
}

test "an amount that's changed and changed back isn't agreed until the last is accepted" {
  follow_model([:accept(0), :trade(:late, 2), :trade(:late, 1), :accept(2), :accept(1), :accept(0)])
}
