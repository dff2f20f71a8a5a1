// What the operator tells us, and how it changes a schedule.
import json { Json }
import time
import ./amounts { Mw, Partner, Slot }
import ./calendar { Day }
import ./reports { Figure, Report }
import ./schedules { Schedule }
import ./standings { unmet_figure }
import ./versions { History }

pub data Message { day: time.Date, version: Int, content: Content }

pub type Content = accepted | rejected(Refusal) | partly_rejected(Rejections) | mismatch(Mismatch)

pub data Refusal { reason: json.RawJson? }
pub data Rejections { rejections: List<Rejection> }
pub data Rejection { partner: Partner, interval: Int, reason: json.RawJson? }

// Each entry is read as a Declared by itself, so that a bad one doesn't hide the others.
pub data Mismatch { partner: Partner, declared: List<json.RawJson> }

data Declared is Json { interval: Int, mw: json.RawJson? }
data Heading is Json { day: time.Date, version: Int }

Content is Json { tag = :member("type") }

// A message that would be no more use if it were read again.
pub data Unusable { reason: Text }

pub fn read_message(text: Str) -> Message {
  {
    Heading { day, version } = json.decode<Heading>(text)
    Message { day, version, content: json.decode<Content>(text) }
  } catch e {
    fail Unusable { reason: "{e}" }
  }
}

// Returns how many of a mismatch's entries had to be left out.
pub fn Message.apply_to(self, edit schedule: Schedule) -> Int {
  // A message about one version gives no other a verdict.
  claim every other: Int {
    other == @version or identical(schedule.verdicts.get(other), (old schedule).verdicts.get(other))
  }

  // An acceptance or a rejection of a delivered version is always recorded, and as what it is.
  claim if (old schedule).history.was_delivered(@version) {
    match @content {
      :accepted => succeeds and schedule.verdicts.get(@version) is some(:accepted)
      :rejected(_) => succeeds and schedule.verdicts.get(@version) is some(:rejected(_))
      :partly_rejected(_) => fails or schedule.verdicts.get(@version) is some(:partly_rejected(_))
      :mismatch(_) => identical(schedule.verdicts, (old schedule).verdicts)
    }
  }

  // A partial rejection counts just if each entry fits its version. Otherwise it changes nothing.
  claim if @content is :partly_rejected(listed) {
    if every item in listed.rejections { item.fits(old schedule, @version) } {
      if (old schedule).history.was_delivered(@version) { succeeds }
    } else {
      fails and identical(schedule, old schedule)
    }
  }

  // It never makes an amount accepted that an earlier one rejected. What it names is rejected too,
  // and nothing else is.
  claim if succeeds and @content is :partly_rejected(listed) {
    schedule.verdicts.get(@version) is some(:partly_rejected(reasons)) and every slot: Slot {
      reasons.has(slot)
        == ((old schedule).rejects_by_name(@version, slot) or any item in listed.rejections {
          item.partner == slot.partner and schedule.day.is_interval(item.interval, slot.start)
        })
    }
  }

  day = schedule.day
  var left_out = 0
  is_known = match @content {
    :accepted => schedule.record_verdict(@version, :accepted)
    :rejected(refusal) => schedule.record_verdict(@version, :rejected(reason_text(refusal.reason)))
    :partly_rejected(listed) => {
      @check_partners(schedule.history, listed.rejections)
      schedule.record_verdict(@version, :partly_rejected(reasons_by_slot(day, listed.rejections)))
    }
    :mismatch(mismatch) => {
      usable = mismatch.usable_entries(day)
      var declared = declared_by_start(day, usable)
      left_out = mismatch.declared.size - usable.size
      if left_out > 0 {
        if usable.is_empty() {
          fail Unusable { reason: "it names no interval of {day.date}" }
        }

        keep_known_disputes(edit declared, schedule, mismatch.partner)
      }

      schedule.record_report(mismatch.partner, Report { version: @version, declared })
    }
  }

  if not is_known { fail @unknown_version() }
  left_out
}

// An entry that fits no partner would leave whatever was really rejected among the accepted rest.
fn Message.check_partners(self, history: History, rejections: [Rejection]) {
  partners = history.partners_of(@version) else fail @unknown_version()
  if rejections.first_where(item => not partners.has(item.partner)) is some(unknown) {
    fail Unusable { reason: "version {@version} of {@day} has no partner \"{unknown.partner}\"" }
  }
}

pub spec fn Rejection.fits(self, schedule: Schedule, version: Int) -> Bool {
  schedule.history.lists(version, @partner) and 1 <= @interval <= schedule.day.quarter_count()
}

pub fn Message.unknown_version(self) -> Unusable {
  Unusable { reason: "we delivered no version {@version} for {@day}" }
}

pub fn Message.summary(self) -> Text {
  outcome: Text = match @content {
    :accepted => "was accepted"
    :rejected(refusal) => "was rejected ({reason_text(refusal.reason)})"
    :partly_rejected(listed) =>
      "had {listed.rejections.size.with_noun("amount", "amounts")} rejected"
    :mismatch(mismatch) =>
      "has {mismatch.declared.size.with_noun("mismatch", "mismatches")} with {mismatch.partner}"
  }

  "{@day}: version {@version} {outcome}"
}

fn reasons_by_slot(day: Day, rejections: [Rejection]) -> Map<Slot, Text> {
  // Just the quarter hours that the operator named are rejected.
  claim if succeeds {
    every slot: Slot {
      result.has(slot) == any item in rejections {
        item.partner == slot.partner and day.is_interval(item.interval, slot.start)
      }
    }
  }

  claim succeeds == every item in rejections { 1 <= item.interval <= day.quarter_count() }

  var reasons = Map<Slot, Text>()
  for item in rejections {
    slot = Slot { partner: item.partner, start: start_of(day, item.interval) }
    reasons[slot] = reason_text(item.reason)
  }

  reasons
}

// A reason is only shown to people, so whatever the operator wrote will do.
fn reason_text(reason: json.RawJson?) -> Text {
  written = reason?.text() else "null"
  if written == "null" { "no reason given" } else { json.try_decode<Text>(written) else written }
}

fn Mismatch.usable_entries(self, day: Day) -> List<Declared> {
  @declared
    .filter_map(entry => json.try_decode<Declared>(entry.text()))
    .filter(item => day.start_of_interval(item.interval) is not none)
}

// An entry that was left out may have been about any quarter hour, so its report clears none.
fn keep_known_disputes(edit declared: Map<Moment, Figure>, schedule: Schedule, partner: Partner) {
  for start in schedule.day.quarters() {
    if not declared.has(start) and unmet_figure(schedule, Slot { partner, start }) is some(theirs) {
      declared[start] = theirs
    }
  }
}

fn declared_by_start(day: Day, items: [Declared]) -> Map<Moment, Figure> {
  // Just the quarter hours that the operator named are disputed, each with its own amount.
  claim if succeeds {
    every start: Moment {
      result.has(start) == any item in items { day.is_interval(item.interval, start) }
    }
  }

  claim if succeeds {
    every start, figure in result {
      any item in items {
        day.is_interval(item.interval, start) and item.figure() == figure
      }
    }
  }

  var declared = Map<Moment, Figure>()
  for item in items { declared[start_of(day, item.interval)] = item.figure() }
  declared
}

fn Declared.figure(self) -> Figure {
  written = @mw else return :other("null")
  :exact(json.try_decode<Mw>(written.text()) else return :other(written.text()))
}

fn start_of(day: Day, interval: Int) -> Moment {
  day.start_of_interval(interval)
    else fail Unusable { reason: "{day.date} has no interval {interval}" }
}
