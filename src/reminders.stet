// Decides which partners to remind of their mismatches.
import json { Json }
import ./amounts { Mw, Partner, Slot, amount_in }
import ./cutoffs { Cutoff }
import ./reports { Figure }
import ./schedules { Schedule }
import ./standings { declared_for, standing_of }
import ./steady_clock { has_waited }
import ./timing { Timing }

// `interval` counts the day's quarter hours from 1, and `fix_by` is its cutoff.
pub data Dispute { interval: Int, ours: Mw, theirs: json.RawJson, fix_by: Moment }
pub data Reminder { partner: Partner, disputes: List<Dispute> }

pub Reminder is Json

pub Reminder is Shown {
  fn text(self) -> Text { "reminder to {@partner}" }
}

pub fn due_reminders(schedule: Schedule, timing: Timing, now: Moment) -> List<Reminder> {
  schedule.reports.filter_map((partner, _) => {
    disputes = open_disputes(schedule, partner, timing.cutoff, now)
    last = schedule.reminded_at.get(partner)
    if disputes.any(dispute => dispute.is_due(last, timing, now)) {
      Reminder { partner, disputes }
    } else {
      none
    }
  })
}

fn open_disputes(
  schedule: Schedule,
  partner: Partner,
  cutoff: Cutoff,
  now: Moment,
) -> List<Dispute> {
  // Each has the amounts and the cutoff of the quarter hour that its number names.
  claim every dispute in result {
    schedule.day.start_of_interval(dispute.interval) is some(start)
      and dispute.ours == amount_in(schedule.traded, Slot { partner, start })
      and declared_for(schedule, Slot { partner, start }) is some(theirs)
      and dispute.theirs == as_json(theirs)
      and dispute.fix_by == start - cutoff.notice
      and cutoff.leaves_time(start, now)
  }

  var disputes = List<Dispute>()
  for index, start in schedule.day.quarters() {
    if not schedule.reports[partner].declared.has(start) { continue }
    standing = standing_of(schedule, Slot { partner, start }, cutoff, now)
    if standing.is_open and standing.declared is some(theirs) {
      disputes.push(Dispute {
        interval: index + 1,
        ours: standing.traded,
        theirs: as_json(theirs),
        fix_by: start - cutoff.notice,
      })
    }
  }

  disputes
}

fn as_json(figure: Figure) -> json.RawJson {
  match figure {
    :exact(mw) => json.encode_raw(mw)
    :other(written) => json.RawJson.read_json(written) else panic("it was read as JSON")
  }
}

// A partner hears at once, then at regular times, and also gets a last call before the cutoff.
fn Dispute.is_due(self, reminded_at: Moment?, timing: Timing, now: Moment) -> Bool {
  last = reminded_at else return true
  has_waited(timing.chase, last, now) or last < @fix_by - timing.lead <= now
}
