// The day files and overviews that earlier releases saved. Schedule and Overview each have an
// `upgrade` that reads its old form, so these have to stay as they are.
import bytes { Bytes }
import ./amounts { Amounts, Partner }
import ./calendar { Day }
import ./levels { Threshold, default_warn, default_warn_pending }
import ./reports { Report }
import ./verdicts { Verdict }
import ./versions { History }

// Its verdicts may include partial rejections that name a partner whom their version didn't list.
pub data ScheduleV1 {
  day: Day,
  history: History = History(),
  traded: Amounts = Map(),
  gathering_since: Moment = Moment.epoch(),
  verdicts: Map<Int, Verdict> = Map(),
  reports: Map<Partner, Report> = Map(),
  reminded_at: Map<Partner, Moment> = Map(),
}

pub ScheduleV1 is Bytes

pub fn ScheduleV1.fitting_verdicts(self) -> Map<Int, Verdict> {
  var verdicts = copy @verdicts, listed = Set<Partner>()
  for version in @history.delivered {
    version.add_partners_to(edit listed)
    if @verdicts.get(version.number) is some(:partly_rejected(reasons))
        and reasons.any((slot, _) => not listed.has(slot.partner)) {
      verdicts.swap_remove(version.number)
    }
  }

  verdicts
}

// It had one failure for all of a duty's days.
pub data OverviewV1 {
  zone_name: Text,
  notice: Duration,
  closed_through: Moment? = none,
  heartbeat: Moment? = none,
  last_message: Int = 0,
  last_ignored: (Moment, Text)? = none,
  alerts: Map<Text, Text> = Map(),
  warn: Threshold = default_warn,
  warn_pending: Threshold = default_warn_pending,
}

pub OverviewV1 is Bytes { notice as "cutoff" }
