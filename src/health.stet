// Whether the keeper is working, as seen from its state folder.
import printf
import zone
import ./failures { by_duty }
import ./state { Overview, StateFolder }

// The status warns of a keeper whose heartbeat is older than this.
const longest_silence = 30s

pub data Health { is_working: Bool, warnings: List<Text> }

pub fn health_of(
  folder: StateFolder,
  overview: Overview,
  market: zone.Zone,
  now: Moment,
) -> Health {
  claim if succeeds {
    last StateFolder.is_occupied returned is_running
      and result.is_working
        == (is_running
          and now <= (overview.heartbeat else now) + 30s
          and overview.failures.is_empty())
  }

  var warnings = List<Text>()
  if not folder.is_occupied() {
    warnings.push("the keeper isn't running")
  } else if overview.heartbeat is some(heartbeat) and now > heartbeat + longest_silence {
    since = market.format("%Y-%m-%d %H:%M %Z", heartbeat)
    warnings.push("the keeper has saved nothing since {since}. See its log")
  }

  for duty, reason in by_duty(overview.failures) {
    warnings.push("{duty}: {printf.replace_control_chars(reason)}")
  }

  // A skipped message is the operator's fault, and not the keeper's.
  is_working = warnings.is_empty()
  if overview.last_ignored is some((ignored_at, why)) and now < ignored_at + 24h {
    warnings.push(printf.replace_control_chars(why))
  }

  Health { is_working, warnings }
}

pub fn Health.describe(self) -> Text { @warnings.map(warning => "WARNING: {warning}\n").join("") }
