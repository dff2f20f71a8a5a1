// The time of day, except that it never runs backward. Otherwise setting the machine's clock back
// would reopen a quarter hour whose cutoff had passed.
import error

pub shared port Time = SteadyClock { read }

pub type SteadyClock { started: MonotonicTime, started_at: Moment }

pub fn SteadyClock.new(started_at: Moment) -> SteadyClock {
  claim result.started_at == started_at

  SteadyClock { started: Clock.monotonic(), started_at }
}

pub fn SteadyClock.read(edit self, wall: Moment, monotonic: MonotonicTime) -> Moment {
  // It's never behind the machine's clock, which would keep a quarter hour open too long.
  claim if monotonic >= old @started { result >= wall }

  elapsed = monotonic - @started
  @started_at = max(@started_at, wall - elapsed)
  @started_at + elapsed
}

// Nothing calls this. It's here for its claim, which holds whatever the wall clock does.
pub fn never_runs_backward(
  edit steady: SteadyClock,
  first: (Moment, MonotonicTime),
  second: (Moment, MonotonicTime),
) -> Bool {
  claim if first.1 <= second.1 { result }

  earlier = steady.read(first.0, first.1)
  earlier <= steady.read(second.0, second.1)
}

pub fn now() -> Moment { Time.read(Clock.now(), Clock.monotonic()) }

// A `since` that's in the future came from a clock that was ahead, and isn't waited for.
pub fn has_waited(span: Duration, since: Moment, moment: Moment) -> Bool {
  moment < since or moment >= since + span
}

// The keeper can't tell whether the machine's clock was wrong before or is wrong now, so it asks.
pub fn check_machine_clock() {
  if now() > Clock.now() + 5s {
    fail error.other(
      "the machine's clock was set back. If it's right now, restart with --trust-clock"
    )
  }
}

test "it follows a jump forward, and ticks on through a jump back" {
  var steady = SteadyClock(Clock.now())
  SteadyClock { started, started_at } = copy steady
  expect steady.read(started_at + 1h, started + 1s) == started_at + 1h
  expect steady.read(started_at, started + 3s) == started_at + 1h + 2s
}
