// When quarter hours close.

// The longest that a call may take to reach the operator.
pub const travel_time = 30s

const longest_notice = 24h

// How long before its start a quarter hour closes.
pub type Notice = Duration where 0s <= it <= longest_notice

pub data Cutoff {
  notice: Notice,
  // A longer notice, in an earlier run, has already closed all that start by this time.
  closed_through: Moment? = none,
}

pub spec fn Cutoff.has_passed(self, start: Moment, now: Moment) -> Bool {
  now >= start - @notice or (@closed_through is some(last) and start <= last)
}

pub spec fn Cutoff.leaves_time(self, start: Moment, now: Moment) -> Bool {
  not @has_passed(start, now + 30s)
}

// Whether a change that's sent now would arrive before the quarter hour at `start` closes.
pub fn Cutoff.is_open(self, start: Moment, now: Moment) -> Bool {
  claim result == @leaves_time(start, now)

  if @closed_through is some(last) and start <= last { return false }
  now + travel_time < start - @notice
}

// Returns the cutoff for a run that begins now, after one that had this cutoff.
pub fn Cutoff.changed_to(self, notice: Notice, now: Moment) -> Cutoff {
  claim result.notice == notice

  // What has closed never opens again. Only a wrong clock can have closed what's over a day away.
  claim every start: Moment, later: Moment {
    if not @leaves_time(start, now) and later >= now and start <= now + 30s + 24h {
      not result.leaves_time(start, later)
    }
  }

  // Nothing closes that both the old cutoff and the new one leave open.
  claim every start: Moment, later: Moment {
    if @leaves_time(start, now) and later + 30s < start - notice {
      result.leaves_time(start, later)
    }
  }

  arrival = now + travel_time
  var closed_through = @closed_through
  if notice < @notice {
    just_closed = arrival + @notice
    closed_through = max(just_closed, closed_through else just_closed)
  }

  Cutoff { notice, closed_through: closed_through.map(last => min(last, arrival + longest_notice)) }
}
