// The numbered versions of one day's schedule. Only this module can make or change them, and it
// never lets one alter a quarter hour whose cutoff has passed, except to undo a rejected amount.
//
// Each version builds on the last that reached the operator. So only one is outgoing at a time, and
// the next can't be issued until we know whether that one arrived.
import bytes { Bytes }
import ./amounts { Amounts, Mw, Partner, Slot, amount_in, apply, differences }
import ./cutoffs { Cutoff, travel_time }

// A version that can't be delivered holds up the next for no longer than this.
const lifetime = 2m

pub data Version {
  number: Int,
  issued_at: Moment,
  valid_until: Moment,
  changes: Amounts,  // the slots that differ from the previous delivered version
  // Those of them that were closed, and go back to the accepted amount. They race no cutoff.
  put_back: Set<Slot> = Set(),
  // The first open quarter hour with a rejected amount. Offering that again does race its cutoff.
  first_rejected: Moment? = none,
  // It says just what the previous delivered version did, and went because that had no answer.
  is_repeat: Bool = false,
}

pub type History {
  pub readonly last_number: Int = 0,
  pub readonly delivered: List<Version> = [],
  pub readonly outgoing: Version? = none,
  // The newest version, if it was given up. It may yet turn up at the operator.
  pub readonly withdrawn: Version? = none,
}
  // Numbers only go up, so none is used twice.
  claim every i in 1..@delivered.size { @delivered[i - 1].number < @delivered[i].number }
  claim every version in @delivered { version.number <= @last_number }
  claim if @outgoing is some(next) {
    next.number == @last_number and every version in @delivered { version.number < next.number }
  }
  claim if @withdrawn is some(lost) {
    @outgoing is none
      and lost.number == @last_number
      and every version in @delivered { version.number < lost.number }
  }
  claim every method { @last_number >= old @last_number }

  // What was delivered is never rewritten.
  claim every method {
    @delivered.size >= (old @delivered).size
      and every index, version in old @delivered { identical(@delivered[index], version) }
  }

  // Nor is an outgoing version, so each retry and the record of its delivery say the same.
  claim every method {
    if @outgoing is some(next) {
      next.number > old @last_number or identical(@outgoing, old @outgoing)
    }
  }
  claim every method {
    @withdrawn is none or identical(@withdrawn, (old self).unconfirmed())
  }
  claim every method {
    @delivered.size == (old @delivered).size
      or (@delivered.size == (old @delivered).size + 1
        and identical(@delivered.last(), (old self).unconfirmed()))
  }

pub History is Bytes

pub fn History.new() -> History { History {} }

pub spec fn History.unconfirmed(self) -> Version? { @outgoing else @withdrawn }

// Its own expiry isn't enough to go by, since a run with a shorter cutoff may have issued it.
pub fn Version.can_arrive_in_time(self, cutoff: Cutoff, now: Moment) -> Bool {
  if @first_rejected is some(start) and not @beats_cutoff(start, cutoff, now) { return false }
  now + travel_time < @valid_until
    and @changes.all((slot, _) => @put_back.has(slot) or @beats_cutoff(slot.start, cutoff, now))
}

fn Version.beats_cutoff(self, start: Moment, cutoff: Cutoff, now: Moment) -> Bool {
  cutoff.is_open(start, now) and @valid_until <= start - cutoff.notice
}

// What the last of these versions says of a slot.
pub spec fn amount_after(versions: [Version], slot: Slot) -> Mw {
  claim result == 0 or any version in versions { version.changes.has(slot) }

  last = versions.last() else return 0
  last.changes.get(slot) else amount_after(versions[..versions.size - 1], slot)
}

pub spec fn History.newest_amount(self, slot: Slot) -> Mw {
  if @outgoing is some(version) and version.changes.get(slot) is some(mw) { return mw }
  amount_after(@delivered, slot)
}

// Returns all of the newest version, which may still be outgoing.
pub fn History.newest_amounts(self) -> Amounts {
  claim every slot: Slot { amount_in(result, slot) == @newest_amount(slot) }
  claim every version in @delivered {
    every slot, _ in version.changes { result.has(slot) }
  }

  var totals = Amounts()
  for version in @delivered { apply(edit totals, version.changes) }

  if @outgoing is some(version) { apply(edit totals, version.changes) }
  totals
}

// Returns the traded amounts that no version has yet, and that there's still time to send.
pub fn History.unsent(self, traded: Amounts, cutoff: Cutoff, now: Moment) -> Amounts {
  claim every slot: Slot {
    result.has(slot)
      == (cutoff.leaves_time(slot.start, now) and amount_in(traded, slot) != @newest_amount(slot))
  }

  claim every slot, mw in result { mw == amount_in(traded, slot) }

  var changes = differences(@newest_amounts(), traded)
  changes.retain((slot, _) => cutoff.is_open(slot.start, now))
  changes
}

// `held` has what the operator holds in place of each amount that stands rejected. Even if an
// answer is overdue, the version is a repeat only if it has nothing to change.
pub fn History.issue(
  edit self,
  traded: Amounts,
  cutoff: Cutoff,
  now: Moment,
  held: Amounts = Map(),
  is_answer_overdue: Bool = false,
) {
  require @outgoing is none
  claim @outgoing is some(version) and version.number == old @last_number + 1
  claim identical(@delivered, old @delivered)

  // A closed quarter hour is put back or left as it was, and one that's open gets what we traded.
  claim every slot: Slot {
    if not cutoff.leaves_time(slot.start, now) {
      @newest_amount(slot) == (held.get(slot) else (old self).newest_amount(slot))
    }
  }

  claim @outgoing is some(version) and every slot: Slot {
    version.put_back.has(slot) == (held.has(slot) and not cutoff.leaves_time(slot.start, now))
  }

  claim every slot: Slot {
    if cutoff.leaves_time(slot.start, now) { @newest_amount(slot) == amount_in(traded, slot) }
  }

  // However long it's held up, it expires by the cutoff of anything else that it alters.
  claim @outgoing is some(version) and every slot: Slot {
    if @newest_amount(slot) != (old self).newest_amount(slot) and not version.put_back.has(slot) {
      version.valid_until <= slot.start - cutoff.notice
    }
  }

  // The same goes for a rejected amount that it offers again.
  claim @outgoing is some(version) and every slot, _ in held {
    if cutoff.leaves_time(slot.start, now) {
      version.first_rejected is some(first)
        and first <= slot.start
        and version.valid_until <= slot.start - cutoff.notice
    }
  }

  // Only the cutoff of an open quarter hour shortens its life, so putting one back doesn't.
  claim @outgoing is some(version)
    and (version.valid_until == now + 2m or any slot: Slot {
      cutoff.leaves_time(slot.start, now) and version.valid_until == slot.start - cutoff.notice
    })

  // It's a repeat just if an answer is overdue and it changes nothing.
  claim @outgoing is some(version)
    and version.issued_at == now
    and version.is_repeat == (is_answer_overdue and version.changes.is_empty())

  var changes = @unsent(traded, cutoff, now), valid_until = now + lifetime
  for slot, _ in changes { valid_until = min(valid_until, slot.start - cutoff.notice) }

  var put_back = Set<Slot>(), first_rejected: Moment? = none
  for slot, mw in held {
    if cutoff.is_open(slot.start, now) {
      first_rejected = min(slot.start, first_rejected else slot.start)
      valid_until = min(valid_until, slot.start - cutoff.notice)
    } else {
      changes[slot] = mw
      put_back.add(slot)
    }
  }

  @last_number += 1
  @withdrawn = none  // The new one doesn't build on it.
  @outgoing = Version {
    number: @last_number,
    issued_at: now,
    valid_until,
    is_repeat: is_answer_overdue and changes.is_empty(),
    changes,
    put_back,
    first_rejected,
  }
}

// Records that the operator has this version, if it's the outgoing or the withdrawn one.
pub fn History.confirm(edit self, number: Int) {
  claim if (old @withdrawn)?.number != number {
    every slot: Slot { @newest_amount(slot) == (old self).newest_amount(slot) }
  }

  claim if (old self).unconfirmed()?.number == number {
    @was_delivered(number)
  } else {
    identical(self, old self)
  }

  if number != @last_number { return }
  if @outgoing.take() is some(version) { @delivered.push(version) }
  if @withdrawn.take() is some(version) { @delivered.push(version) }
}

// Gives up on this version, if it's the outgoing one. Its number isn't used again.
pub fn History.withdraw(edit self, number: Int) {
  claim identical(@delivered, old @delivered)
  claim if (old @outgoing)?.number == number {
    identical(@withdrawn, old @outgoing)
  } else {
    identical(self, old self)
  }

  if @outgoing?.number == number { @withdrawn = @outgoing.take() }
}

// Whether the version with this number has a series for the partner, even one of zeros.
pub spec fn History.lists(self, number: Int, partner: Partner) -> Bool {
  (any version in @delivered { version.number <= number and version.mentions(partner) })
    or (@unconfirmed() is some(next) and next.number <= number and next.mentions(partner))
}

pub spec fn Version.mentions(self, partner: Partner) -> Bool {
  any slot, _ in @changes { slot.partner == partner }
}

// Returns the partners that a version lists, unless the operator can't have that version.
pub fn History.partners_of(self, number: Int) -> Set<Partner>? {
  claim (result is not none) == (@was_delivered(number) or @unconfirmed()?.number == number)
  claim if result is some(partners) {
    every partner: Partner { partners.has(partner) == @lists(number, partner) }
  }

  var partners = Set<Partner>()
  if (@outgoing else @withdrawn) is some(next) and next.number == number {
    next.add_partners_to(edit partners)
  } else if not @was_delivered(number) {
    return none
  }

  for version in @delivered {
    if version.number <= number { version.add_partners_to(edit partners) }
  }

  partners
}

pub fn Version.add_partners_to(self, edit partners: Set<Partner>) {
  claim every partner: Partner {
    partners.has(partner) == ((old partners).has(partner) or @mentions(partner))
  }

  for slot, _ in @changes { partners.add(slot.partner) }
}

pub fn History.was_delivered(self, number: Int) -> Bool {
  @delivered.any(version => version.number == number)
}
