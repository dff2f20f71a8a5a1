// Amounts of power, by partner and quarter hour.

// Megawatts, exact to the kilowatt. We receive a positive amount, and deliver a negative one.
pub type Mw = Decimal(3)

// A partner's code, as the operator spells it.
pub type Partner = Text where not it.is_empty(), "can't be blank"

// One partner's share of the quarter hour that begins at `start`.
pub data Slot { partner: Partner, start: Moment }

// A slot that isn't listed has no exchange.
pub type Amounts = Map<Slot, Mw>

pub fn amount_in(amounts: Amounts, slot: Slot) -> Mw { amounts.get(slot) else 0 }

pub fn apply(edit totals: Amounts, changes: Amounts) {
  claim every slot: Slot {
    amount_in(totals, slot) == (changes.get(slot) else amount_in(old totals, slot))
  }

  claim every slot: Slot {
    totals.has(slot) == (changes.has(slot) or (old totals).has(slot))
  }

  for slot, mw in changes { totals[slot] = mw }
}

// Returns the changes that turn `was` into `wanted`.
pub fn differences(was: Amounts, wanted: Amounts) -> Amounts {
  claim every slot: Slot { result.has(slot) == differs(was, wanted, slot) }
  claim every slot, mw in result { mw == amount_in(wanted, slot) }

  var changes = Amounts()
  for slot, mw in wanted {
    invariant every other: Slot {
      changes.has(other)
        == (differs(was, wanted, other) and wanted.has(other) and not _rest.has(other))
    }

    if mw != amount_in(was, slot) { changes[slot] = mw }
  }

  for slot, mw in was {
    invariant every other: Slot {
      changes.has(other)
        == (differs(was, wanted, other) and (wanted.has(other) or not _rest.has(other)))
    }

    if mw != 0 and not wanted.has(slot) { changes[slot] = 0 }
  }

  changes
}

pub spec fn differs(a: Amounts, b: Amounts, slot: Slot) -> Bool {
  amount_in(a, slot) != amount_in(b, slot)
}
