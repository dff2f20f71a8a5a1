// Amounts of power, by partner and quarter hour.

// Megawatts, exact to the kilowatt. We receive a positive amount, and deliver a negative one.
pub type Mw = Decimal(3)

// A partner's code, as the operator spells it.
pub type Partner = Text where not it.is_empty(), "can't be blank"

// One partner's share of the quarter hour that begins at `start`.
pub data Slot { partner: Partner, start: Moment }

// A slot that isn't listed has no exchange.
pub type Amounts = Map<Slot, Mw>

pub fn amount_in(amounts: Amounts, slot: Slot) -> Mw { amounts.get(slot) else 0 }
