// How much energy is at stake in a quarter hour.
import ./amounts { Mw }
import ./standings { Standing }

// It's counted in kilowatts for a quarter of an hour. An Int wouldn't do, since a partner can
// declare any Mw.
pub data Energy { kilowatts: i128 }

pub fn energy_of(standing: Standing) -> Energy {
  // It's the larger of the two gaps, without sign.
  claim result.kilowatts >= (standing.traded.units - standing.accepted.units).abs()
  claim result.kilowatts >= (standing.traded.units - partners_kilowatts(standing)).abs()
  claim result.kilowatts == (standing.traded.units - standing.accepted.units).abs()
    or result.kilowatts == (standing.traded.units - partners_kilowatts(standing)).abs()

  theirs: Mw = match standing.declared {
    none => standing.traded
    some(:exact(mw)) => mw
    some(:other(_)) => 0
  }

  Energy { kilowatts: max(gap(standing.traded, standing.accepted), gap(standing.traded, theirs)) }
}

spec fn partners_kilowatts(standing: Standing) -> Int {
  figure = standing.declared else return standing.traded.units
  if figure is :exact(mw) { mw.units } else { 0 }
}

fn gap(a: Mw, b: Mw) -> i128 { (i128(a.units) - b.units).abs() }

pub fn total(parts: [Energy]) -> Energy { Energy { kilowatts: parts.sum(part => part.kilowatts) } }

// Returns the exact MWh. A kilowatt for a quarter of an hour is 0.00025.
pub fn Energy.mwh(self) -> Text {
  "{@kilowatts / 4000}.{Int(@kilowatts % 4000 * 25).zero_pad(5)}".without_trailing_zeros()
}
