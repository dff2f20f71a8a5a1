import ./reports { Figure }

fn energy_with(traded: Mw, accepted: Mw, declared: Figure? = none) -> Energy {
  energy_of(Standing { state: :mismatch, is_open: true, traded, sent: traded, accepted, declared })
}

test "the energy is a quarter of the larger gap" {
  expect energy_with(900, 0).mwh() == "225" and energy_with(-5, 0).mwh() == "1.25"
  expect energy_with(5, 5).mwh() == "0"
  expect energy_with(10, 8, :exact(9)).mwh() == "0.5"
  expect energy_with(10, 8, :exact(-30)).mwh() == "10"
}

test "the energy is exact, and a partner's amount that isn't whole kilowatts counts as 0" {
  parts = [
    energy_with(-10, -10, :exact(-7.5)),
    energy_with(4, 4, :other(each("null", "3.3333"))),
    energy_with(0, 0, :exact(0.001)),
  ]

  expect parts.map(part => part.mwh()) == ["0.625", "1", "0.00025"]
  expect total(parts).mwh() == "1.62525"
}

test "the largest amount that a partner can declare doesn't overflow" {
  huge = energy_with(-1, -1, :exact(Mw.units(Int.max_value())))
  expect total([huge, huge]).mwh() == "4611686018427388.4035"
}
