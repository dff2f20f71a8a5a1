import ./samples { at }

test "a shorter notice applies only to the quarter hours that were still open" {
  cutoff = Cutoff { notice: 1h }.changed_to(30m, at("09:00")).changed_to(5m, at("09:01"))
  expect not cutoff.is_open(at("10:00"), at("09:01"))
  expect cutoff.is_open(at("10:15"), at("10:09:29"))
  expect not cutoff.is_open(at("10:15"), at("10:09:30"))
}

test "a run whose clock was a year ahead doesn't close the year" {
  wrong_time = at("09:00") + 24h * 365
  unchanged = Cutoff { notice: 15m }.changed_to(15m, wrong_time).changed_to(15m, at("09:00"))
  expect unchanged.is_open(at("09:30"), at("09:00"))

  shortened = Cutoff { notice: 1h }.changed_to(15m, wrong_time).changed_to(15m, at("09:00"))
  expect shortened.is_open(at("09:15") + 24h, at("09:00"))
}
