import ./samples { at, day_of, today, zone_named }

fn count_on(date: Str, zone_name: Str) -> Int { day_of(date, zone_name).quarters().size }

test count_on {
  "2027-03-01", "Europe/Berlin"       => 96
  "2027-03-28", "Europe/Berlin"       => 92
  "2027-10-31", "Europe/Berlin"       => 100
  "2024-03-10", "America/Havana"      => 92   // Midnight is skipped.
  "2024-11-03", "America/Havana"      => 100  // Midnight comes twice.
  "2024-04-07", "Australia/Lord_Howe" => 98   // The clocks move by half an hour.
  "2024-10-06", "Australia/Lord_Howe" => 94
  "2028-02-29", "Asia/Kathmandu"      => 96
  "2400-03-26", "Europe/Berlin"       => 92
}

test "every quarter hour of a year is in exactly one day, which is its local date" {
  market = zone_named(each("Europe/Berlin", "America/Santiago", "Australia/Lord_Howe"))
  first = Day(day_of("2027-01-01").date, market)
  var expected = first.start
  for date in first.date.through(day_of("2027-12-31").date) {
    for start in Day(date, market).quarters() {
      expect start == expected and market.to_local(start).date == date
      expected += 15m
    }
  }

  expect expected - first.start == 24h * 365
}

test "intervals count from 1" {
  day = day_of(today)
  expect day.start_of_interval(1) == at("00:00") and day.start_of_interval(96) == at("23:45")
  expect day.start_of_interval(each(Int.min_value(), 0, 97)) is none
}

test "a day has no interval after its last" {
  (date, count) = each(("2027-03-28", 92), ("2027-10-31", 100))
  day = day_of(date)
  expect day.start_of_interval(count) == day.end - 15m and day.start_of_interval(count + 1) is none
}
