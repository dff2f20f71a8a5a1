import ./samples { day_of, slot_at, today, trade_file }

test "purchases and sales are netted exactly, for each partner" {
  trades = parse(trade_file([
    "1,ALPHA,buy,2027-01-09T10:00:00+01:00,2027-01-09T10:30:00+01:00,0.3",
    "2, ALPHA ,sell,2027-01-09T09:15:00Z,2027-01-09T09:45:00Z,0.1",
    "3,BETA,buy,2027-01-09T10:00:00+01:00,2027-01-09T10:15:00+01:00,7",
  ]))
  totals = net(trades, day_of(today))
  expect totals.size == 4 and totals[slot_at("10:00", "BETA")] == 7
  expect totals[slot_at("10:00")] == 0.3
  expect totals[slot_at("10:15")] == 0.2
  expect totals[slot_at("10:30")] == -0.1
}

test "a long trade fills each day, however many quarter hours that has" {
  trades = parse(trade_file(["1,ALPHA,buy,2027-01-01T00:00:00Z,9999-01-01T00:00:00Z,5"]))
  expect net(trades, day_of("2026-12-31", "UTC")).is_empty()
  expect net(trades, day_of("2027-03-28")).size == 92
  expect net(trades, day_of("2027-10-31")).size == 100
}

test "the offset tells the two half past twos apart" {
  day = day_of("2027-10-31")
  trades = parse(trade_file(["1,A,buy,2027-10-31T02:30:00+01:00,2027-10-31T02:45:00+01:00,5"]))
  expect net(trades, day).keys() is [slot] and slot.start == day.start_of_interval(15)
}

fn complaint(text: Str) -> Text {
  _ = parse(text) catch e { return e.reason }
  ""
}

fn complaint_of(id: Str, partner: Str, side: Str, end: Str, mw: Str) -> Text {
  complaint(trade_file(["{id},{partner},{side},2027-01-09T10:00:00Z,2027-01-09T{end},{mw}"]))
}

test complaint_of {
  "1", "A", "buy", "11:00:00Z", "10000000" => ""
  "", "A", "buy", "11:00:00Z", "1"         => `trade "" has no id`
  "1", "A", "buy", "10:00:00Z", "1"        => `trade "1" has to end after it starts`
  "1", "A", "buy", "10:20:00Z", "1"        => `trade "1" has to start and end on a quarter hour`
}

test "a trade that starts inside a quarter hour is refused" {
  expect complaint(trade_file(["1,A,buy,2027-01-09T10:05:00Z,2027-01-09T11:00:00Z,1"]))
    == `trade "1" has to start and end on a quarter hour`
}

test "a bad cell is reported by its line and column" {
  for (column, message) in [
    ("partner", complaint_of("1", "", "buy", "11:00:00Z", "1")),
    ("side", complaint_of("1", "A", "lend", "11:00:00Z", "1")),
    ("end", complaint_of("1", "A", "buy", "11:00:00", "1")),
    ("mw", complaint_of("1", "A", "buy", "11:00:00Z", each("", "-1", "0.0001", "10000000.001"))),
  ] {
    expect message.contains("line 2") and message.contains(column)
  }
}

test "a file that's unfinished or repeats a trade is refused, but one with no trades is fine" {
  line = "1,A,buy,2027-01-09T10:00:00Z,2027-01-09T11:00:00Z,125"
  expect complaint(trade_file([line, line])) == `trade "1" is listed twice`
  expect complaint(trade_file([line]).trim_suffix("5\n")).contains("unfinished")
  expect complaint("").contains("unfinished")
  expect complaint("\n") != "" and complaint("export failed\n") != ""
  expect parse(trade_file([])).is_empty()
}
