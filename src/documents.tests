import ./samples { amounts_at, at, day_of, today, usual_cutoff }

test "a document has the whole day, even for a partner whose trades are gone" {
  var history = History()
  day = day_of(today)
  history.issue(amounts_at([("23:45", -1.5)]), usual_cutoff, at("09:00"))
  expect json.encode(outgoing_document(day, history) else panic("it was just issued"))
    == `{"day":"2027-01-09","version":1,"start":"2027-01-08T23:00:00.000Z",`
      + `"valid_until":"2027-01-09T08:02:00.000Z","series":[{"partner":"ALPHA","mw":[`
      + "0.000,".repeat(95)
      + `-1.500]}]}`

  history.confirm(1)
  expect outgoing_document(day, history) is none
  history.issue(Amounts(), usual_cutoff, at("09:01"))
  expect outgoing_document(day, history)?.series
    == [Series { partner: "ALPHA", mw: List.filled(96, Mw.units(0)) }]
}
