import ./samples { amounts_at, at, slot_at, usual_cutoff }

fn after_first_version() -> History {
  var history = History()
  history.issue(amounts_at([("10:00", 5), ("10:15", 5)]), usual_cutoff, at("09:00"))
  history.confirm(1)
  history
}

test "a later version repeats a closed quarter hour, and changes an open one" {
  var history = after_first_version()
  history.issue(
    amounts_at([("10:00", 8), ("10:15", 8)]),
    usual_cutoff,
    at(each("09:44:30", "09:45", "09:59:29")),
  )
  expect history.newest_amounts() == amounts_at([("10:00", 5), ("10:15", 8)])
}

test "a canceled trade is zeroed only where there's still time" {
  var history = after_first_version()
  history.issue(Amounts(), usual_cutoff, at("09:50"))
  expect history.newest_amounts() == amounts_at([("10:00", 5), ("10:15", 0)])
}

test "a version expires at the first cutoff that it races" {
  var history = after_first_version()
  history.issue(amounts_at([("10:15", 8), ("10:00", 8)]), usual_cutoff, at("09:44"))
  version = history.outgoing else panic("it was just issued")
  expect version.valid_until == at("09:45") and history.delivered[0].valid_until == at("09:02")
  expect version.can_arrive_in_time(usual_cutoff, at("09:44:29"))
  expect not version.can_arrive_in_time(usual_cutoff, at("09:44:30"))
}

test "a rejected amount races its cutoff while it's open, and not once it's put back" {
  (clock, mw, valid_until) = each(("09:44", Mw.units(5000), "09:45"), ("09:44:30", 3, "09:46:30"))
  var history = after_first_version()
  history.issue(history.newest_amounts(), usual_cutoff, at(clock), amounts_at([("10:00", 3)]))
  version = history.outgoing else panic("it was just issued")
  expect history.newest_amounts() == amounts_at([("10:00", mw), ("10:15", 5)])
  expect version.valid_until == at(valid_until)
  expect version.can_arrive_in_time(usual_cutoff, at(valid_until) - 31s)
  expect version.can_arrive_in_time(Cutoff { notice: 20m }, at(clock)) == (mw == 3)
}

test "after a version that never arrived, the next has a new number and builds on what did" {
  var history = after_first_version()
  traded = amounts_at([("10:00", 8), ("10:15", 8)])
  history.issue(traded, usual_cutoff, at("09:44"))
  history.withdraw(2)
  history.issue(traded, usual_cutoff, at("09:46"))
  history.confirm(2)
  history.withdraw(2)
  expect history.outgoing?.number == 3 and history.delivered.size == 1
  expect history.newest_amounts() == amounts_at([("10:00", 5), ("10:15", 8)])
}

test "word of the newest version is believed, even if it was given up" (sent: List<(Mw, Bool)>) {
  var history = after_first_version()
  for (mw, is_given_up) in sent {
    traded = amounts_at([("10:00", mw), ("10:15", 5)])
    history.issue(traded, usual_cutoff, at("09:00"))
    number = history.last_number
    if is_given_up { history.withdraw(number) } else { history.confirm(number) }

    var told = copy history
    told.confirm(number)
    expect told.was_delivered(number) and told.newest_amounts() == traded
  }
}
