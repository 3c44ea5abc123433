import ./samples { change, contract, date }

test "a contract runs for a calendar year" {
  (starts, last_night, count) = each(
    ("2026-04-01", "2027-03-31", 365),
    ("2027-04-01", "2028-03-31", 366),
    ("2028-02-29", "2029-02-27", 365),
    ("9998-12-31", "9999-12-30", 365),
  )
  nights = contract(starts).nights()
  expect nights.size == count
  expect nights[0].date == date(starts) and nights[count - 1].date == date(last_night)
}

test "each night has the latest change, whatever order they're listed in" {
  changes: List<Change> = [change("2026-01-04", "C3", 14), change("2026-01-02", "B2", 10)]
  nights = Contract { ..contract("2026-01-01"), changes }.nights()
  expect nights[..5].map(night => "{night.berth} {night.boat_length}")
    == ["A1 10.00", "B2 10.00", "B2 10.00", "C3 14.00", "C3 14.00"]
}
