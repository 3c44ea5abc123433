import ./samples { change, contract, date, tariff }

test "a contract runs for a calendar year" {
  (starts, last_night, count) = each(
    ("2026-04-01", "2027-03-31", 365),
    ("2027-04-01", "2028-03-31", 366),
    ("2028-02-29", "2029-02-27", 365),
    ("9998-12-31", "9999-12-30", 365),
  )
  nights = contract(starts).nights()
  expect nights.size == count
  expect nights[0].date == date(starts) and nights[count - 1].date == date(last_night)
}

test "each night has the latest change, whatever order they're listed in" {
  changes: List<Change> = [change("2026-01-04", "C3", 14), change("2026-01-02", "B2", 10)]
  nights = Contract { ..contract("2026-01-01"), changes }.nights()
  expect nights[..5].map(night => "{night.berth} {night.boat_length}")
    == ["A1 10.00", "B2 10.00", "B2 10.00", "C3 14.00", "C3 14.00"]
}

test "a change has to be on one of the contract's nights" {
  inside = change(each("2026-01-01", "2026-12-31"), "B2", 10)
  Contract { ..contract("2026-01-01"), changes: [inside] }.check_dates_and_berths()

  outside = change(each("2025-12-31", "2027-01-01"), "B2", 10)
  expect Contract {
    ..contract("2026-01-01"),
    changes: [outside],
  }.check_dates_and_berths() fails :change_outside_contract(_)
}

test "two changes on one date are refused" {
  changes: List<Change> = [change("2026-05-01", "B2", 10), change("2026-05-01", "C3", 10)]
  expect Contract {
    ..contract("2026-01-01"),
    changes,
  }.check_dates_and_berths() fails :two_changes_on(_)
}

// These are the characters that Unicode gives the property White_Space.
fn is_white_space(code: Int) -> Bool {
  code is 0x09..=0x0D | 0x20 | 0x85 | 0xA0 | 0x1680 | 0x2000..=0x200A
    or code is 0x2028 | 0x2029 | 0x202F | 0x205F | 0x3000
}

test "white space is refused at either end of a berth's name, and no other character is" {
  for code in 0..=0x10FFFF {
    letter = Char.of(u32(code)) else continue
    expect is_trimmed("{letter}A7") != is_white_space(code)
    expect is_trimmed("A7{letter}") != is_white_space(code)
    expect is_trimmed("A{letter}7")
  }
}

test "a berth with white space at an end is refused wherever it's listed, even if it's not held" {
  berth = each("A7 ", "\tA7", "A7\u{3000}", " ")
  (agreed, first_night) = (contract("2026-01-01"), "2026-01-01")
  replaced = Contract { ..agreed, berth, changes: [change(first_night, "A1", 10)] }
  moved = Contract { ..agreed, changes: [change("2026-12-31", berth, 10)] }
  expect Schedule(each(replaced, moved), []) fails :untrimmed_berth(named) and named == berth

  unused = Tariff { ..tariff(:weekly, 180), berths: ["B1", berth] }
  expect Schedule(agreed, [tariff(:nightly, 40), unused]) fails :untrimmed_tariff_berth(
    "weekly",
    listed,
  ) and listed == berth
}

test "a berth's name may have spaces inside it, or be empty" {
  berth = each("Pier 7", "Pier\u{A0}7", "")
  inner = Tariff { ..tariff(:nightly, 40), berths: [berth] }
  schedule = Schedule(Contract { ..contract("2026-01-01"), berth }, [inner])
  expect schedule.quote(date("2026-01-02")).retained == 40
}
