import ./samples { date, season, tariff }

fn night(on: Str, boat_length: BoatLength = 10, berth: Str = "A1") -> Night {
  Night { date: date(on), berth, boat_length }
}

test "a season includes its first and last nights, and no others" {
  summer = Tariff { ..tariff(:nightly, 40), season: season("2026-04-01", "2026-09-30") }
  expect summer.permits(night(each("2026-04-01", "2026-09-30")))
  expect not summer.permits(night(each("2026-03-31", "2026-10-01", "2027-06-01")))
}

test "a range of lengths includes both of its ends" {
  medium = Tariff { ..tariff(:nightly, 40), min_length: 8, max_length: 12 }
  expect medium.permits(night("2026-06-01", 8)) and medium.permits(night("2026-06-01", 12))
  expect not medium.permits(night("2026-06-01", 7.99))
  expect not medium.permits(night("2026-06-01", 12.01))
}

test "a tariff that lists berths is only for those" {
  inner = Tariff { ..tariff(:nightly, 40), berths: ["A1", "A2"] }
  expect inner.permits(night("2026-06-01", berth: "A2"))
  expect not inner.permits(night("2026-06-01", berth: "B1"))
  expect tariff(:nightly, 40).permits(night("2026-06-01", berth: "B1"))
}

test "only the case of the letters A to Z is ignored in a berth's name" {
  inner = Tariff { ..tariff(:nightly, 40), berths: ["Az1", "Ö2", "[k]"] }
  expect inner.permits(night("2026-06-01", berth: each("az1", "AZ1", "aZ1", "Ö2", "[K]")))

  // U+212A is the kelvin sign, whose lower case is k.
  for berth in ["Az1 ", "Az 1", "Az01", "Az", "", "ö2", "O2", "\{k}", "[\u{212A}]"] {
    expect not inner.permits(night("2026-06-01", berth: berth))
  }
}

test "a month follows the calendar" {
  (first, last, next) = each(
    ("2026-01-15", "2026-02-14", "2026-02-15"),
    ("2026-02-01", "2026-02-28", "2026-03-01"),
    ("2026-01-31", "2026-02-27", "2026-02-28"),
    ("2028-01-31", "2028-02-28", "2028-02-29"),
    ("2026-12-10", "2027-01-09", "2027-01-10"),
    ("2026-11-30", "2026-12-30", "2026-12-31"),
    ("2026-12-30", "2027-01-29", "2027-01-30"),
    ("2027-02-28", "2027-03-30", "2027-03-31"),
    ("2028-02-28", "2028-03-27", "2028-03-28"),
    ("2028-02-29", "2028-03-30", "2028-03-31"),
  )
  expect fits_in_a_month(date(first), date(last))
  expect not fits_in_a_month(date(first), date(next))
}

expect fits_in_a_month(date("9999-12-01"), date("9999-12-31"))
