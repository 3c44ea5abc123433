import ./samples { date, nights_and_weeks, schedule_for, season, tariff }

test "a date outside the contract's year is refused" {
  expect schedule_for(nights_and_weeks).quote(date("2025-12-31")) fails :before_start(_)
  expect schedule_for(nights_and_weeks)
    .quote(date(each("2027-01-01", "9999-12-31"))) fails :not_early(_)
}

test "a night with no tariff only matters once it has been held" {
  january = Tariff { ..tariff(:monthly, 300), season: season("2026-01-01", "2026-01-31") }
  short = schedule_for([january])
  expect short.quote(date("2026-02-01")).refund == 700
  expect short.quote(date(each("2026-02-02", "2026-08-01"))) fails :no_tariff(Night {
    date: Date { year: 2026, month: 2, day: 1 },
    ..,
  })
}
