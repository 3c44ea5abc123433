import ./samples {
  change, contract, date, nights_and_weeks, schedule_for, season, tariff, tariff_by_the_meter,
}

test "the refund is the annual price less the stays" {
  quote = schedule_for(nights_and_weeks).quote(date("2026-01-09"))
  expect quote.nights_held == 8 and quote.retained == 220 and quote.refund == 780
}

test "leaving on the first day refunds everything, even with no tariffs" {
  expect schedule_for([]).quote(date("2026-01-01")).refund == 1000
}

test "no more than the annual price is kept" {
  quote = schedule_for(nights_and_weeks).quote(date("2026-12-31"))
  expect quote.mix.cost == 9360 and quote.retained == 1000 and quote.refund == 0
}

test "a date outside the contract's year is refused" {
  expect schedule_for(nights_and_weeks).quote(date("2025-12-31")) fails :before_start(_)
  expect schedule_for(nights_and_weeks)
    .quote(date(each("2027-01-01", "9999-12-31"))) fails :not_early(_)
}

test "a night with no tariff only matters once it has been held" {
  january = Tariff { ..tariff(:monthly, 300), season: season("2026-01-01", "2026-01-31") }
  short = schedule_for([january])
  expect short.quote(date("2026-02-01")).refund == 700
  expect short.quote(date(each("2026-02-02", "2026-08-01"))) fails :no_tariff(Night {
    date: Date { year: 2026, month: 2, day: 1 },
    ..,
  })
}

test "a contract with a slip in it has no schedule" {
  changes: List<Change> = [change("2025-05-01", "B2", 10)]
  expect Schedule(
    Contract { ..contract("2026-01-01"), changes },
    [],
  ) fails :change_outside_contract(_)
}

test "a tariff's payment has to be within the limit for the longest boat, even if it's never used" {
  unused = Tariff {
    ..tariff_by_the_meter(:monthly, 100_000_000_000),
    season: season("2020-01-01", "2020-01-31"),
    max_length: 5,
  }

  _ = Schedule(contract("2026-01-01"), [unused])

  changes: List<Change> = [change(each("2026-01-01", "2026-12-31"), "A1", 10.01)]
  longer = Contract { ..contract("2026-01-01"), changes }
  expect Schedule(longer, [tariff(:nightly, 40), unused]) fails :tariff_too_large(
    "monthly",
    :payment,
  )
}

test "a boat that's replaced on the first night doesn't count toward that limit" {
  changes: List<Change> = [change("2026-01-01", "A1", 10)]
  replaced = Contract { ..contract("2026-01-01"), boat_length: 20, changes }
  schedule = Schedule(replaced, [tariff_by_the_meter(:monthly, 100_000_000_000)])
  expect schedule.quote(date("2026-01-02")).mix.cost == max_price
}
