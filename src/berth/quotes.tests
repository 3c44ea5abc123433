import ./samples { date, nights_and_weeks, schedule_for }

test "the refund is the annual price less the stays" {
  quote = schedule_for(nights_and_weeks).quote(date("2026-01-09"))
  expect quote.nights_held == 8 and quote.retained == 220 and quote.refund == 780
}

test "leaving on the first day refunds everything, even with no tariffs" {
  expect schedule_for([]).quote(date("2026-01-01")).refund == 1000
}

test "no more than the annual price is kept" {
  quote = schedule_for(nights_and_weeks).quote(date("2026-12-31"))
  expect quote.mix.cost == 9360 and quote.retained == 1000 and quote.refund == 0
}
