import ./samples { date, lift, nights_at_10, schedule_for, tariff }

test "leaving just before a perk is earned costs no more than staying to earn it" {
  schedule = schedule_for(nights_at_10, [lift(150, "2026-01-02", "2026-01-31")])
  early = schedule.quote(date("2026-01-11"))
  expect early.retained == 100 + 150 and early.cap is none

  close = schedule.quote(date("2026-01-30"))
  expect close.mix.cost == 290 and close.perk_charges == 150
  expect close.retained == 300 and close.cap == :later_date(date("2026-01-31"))
  expect schedule.quote(date("2026-01-31")).retained == 300
}

test "perks don't take the total above the annual price" {
  quote = schedule_for(nights_at_10, [lift(5000, "2026-01-01")]).quote(date("2026-01-01"))
  expect quote.retained == 1000 and quote.refund == 0 and quote.cap == :annual_price
}

test "a waiver names the first of the later dates that cost the least" {
  // Every date in the week after the perk is earned costs two weeks.
  perks: List<Perk> = [lift(500, "2026-01-01", "2026-01-10")]
  schedule = schedule_for([tariff(:weekly, 100)], perks)
  expect schedule.quote(date("2026-01-02")).cap == :later_date(date("2026-01-10"))
}

test "a waiver names the annual price if a later date is no lower" {
  quote =
    schedule_for(nights_at_10, [lift(5000, "2026-01-01", "2026-04-11")]).quote(date("2026-01-02"))
  expect quote.retained == 1000 and quote.cap == :annual_price
}

test "a perk that's dated after leaving doesn't take away a waiver" {
  perks: List<Perk> = [lift(150, "2026-01-02", "2026-01-31"), lift(200, "2026-01-31")]
  quote = schedule_for(nights_at_10, perks).quote(date("2026-01-30"))
  expect quote.retained == 300 and quote.cap == :later_date(date("2026-01-31"))
}
