import ./samples { change, contract, date, lift, nights_at_10, schedule_for, tariff }

test "a perk is charged from the day that it's used" {
  schedule = schedule_for(nights_at_10, [lift(150, "2026-01-11")])
  expect schedule.quote(date("2026-01-10")).retained == 90
  expect schedule.quote(date("2026-01-11")).retained == 100 + 150
}

test "a perk is free from the day that it's earned" {
  schedule = schedule_for(nights_at_10, [lift(5, "2026-01-02", "2026-01-21")])
  expect schedule.quote(date("2026-01-20")).perk_charges == 5
  expect schedule.quote(date("2026-01-21")).perk_charges == 0
}

test "leaving just before a perk is earned costs no more than staying to earn it" {
  schedule = schedule_for(nights_at_10, [lift(150, "2026-01-02", "2026-01-31")])
  early = schedule.quote(date("2026-01-11"))
  expect early.retained == 100 + 150 and early.cap is none

  close = schedule.quote(date("2026-01-30"))
  expect close.mix.cost == 290 and close.perk_charges == 150
  expect close.retained == 300 and close.cap == :later_date(date("2026-01-31"))
  expect schedule.quote(date("2026-01-31")).retained == 300
}

test "perks don't take the total above the annual price" {
  quote = schedule_for(nights_at_10, [lift(5000, "2026-01-01")]).quote(date("2026-01-01"))
  expect quote.retained == 1000 and quote.refund == 0 and quote.cap == :annual_price
}

test "a perk has to be used in the contract's year" {
  expect schedule_for(nights_at_10, [
    lift(150, each("2025-12-31", "2027-01-01")),
  ]) fails :perk_outside_contract(_)
}

test "a perk can't be earned before the contract's first night" {
  too_soon = lift(each(0, 150), "2026-12-31", each("2025-12-31", "0000-01-01"))
  expect schedule_for(nights_at_10, [lift(5, "2026-01-02"), too_soon]) fails :earned_before_start(
    "lift",
    on,
  ) and on == too_soon.earned_on
}

test "a perk may be earned before it's used, or long after the contract ends" {
  (earned_on, charge): (Str, Money) =
    each(("2026-01-01", 0), ("2026-01-31", 0), ("9999-12-31", 150))
  quote = schedule_for(nights_at_10, [lift(150, "2026-02-01", earned_on)]).quote(date("2026-02-01"))
  expect quote.perk_charges == charge
}

test "perks that are too costly to add up are refused" {
  expect schedule_for(nights_at_10, [
    lift(max_price, "2026-02-01"),
    lift(0.01, "2026-03-01"),
  ]) fails :perks_too_costly
}

test "the limit on perks is for those that are owed on the same date" {
  second = lift(max_price, "2026-03-01")
  one_at_a_time = schedule_for(nights_at_10, [lift(max_price, "2026-02-01", "2026-03-01"), second])
  expect one_at_a_time.quote(date(each("2026-02-28", "2026-03-01"))).perk_charges == max_price
  expect schedule_for(nights_at_10, [
    lift(0.01, "2026-02-01", "2026-03-02"),
    second,
  ]) fails :perks_too_costly
}

test "a waiver names the first of the later dates that cost the least" {
  // Every date in the week after the perk is earned costs two weeks.
  perks: List<Perk> = [lift(500, "2026-01-01", "2026-01-10")]
  schedule = schedule_for([tariff(:weekly, 100)], perks)
  expect schedule.quote(date("2026-01-02")).cap == :later_date(date("2026-01-10"))
}

test "a waiver names the annual price if a later date is no lower" {
  quote =
    schedule_for(nights_at_10, [lift(5000, "2026-01-01", "2026-04-11")]).quote(date("2026-01-02"))
  expect quote.retained == 1000 and quote.cap == :annual_price
}

test "a perk that's dated after leaving doesn't take away a waiver" {
  perks: List<Perk> = [lift(150, "2026-01-02", "2026-01-31"), lift(200, "2026-01-31")]
  quote = schedule_for(nights_at_10, perks).quote(date("2026-01-30"))
  expect quote.retained == 300 and quote.cap == :later_date(date("2026-01-31"))
}

fn lift_by_the_meter(price_per_meter: Price, used_on: Str, earned_on: Str? = none) -> Perk {
  Perk { ..lift(0, used_on, earned_on), price: none, price_per_meter }
}

// The boat is 10 m long, and 12.5 m from 1 February.
fn with_longer_boat(perks: [Perk]) -> Schedule {
  changes: List<Change> = [change("2026-02-01", "A1", 12.5)]
  Schedule(Contract { ..contract("2026-01-01"), changes, perks }, nights_at_10)
}

test "a perk is charged on the boat for the night of its use, counting a change on that date" {
  schedule = with_longer_boat([
    lift_by_the_meter(20, "2026-02-01"),
    lift(60, "2026-01-05"),
    lift_by_the_meter(20, "2026-01-31"),
  ])

  expect schedule.perks.map(priced => priced.price) == [250, 60, 200]
  expect schedule.perks.map(priced => priced.charged_length) == [12.5, none, 10]
  expect schedule.quote(date("2026-01-31")).perk_charges == 260
  expect schedule.quote(date(each("2026-02-01", "2026-03-01"))).perk_charges == 510
}

test "a perk's payment has to be within the limit for its own boat, even if it's never owed" {
  expect with_longer_boat([lift_by_the_meter(100_000_000_000, "2026-01-31")]).perks[0].price
    == max_price

  never_owed = lift_by_the_meter(100_000_000_000, "2026-02-01", "2026-01-01")
  expect with_longer_boat([never_owed]) fails :perk_too_large("lift", :payment)
}

test "payments by the meter count toward the limit on the perks that are owed" {
  perks = [lift_by_the_meter(100_000_000_000, "2026-01-31"), lift(0.01, "2026-03-01")]
  expect with_longer_boat(perks) fails :perks_too_costly
}
