import ./samples { date, lift, lift_by_the_meter, nights_at_10, schedule_for, with_longer_boat }

test "a perk is charged from the day that it's used" {
  schedule = schedule_for(nights_at_10, [lift(150, "2026-01-11")])
  expect schedule.quote(date("2026-01-10")).retained == 90
  expect schedule.quote(date("2026-01-11")).retained == 100 + 150
}

test "a perk is free from the day that it's earned" {
  schedule = schedule_for(nights_at_10, [lift(5, "2026-01-02", "2026-01-21")])
  expect schedule.quote(date("2026-01-20")).perk_charges == 5
  expect schedule.quote(date("2026-01-21")).perk_charges == 0
}

test "a perk is charged on the boat for the night of its use, counting a change on that date" {
  schedule = with_longer_boat([
    lift_by_the_meter(20, "2026-02-01"),
    lift(60, "2026-01-05"),
    lift_by_the_meter(20, "2026-01-31"),
  ])

  expect schedule.perks.map(priced => priced.price) == [250, 60, 200]
  expect schedule.perks.map(priced => priced.charged_length) == [12.5, none, 10]
  expect schedule.quote(date("2026-01-31")).perk_charges == 260
  expect schedule.quote(date(each("2026-02-01", "2026-03-01"))).perk_charges == 510
}
