import ./samples { change, contract, date, lift, season, tariff }

// A contract for 2026 at 1,000 with nights at 1, and changes that aren't listed in order.
fn noted(leaving: Str, perks: [Perk], leaving_fee_percent: Percent? = none) -> Date? {
  changes = ["2026-12-31", "2026-03-01", "2026-06-01"].map(on => change(on, "B2", 10))
  agreed = Contract { ..contract("2026-01-01", 1000), changes, perks, leaving_fee_percent }
  Schedule(agreed, [tariff(:nightly, 1)]).quote(date(leaving)).later_changes_from
}

test "a quote has the earliest change on or after its leaving date" {
  expect noted(each("2026-01-01", "2026-03-01"), [], 10) == date("2026-03-01")
  expect noted("2026-03-02", [], 10) == date("2026-06-01")
  expect noted("2026-12-31", [], 10) == date("2026-12-31")
}

test "a later change is noted while a perk isn't earned, even a free one" {
  perks = [lift(each(0, 150), "2026-02-01", "2026-02-10")]
  expect noted(each("2026-02-01", "2026-02-09"), perks) == date("2026-03-01")
  expect noted(each("2026-01-31", "2026-02-10"), perks) is none
}

test "a later change isn't noted for a fee that comes to 0.00" {
  expect noted("2026-01-01", [], 0) is none
  expect noted("2026-01-01", [], 0.01) == date("2026-03-01")
  expect noted("2026-12-31", [], 0.01) is none
}

test "missing tariffs are noted if free nights would lower the fee by enough" {
  january = Tariff { ..tariff(:nightly, 20), season: season("2026-01-01", "2026-01-31") }
  agreed = Contract { ..contract("2026-01-01", 3650), leaving_fee_percent: 10 }
  schedule = Schedule(agreed, [january])

  // Staying until the last date would cost January's 620, and a fee of 1.
  expect schedule.quote(date("2026-01-14")).retained == 612
  expect schedule.quote(date("2026-01-14")).missing_tariffs_from is none
  expect schedule.quote(date("2026-01-15")).missing_tariffs_from == date("2026-02-01")
}
