import ./by_hand { fee }
import ./samples { contract, date, lift, season, tariff }

test "a fee is a percentage of the part of the year that's left" {
  expect leaving_fee(10, 4800, 243, 365) == 319.56
  expect leaving_fee(10, 4800, 243, 366) == 318.69
  expect leaving_fee(10, 4800, 365, 365) == 480
  expect leaving_fee(0, 4800, 365, 365) == 0
}

test "a fee is rounded once, with half a cent going up" {
  expect leaving_fee(10, 4800.1, 183, 366) == 240.01
  expect leaving_fee(10, 4800.09, 183, 366) == 240

  // Rounding either the percentage or the part of the year first would make this a cent.
  expect leaving_fee(50, 0.01, 183, 366) == 0
}

test "a fee is exact for the highest annual price" {
  expect leaving_fee(49.99, max_price, 362, 365) == 495_791_232_876.71
  expect leaving_fee(100, max_price, 366, 366) == max_price
  expect leaving_fee(100, 999_999_999_999.99, 183, 366) == 500_000_000_000
}

test "a fee matches the one that's worked out by hand" (percent: Percent, price: Price) {
  agreed = Contract { ..contract("2026-01-01", price), leaving_fee_percent: percent }
  year = each(365, 366)
  for left in 1..=year {
    expect leaving_fee(percent, price, left, year) == fee(agreed, left, year)
  }
}

// A contract for 2026 at 3,650, so that a fee of 10% is 1.00 for each night that's left.
fn with_fee(percent: Percent?, tariffs: [Tariff], perks: [Perk] = []) -> Schedule {
  Schedule(
    Contract { ..contract("2026-01-01", 3650), perks, leaving_fee_percent: percent },
    tariffs,
  )
}

test "the fee is retained beside the stays and the perks" {
  quote = with_fee(10, [tariff(:nightly, 20)], [lift(150, "2026-01-02")]).quote(date("2026-01-11"))
  expect quote.nights_left == 355 and quote.leaving_fee == 355
  expect quote.retained == 200 + 150 + 355 and quote.cap is none
}

test "there's no fee without a percentage" {
  quote = with_fee(none, [tariff(:nightly, 20)]).quote(date("2026-01-11"))
  expect quote.leaving_fee == 0 and quote.retained == 200
}

test "the fee doesn't take the total above the annual price" {
  quote = with_fee(100, [tariff(:nightly, 20)]).quote(date("2026-01-11"))
  expect quote.leaving_fee == 3550 and quote.waived == 100 and quote.cap == :annual_price
  expect quote.refund == 0
}

test "leaving partway through a month costs no more than staying to its end" {
  schedule = with_fee(10, [tariff(:monthly, 300)])
  partway = schedule.quote(date("2026-01-11"))
  expect partway.leaving_fee == 355 and partway.waived == 21
  expect partway.cap == :later_date(date("2026-02-01"))
  expect partway.refund == schedule.quote(date("2026-02-01")).refund
}

test "staying on to earn a perk is priced with that date's fee" {
  schedule = with_fee(10, [tariff(:nightly, 20)], [lift(150, "2026-01-02", "2026-01-13")])
  quote = schedule.quote(date("2026-01-11"))
  expect quote.retained == 240 + 353 and quote.cap == :later_date(date("2026-01-13"))
}

test "the fee brings forward the day that the refund runs out" {
  expect with_fee(none, [tariff(:nightly, 20)]).refund_runs_out() == date("2026-07-03")
  expect with_fee(10, [tariff(:nightly, 20)]).refund_runs_out() == date("2026-06-23")
  expect with_fee(100, [tariff(:nightly, 20)]).refund_runs_out() == date("2026-01-01")
}
