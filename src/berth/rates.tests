fn per_meter(price_per_meter: Price, step: LengthStep = 0.01, minimum: LengthLimit = 0) -> Rate {
  :by_the_meter(MeterRate { price_per_meter, round_up_to: step, min_charged_length: minimum })
}

const longest: BoatLength = Meters.units(Int.max_value())

test "a flat price is the same for every boat" {
  expect Rate.flat(34).payment(each(0.01, 9.5, longest))
    == Payment { price: 34, charged_length: none }
}

test "a payment is to the nearest cent, with half a cent going up" {
  expect per_meter(3.55).payment(9.5) == Payment { price: 33.73, charged_length: 9.5 }
  expect per_meter(0.01).payment(0.49).price == 0
  expect per_meter(0.01).payment(0.5).price == 0.01
  expect per_meter(0.01).payment(2.5).price == 0.03
}

test "a length is rounded up, unless it's an exact multiple" {
  expect per_meter(2, 0.5).payment(each(9.01, 9.49, 9.5))
    == Payment { price: 19, charged_length: 9.5 }
  expect per_meter(2, 0.5).payment(9.51).charged_length == 10
  expect per_meter(2, 0.3).payment(10).charged_length == 10.2
  expect per_meter(2, 25).payment(10).charged_length == 25
}

test "the minimum applies after rounding, and isn't itself rounded" {
  rate = per_meter(3.2, 0.5, 7.2)
  expect rate.payment(each(6.1, 7)) == Payment { price: 23.04, charged_length: 7.2 }
  expect rate.payment(each(7.01, 7.2, 7.3)) == Payment { price: 24, charged_length: 7.5 }
}

test "a payment may reach the limit on a price, but not pass it" {
  expect per_meter(100_000_000_000).payment(10).price == max_price
  expect per_meter(100_000_000_000).payment(10.01) fails :payment
  expect per_meter(max_price).payment(longest) fails :payment

  // The limit is on the payment once it's rounded.
  expect per_meter(0.01).payment(100_000_000_000_000.49).price == max_price
  expect per_meter(0.01).payment(100_000_000_000_000.5) fails :payment
}

test "a length can't be rounded up past the longest there is" {
  expect per_meter(0, longest).payment(each(9.5, longest)).charged_length == longest
  expect per_meter(0, 1).payment(longest) fails :charged_length
}
