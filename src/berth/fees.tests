test "a fee is a percentage of the part of the year that's left" {
  expect leaving_fee(10, 4800, 243, 365) == 319.56
  expect leaving_fee(10, 4800, 243, 366) == 318.69
  expect leaving_fee(10, 4800, 365, 365) == 480
  expect leaving_fee(0, 4800, 365, 365) == 0
}

test "a fee is rounded once, with half a cent going up" {
  expect leaving_fee(10, 4800.1, 183, 366) == 240.01
  expect leaving_fee(10, 4800.09, 183, 366) == 240

  // Rounding either the percentage or the part of the year first would make this a cent.
  expect leaving_fee(50, 0.01, 183, 366) == 0
}

test "a fee is exact for the highest annual price" {
  expect leaving_fee(49.99, max_price, 362, 365) == 495_791_232_876.71
  expect leaving_fee(100, max_price, 366, 366) == max_price
  expect leaving_fee(100, 999_999_999_999.99, 183, 366) == 500_000_000_000
}
