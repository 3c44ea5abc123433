// Which stays a statement charges for.

import server/scenarios { CommandResult }
import ../main { leave }
import ./inputs {
  contract_json, months_at_400, nights_at_34, summer_in_a7_at_2000, tariff_json, winter,
}

test "nights in a row share a line, and are compared with the dates nearby" with scenarios {
  contract = contract_json()
  tariffs = [nights_at_34]
  options = "2026-05-31"
  expected = """
    Contract from 2026-04-01, leaving on 2026-05-31 after 60 nights

    Tariff  First night  Last night  Nights       Price    Charge
    Night   2026-04-01   2026-05-30      60  60 x 34.00  2,040.00

    Stays     2,040.00
    Perks         0.00
    Retained  2,040.00
    Prepaid   4,800.00
    Refund    2,760.00

    Leaving on    Refund  Difference
    2026-04-30  3,814.00   +1,054.00
    2026-05-24  2,998.00     +238.00
    2026-05-30  2,794.00      +34.00
    2026-05-31  2,760.00              the date given
    2026-06-01  2,726.00      -34.00
    2026-06-07  2,522.00     -238.00
    2026-06-30  1,740.00   -1,020.00
    2026-08-21      0.00   -2,760.00

    """
  expect leave(contract, tariffs, options) == CommandResult { stdout: expected }
}

test "two months from the last day of October are charged as two" with scenarios {
  contract = contract_json(starts: "2026-10-31", annual_price: "4000")
  others = "--compare 2026-11-30 --compare 2026-12-01 --compare 2027-01-01 --compare 2027-03-31"
  expected = """
    Contract from 2026-10-31, leaving on 2026-12-31 after 61 nights

    Tariff  First night  Last night  Nights       Price  Charge
    Month   2026-10-31   2026-12-30      61  2 x 400.00  800.00

    Stays       800.00
    Perks         0.00
    Retained    800.00
    Prepaid   4,000.00
    Refund    3,200.00

    Leaving on    Refund  Difference
    2026-11-30  3,600.00     +400.00
    2026-12-01  3,200.00        0.00
    2026-12-31  3,200.00              the date given
    2027-01-01  2,800.00     -400.00
    2027-03-31  2,000.00   -1,200.00

    """
  expect leave(contract, [months_at_400], "2026-12-31 {others}")
    == CommandResult { stdout: expected }
}

test "a month from 28 February runs to 31 March, except in a leap year" with scenarios {
  (starts, last_night, nights, ends, day_after) = each(
    ("2027-02-28", "2027-03-30", 31, "2027-03-31", "2027-04-01"),
    ("2028-02-28", "2028-03-27", 29, "2028-03-28", "2028-03-29"),
  )
  contract = contract_json(starts: starts, annual_price: "4000")
  options = "{ends} --compare {day_after}"
  expected = """
    Contract from {starts}, leaving on {ends} after {nights} nights

    Tariff  First night  Last night  Nights       Price  Charge
    Month   {starts}   {last_night}      {nights}  1 x 400.00  400.00

    Stays       400.00
    Perks         0.00
    Retained    400.00
    Prepaid   4,000.00
    Refund    3,600.00

    Leaving on    Refund  Difference
    {ends}  3,600.00              the date given
    {day_after}  3,200.00     -400.00

    """
  expect leave(contract, [months_at_400], options) == CommandResult { stdout: expected }
}

test "a berth that's typed in another case keeps its tariffs" with scenarios {
  contract = contract_json(starts: "2026-10-01", berth: "c2")
  tariffs = [
    tariff_json("Winter month", "monthly", winter, `"price": 340`),
    tariff_json("Inner basin", "seasonal", winter, `"price": 1400, "berths": ["C1", "C2"]`),
  ]
  options = "2027-03-25 --compare 2027-02-01"
  expected = """
    Contract from 2026-10-01, leaving on 2027-03-25 after 175 nights

    Tariff       First night  Last night  Nights         Price    Charge
    Inner basin  2026-10-01   2027-03-24     175  1 x 1,400.00  1,400.00

    Stays     1,400.00
    Perks         0.00
    Retained  1,400.00
    Prepaid   4,800.00
    Refund    3,400.00

    Leaving on    Refund  Difference
    2027-02-01  3,440.00      +40.00
    2027-03-25  3,400.00              the date given

    """
  expect leave(contract, tariffs, options) == CommandResult { stdout: expected }
}

test "one night in another berth can charge the season twice" with scenarios {
  contract = contract_json(changes: [("2026-07-01", "B1", "9.5"), ("2026-07-02", "A7", "9.5")])
  tariffs = [nights_at_34, summer_in_a7_at_2000]
  options = "2026-09-30 --compare 2026-07-01"
  expected = """
    Contract from 2026-04-01, leaving on 2026-09-30 after 182 nights

    Tariff  First night  Last night  Nights         Price    Charge
    Season  2026-04-01   2026-06-30      91  1 x 2,000.00  2,000.00
    Night   2026-07-01   2026-07-01       1     1 x 34.00     34.00
    Season  2026-07-02   2026-09-29      90  1 x 2,000.00  2,000.00

    Stays     4,034.00
    Perks         0.00
    Retained  4,034.00
    Prepaid   4,800.00
    Refund      766.00

    Leaving on    Refund  Difference
    2026-07-01  2,800.00   +2,034.00
    2026-09-30    766.00              the date given

    """
  expect leave(contract, tariffs, options) == CommandResult { stdout: expected }
}
