// The fee for leaving early, and its line in the totals.

import server/scenarios { CommandResult }
import ../main { leave }
import ./inputs { contract_json, months_at_590, nights_at_34, tariff_json, whole_year }

test "a leaving fee has its own line, and counts on the other dates" with scenarios {
  contract = contract_json(leaving_fee_percent: "10")
  tariffs = [nights_at_34, months_at_590]
  options = "2026-08-01 --compare 2026-07-01 --compare 2026-08-02 --compare 2026-09-01"
  expected = """
    Contract from 2026-04-01, leaving on 2026-08-01 after 122 nights

    Tariff  First night  Last night  Nights       Price    Charge
    Month   2026-04-01   2026-07-31     122  4 x 590.00  2,360.00

    Stays                                    2,360.00
    Perks                                        0.00
    Leaving fee, 10.00% for 243 nights left    319.56
    Retained                                 2,679.56
    Prepaid                                  4,800.00
    Refund                                   2,120.44

    Leaving on    Refund  Difference
    2026-07-01  2,669.67     +549.23
    2026-08-01  2,120.44              the date given
    2026-08-02  2,087.75      -32.69
    2026-09-01  1,571.21     -549.23

    """
  expect leave(contract, tariffs, options) == CommandResult { stdout: expected }
}

test "a leaving fee is charged beside perks and prices by the meter" with scenarios {
  contract = contract_json(
    changes: [("2026-06-01", "C2", "11.2")],
    perks: [
      `{"name": "Lift ashore", "price": 260, "used_on": "2026-05-09"}`,
      `{"name": "Hull wash", "price": 85, "used_on": "2026-05-10", "earned_on": "2026-06-01"}`,
    ],
    leaving_fee_percent: "7.5",
  )

  tariffs = [
    tariff_json("Night", "nightly", whole_year, `"price_per_meter": 3.55`),
    tariff_json("Month", "monthly", whole_year, `"price_per_meter": 62, "round_up_to": 0.5`),
  ]
  options = "2026-07-03 --compare 2026-07-04"
  expected = """
    Contract from 2026-04-01, leaving on 2026-07-03 after 93 nights

    Tariff  First night  Last night  Nights       Price    Charge  By the meter
    Month   2026-04-01   2026-05-31      61  2 x 589.00  1,178.00  9.50 m at 62.00
    Month   2026-06-01   2026-06-30      30  1 x 713.00    713.00  11.50 m at 62.00
    Night   2026-07-01   2026-07-02       2   2 x 39.76     79.52  11.20 m at 3.55

    Perk         Used on     Standing    Charge
    Lift ashore  2026-05-09  not earned  260.00
    Hull wash    2026-05-10  earned        0.00

    Stays                                   1,970.52
    Perks                                     260.00
    Leaving fee, 7.50% for 272 nights left    268.27
    Retained                                2,498.79
    Prepaid                                 4,800.00
    Refund                                  2,301.21

    Leaving on    Refund  Difference
    2026-07-03  2,301.21              the date given
    2026-07-04  2,262.43      -38.78

    """
  expect leave(contract, tariffs, options) == CommandResult { stdout: expected }
}

test "a leaving fee in a year of 366 nights rounds half a cent up" with scenarios {
  contract = contract_json(starts: "2027-04-01", annual_price: "4800.1", leaving_fee_percent: "10")
  tariffs = [tariff_json("Night", "nightly", ("2027-04-01", "2028-03-31"), `"price": 20`)]
  options = "2027-10-01 --compare 2027-09-30"
  expected = """
    Contract from 2027-04-01, leaving on 2027-10-01 after 183 nights

    Tariff  First night  Last night  Nights        Price    Charge
    Night   2027-04-01   2027-09-30     183  183 x 20.00  3,660.00

    Stays                                    3,660.00
    Perks                                        0.00
    Leaving fee, 10.00% for 183 nights left    240.01
    Retained                                 3,900.01
    Prepaid                                  4,800.10
    Refund                                     900.09

    Leaving on  Refund  Difference
    2027-09-30  918.78      +18.69
    2027-10-01  900.09              the date given

    """
  expect leave(contract, tariffs, options) == CommandResult { stdout: expected }
}

test "leaving on the first day has the whole year left" with scenarios {
  contract = contract_json(leaving_fee_percent: "10")
  tariffs = [nights_at_34, months_at_590]
  options = "2026-04-01 --compare 2026-04-02"
  expected = """
    Contract from 2026-04-01, leaving on 2026-04-01 after 0 nights

    Stays                                        0.00
    Perks                                        0.00
    Leaving fee, 10.00% for 365 nights left    480.00
    Retained                                   480.00
    Prepaid                                  4,800.00
    Refund                                   4,320.00

    Leaving on    Refund  Difference
    2026-04-01  4,320.00              the date given
    2026-04-02  4,287.32      -32.68

    """
  expect leave(contract, tariffs, options) == CommandResult { stdout: expected }
}

test "leaving on the last date has 1 night left" with scenarios {
  contract = contract_json(leaving_fee_percent: "25")
  tariffs = [tariff_json("Night", "nightly", whole_year, `"price": 12`)]
  options = "2027-03-31 --compare 2027-03-30"
  expected = """
    Contract from 2026-04-01, leaving on 2027-03-31 after 364 nights

    Tariff  First night  Last night  Nights        Price    Charge
    Night   2026-04-01   2027-03-30     364  364 x 12.00  4,368.00

    Stays                                 4,368.00
    Perks                                     0.00
    Leaving fee, 25.00% for 1 night left      3.29
    Retained                              4,371.29
    Prepaid                               4,800.00
    Refund                                  428.71

    Leaving on  Refund  Difference
    2027-03-30  437.42       +8.71
    2027-03-31  428.71              the date given

    """
  expect leave(contract, tariffs, options) == CommandResult { stdout: expected }
}

test "a leaving fee of 0 still has its line" with scenarios {
  contract = contract_json(leaving_fee_percent: "0")
  tariffs = [nights_at_34, months_at_590]
  options = "2026-04-04 --compare 2026-04-05"
  expected = """
    Contract from 2026-04-01, leaving on 2026-04-04 after 3 nights

    Tariff  First night  Last night  Nights      Price  Charge
    Night   2026-04-01   2026-04-03       3  3 x 34.00  102.00

    Stays                                     102.00
    Perks                                       0.00
    Leaving fee, 0.00% for 362 nights left      0.00
    Retained                                  102.00
    Prepaid                                 4,800.00
    Refund                                  4,698.00

    Leaving on    Refund  Difference
    2026-04-04  4,698.00              the date given
    2026-04-05  4,664.00      -34.00

    """
  expect leave(contract, tariffs, options) == CommandResult { stdout: expected }
}

test "a leaving fee is right to the cent for the highest annual price" with scenarios {
  contract = contract_json(annual_price: "1000000000000", leaving_fee_percent: "49.99")
  tariffs = [tariff_json("Night", "nightly", whole_year, `"price": 2000000000`)]
  options = "2026-04-04 --compare 2026-04-05"
  expected = """
    Contract from 2026-04-01, leaving on 2026-04-04 after 3 nights

    Tariff  First night  Last night  Nights                 Price            Charge
    Night   2026-04-01   2026-04-03       3  3 x 2,000,000,000.00  6,000,000,000.00

    Stays                                        6,000,000,000.00
    Perks                                                    0.00
    Leaving fee, 49.99% for 362 nights left    495,791,232,876.71
    Retained                                   501,791,232,876.71
    Prepaid                                  1,000,000,000,000.00
    Refund                                     498,208,767,123.29

    Leaving on              Refund       Difference
    2026-04-04  498,208,767,123.29                   the date given
    2026-04-05  497,578,356,164.38  -630,410,958.91

    """
  expect leave(contract, tariffs, options) == CommandResult { stdout: expected }
}

test "a waiver comes after the whole leaving fee" with scenarios {
  contract = contract_json(leaving_fee_percent: "10")
  expect leave(contract, [nights_at_34, months_at_590], "2026-07-20").stdout.contains("""
    Stays                                    2,360.00
    Perks                                        0.00
    Leaving fee, 10.00% for 255 nights left    335.34
    Waived, to match leaving on 2026-08-01     -15.78
    Retained                                 2,679.56

    """)
}

test "a leaving fee of null is the same as none" with scenarios {
  tariffs = [nights_at_34, months_at_590]
  expect leave(contract_json(leaving_fee_percent: "null"), tariffs, "2026-08-01")
    == leave(contract_json(), tariffs, "2026-08-01")
}
