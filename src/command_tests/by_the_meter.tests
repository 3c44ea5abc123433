// Tariffs and perks that are priced by the meter.

import server/scenarios { CommandResult }
import ../main { leave }
import ./inputs { contract_json, summer, tariff_json }

test "flat prices and prices by the meter are mixed" with scenarios {
  contract = contract_json(boat_length: "9.5")
  tariffs = [
    tariff_json("Night", "nightly", summer, `"price_per_meter": 3.55`),
    tariff_json("Week", "weekly", summer, `"price": 185`),
    tariff_json("Month", "monthly", summer, `"price_per_meter": 62`),
  ]
  options = "2026-06-11 --compare 2026-06-01 --compare 2026-06-13"
  expected = """
    Contract from 2026-04-01, leaving on 2026-06-11 after 71 nights

    Tariff  First night  Last night  Nights       Price    Charge  By the meter
    Month   2026-04-01   2026-05-31      61  2 x 589.00  1,178.00  9.50 m at 62.00
    Week    2026-06-01   2026-06-07       7  1 x 185.00    185.00
    Night   2026-06-08   2026-06-10       3   3 x 33.73    101.19  9.50 m at 3.55

    Stays     1,464.19
    Perks         0.00
    Retained  1,464.19
    Prepaid   4,800.00
    Refund    3,335.81

    Leaving on    Refund  Difference
    2026-06-01  3,622.00     +286.19
    2026-06-11  3,335.81              the date given
    2026-06-13  3,268.35      -67.46

    """
  expect leave(contract, tariffs, options) == CommandResult { stdout: expected }
}

test "the charged length sets the price, and the real one what's permitted" with scenarios {
  changes = [
    ("2026-04-04", "A7", "7.0"),
    ("2026-04-06", "A7", "7.3"),
    ("2026-04-08", "A7", "9.5"),
    ("2026-04-10", "A7", "9.61"),
  ]
  contract = contract_json(boat_length: "6.1", changes: changes)
  rounded =
    `"price_per_meter": 3.2, "round_up_to": 0.5, "min_charged_length": 7.2, "max_length": 9.7`
  offered = `"price_per_meter": 1, "min_charged_length": 8, "min_length": 7.5, "max_length": 9`
  tariffs = [
    tariff_json("Night, to 9.7 m", "nightly", summer, rounded),
    tariff_json("Offer, 7.5 to 9 m", "nightly", summer, offered),
  ]
  options = "2026-04-12 --compare 2026-04-06"
  expected = """
    Contract from 2026-04-01, leaving on 2026-04-12 after 11 nights

    Tariff           First night  Last night  Nights      Price  Charge  By the meter
    Night, to 9.7 m  2026-04-01   2026-04-05       5  5 x 23.04  115.20  7.20 m at 3.20
    Night, to 9.7 m  2026-04-06   2026-04-07       2  2 x 24.00   48.00  7.50 m at 3.20
    Night, to 9.7 m  2026-04-08   2026-04-09       2  2 x 30.40   60.80  9.50 m at 3.20
    Night, to 9.7 m  2026-04-10   2026-04-11       2  2 x 32.00   64.00  10.00 m at 3.20

    Stays       288.00
    Perks         0.00
    Retained    288.00
    Prepaid   4,800.00
    Refund    4,512.00

    Leaving on    Refund  Difference
    2026-04-06  4,684.80     +172.80
    2026-04-12  4,512.00              the date given

    """
  expect leave(contract, tariffs, options) == CommandResult { stdout: expected }
}

test "a season is charged on the longest boat before the leaving date" with scenarios {
  changes = [("2026-06-20", "C2", "11.2"), ("2026-07-20", "A7", "10"), ("2026-08-14", "C2", "14")]
  contract = contract_json(boat_length: "9.5", changes: changes)
  tariffs = [
    tariff_json("Month", "monthly", summer, `"price_per_meter": 62`),
    tariff_json("Season", "seasonal", summer, `"price_per_meter": 210`),
  ]
  options = "2026-08-14 --compare 2026-06-20 --compare 2026-06-21 --compare 2026-08-15"
  expected = """
    Contract from 2026-04-01, leaving on 2026-08-14 after 135 nights

    Tariff  First night  Last night  Nights         Price    Charge  By the meter
    Season  2026-04-01   2026-08-13     135  1 x 2,352.00  2,352.00  11.20 m at 210.00

    Stays     2,352.00
    Perks         0.00
    Retained  2,352.00
    Prepaid   4,800.00
    Refund    2,448.00

    Leaving on    Refund  Difference
    2026-06-20  3,033.00     +585.00
    2026-06-21  2,927.60     +479.60
    2026-08-14  2,448.00              the date given
    2026-08-15  1,860.00     -588.00

    """
  expect leave(contract, tariffs, options) == CommandResult { stdout: expected }
}

test "nights lead up to a change of boat if that's cheaper" with scenarios {
  contract = contract_json(boat_length: "8", changes: [("2026-05-03", "C2", "14")])
  tariffs = [
    tariff_json("Night", "nightly", summer, `"price_per_meter": 4`),
    tariff_json("Month", "monthly", summer, `"price_per_meter": 60`),
  ]
  options = "2026-06-03 --compare 2026-05-03 --compare 2026-05-04"
  expected = """
    Contract from 2026-04-01, leaving on 2026-06-03 after 63 nights

    Tariff  First night  Last night  Nights       Price  Charge  By the meter
    Month   2026-04-01   2026-04-30      30  1 x 480.00  480.00  8.00 m at 60.00
    Night   2026-05-01   2026-05-02       2   2 x 32.00   64.00  8.00 m at 4.00
    Month   2026-05-03   2026-06-02      31  1 x 840.00  840.00  14.00 m at 60.00

    Stays     1,384.00
    Perks         0.00
    Retained  1,384.00
    Prepaid   4,800.00
    Refund    3,416.00

    Leaving on    Refund  Difference
    2026-05-03  4,256.00     +840.00
    2026-05-04  4,200.00     +784.00
    2026-06-03  3,416.00              the date given

    """
  expect leave(contract, tariffs, options) == CommandResult { stdout: expected }
}

test "a perk by the meter shows its charged length, whatever its standing" with scenarios {
  perks = [
    `{"name": "Lift ashore", "price_per_meter": 27.5, "round_up_to": 1, "used_on": "2026-05-09"}`,
    `{"name": "Hull wash", "price_per_meter": 8, "used_on": "2026-05-10", "earned_on": "2026-07-01"}`,
    `{"name": "Launch", "price_per_meter": 12.33, "used_on": "2026-06-20"}`,
    `{"name": "Parking", "price": 60, "used_on": "2026-04-01"}`,
    `{"name": "Mast lift", "price_per_meter": 10, "min_charged_length": 12, "used_on": "2026-08-10"}`,
  ]
  changes = [("2026-06-20", "C2", "11.2")]
  contract = contract_json(boat_length: "9.5", changes: changes, perks: perks)
  tariffs = [tariff_json("Month", "monthly", summer, `"price": 590`)]
  options = "2026-08-01 --compare 2026-06-19 --compare 2026-08-10"
  expected = """
    Contract from 2026-04-01, leaving on 2026-08-01 after 122 nights

    Tariff  First night  Last night  Nights       Price    Charge
    Month   2026-04-01   2026-07-31     122  4 x 590.00  2,360.00

    Perk         Used on     Standing          Charge  By the meter
    Lift ashore  2026-05-09  not earned        275.00  10.00 m at 27.50
    Hull wash    2026-05-10  earned              0.00  9.50 m at 8.00
    Launch       2026-06-20  not earned        138.10  11.20 m at 12.33
    Parking      2026-04-01  not earned         60.00
    Mast lift    2026-08-10  not used by then    0.00  12.00 m at 10.00

    Stays     2,360.00
    Perks       473.10
    Retained  2,833.10
    Prepaid   4,800.00
    Refund    1,966.90

    Leaving on    Refund  Difference
    2026-06-19  2,695.00     +728.10
    2026-08-01  1,966.90              the date given
    2026-08-10  1,256.90     -710.00

    """
  expect leave(contract, tariffs, options) == CommandResult { stdout: expected }
}

test "a waiver and the note use the prices by the meter" with scenarios {
  perks = [
    `{"name": "Lift ashore", "price_per_meter": 25, "used_on": "2026-05-09", "earned_on": "2026-09-03"}`,
    `{"name": "Hull wash", "price_per_meter": 45, "used_on": "2026-05-10", "earned_on": "2026-10-02"}`,
  ]
  contract = contract_json(boat_length: "10.4", perks: perks)
  tariffs = [
    tariff_json("Night", "nightly", summer, `"price_per_meter": 3.5`),
    tariff_json("Month", "monthly", summer, `"price_per_meter": 40`),
  ]
  options = "2026-09-01 --compare 2026-09-03"
  expected = """
    Contract from 2026-04-01, leaving on 2026-09-01 after 153 nights

    Tariff  First night  Last night  Nights       Price    Charge  By the meter
    Month   2026-04-01   2026-08-31     153  5 x 416.00  2,080.00  10.40 m at 40.00

    Perk         Used on     Standing    Charge  By the meter
    Lift ashore  2026-05-09  not earned  260.00  10.40 m at 25.00
    Hull wash    2026-05-10  not earned  468.00  10.40 m at 45.00

    Stays                                   2,080.00
    Perks                                     728.00
    Waived, to match leaving on 2026-09-03   -187.20
    Retained                                2,620.80
    Prepaid                                 4,800.00
    Refund                                  2,179.20

    Note: the refund could be larger if the nights from 2026-10-01 had tariffs.

    Leaving on    Refund  Difference
    2026-09-01  2,179.20              the date given
    2026-09-03  2,179.20        0.00  could be larger with tariffs from 2026-10-01

    """
  expect leave(contract, tariffs, options) == CommandResult { stdout: expected }
}
