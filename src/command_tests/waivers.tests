// What a statement waives, and the reason that it gives.

import server/scenarios { CommandResult }
import ../main { leave }
import ./inputs {
  contract_json, months_at_590, nights_at_34, summer_in_a7_at_2000, summer_nights_and_season,
}

test "what's above the annual price is waived" with scenarios {
  contract = contract_json(leaving_fee_percent: "10")
  tariffs = [months_at_590]
  options = "2027-01-01 --compare 2026-11-01"
  expected = """
    Contract from 2026-04-01, leaving on 2027-01-01 after 275 nights

    Tariff  First night  Last night  Nights       Price    Charge
    Month   2026-04-01   2026-12-31     275  9 x 590.00  5,310.00

    Stays                                   5,310.00
    Perks                                       0.00
    Leaving fee, 10.00% for 90 nights left    118.36
    Waived, as above the annual price        -628.36
    Retained                                4,800.00
    Prepaid                                 4,800.00
    Refund                                      0.00

    Leaving on  Refund  Difference
    2026-11-01  471.42     +471.42
    2027-01-01    0.00              the date given

    """
  expect leave(contract, tariffs, options) == CommandResult { stdout: expected }
}

test "a perk is waived in full if the season that's paid for would earn it" with scenarios {
  lift = `{"name": "Lift", "price": 260, "used_on": "2026-05-09", "earned_on": "2026-09-30"}`
  contract = contract_json(perks: [lift])
  tariffs = [nights_at_34, summer_in_a7_at_2000]
  options = "2026-06-01 --compare 2026-09-30"
  expected = """
    Contract from 2026-04-01, leaving on 2026-06-01 after 61 nights

    Tariff  First night  Last night  Nights         Price    Charge
    Season  2026-04-01   2026-05-31      61  1 x 2,000.00  2,000.00

    Perk  Used on     Standing    Charge
    Lift  2026-05-09  not earned  260.00

    Stays                                   2,000.00
    Perks                                     260.00
    Waived, to match leaving on 2026-09-30   -260.00
    Retained                                2,000.00
    Prepaid                                 4,800.00
    Refund                                  2,800.00

    Leaving on    Refund  Difference
    2026-06-01  2,800.00              the date given
    2026-09-30  2,800.00        0.00

    """
  expect leave(contract, tariffs, options) == CommandResult { stdout: expected }
}

test "a waiver says so if its date only matches without later perks" with scenarios {
  wash = `{"name": "Hull wash", "price": 85, "used_on": "2026-05-10", "earned_on": "2026-07-01"}`
  tow = `{"name": "Tow", "price": 120, "used_on": "2026-07-01"}`
  contract = contract_json(perks: [wash, tow])
  options = "2026-06-30 --compare 2026-07-01"
  expected = """
    Contract from 2026-04-01, leaving on 2026-06-30 after 90 nights

    Tariff        First night  Last night  Nights       Price    Charge
    Summer night  2026-04-01   2026-06-29      90  90 x 34.00  3,060.00

    Perk       Used on     Standing          Charge
    Hull wash  2026-05-10  not earned         85.00
    Tow        2026-07-01  not used by then    0.00

    Stays                                                       3,060.00
    Perks                                                          85.00
    Waived, to match leaving on 2026-07-01 without later perks    -51.00
    Retained                                                    3,094.00
    Prepaid                                                     4,800.00
    Refund                                                      1,706.00

    Leaving on    Refund  Difference
    2026-06-30  1,706.00              the date given
    2026-07-01  1,586.00     -120.00

    """
  expect leave(contract, summer_nights_and_season, options) == CommandResult { stdout: expected }
}
