// What a statement waives, and the reason that it gives.

import server/scenarios { CommandResult }
import ../main { leave }
import ./inputs { contract_json, summer_nights_and_season }

test "a waiver says so if its date only matches without later perks" with scenarios {
  wash = `{"name": "Hull wash", "price": 85, "used_on": "2026-05-10", "earned_on": "2026-07-01"}`
  tow = `{"name": "Tow", "price": 120, "used_on": "2026-07-01"}`
  contract = contract_json(perks: [wash, tow])
  options = "2026-06-30 --compare 2026-07-01"
  expected = """
    Contract from 2026-04-01, leaving on 2026-06-30 after 90 nights

    Tariff        First night  Last night  Nights       Price    Charge
    Summer night  2026-04-01   2026-06-29      90  90 x 34.00  3,060.00

    Perk       Used on     Standing          Charge
    Hull wash  2026-05-10  not earned         85.00
    Tow        2026-07-01  not used by then    0.00

    Stays                                                       3,060.00
    Perks                                                          85.00
    Waived, to match leaving on 2026-07-01 without later perks    -51.00
    Retained                                                    3,094.00
    Prepaid                                                     4,800.00
    Refund                                                      1,706.00

    Leaving on    Refund  Difference
    2026-06-30  1,706.00              the date given
    2026-07-01  1,586.00     -120.00

    """
  expect leave(contract, summer_nights_and_season, options) == CommandResult { stdout: expected }
}
