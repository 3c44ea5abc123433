// A statement's notes about missing tariffs and about changes, and a comparison's marks.

import server/scenarios { CommandResult }
import ../main { leave }
import ./inputs {
  contract_json, nights_at_34, summer, summer_in_a7_at_2000, summer_nights_and_season, tariff_json,
}

// Each of these is earned just after the summer's tariffs end.
const lift_in_may =
  `{"name": "Lift ashore", "price": 260, "used_on": "2026-05-09", "earned_on": "2026-10-02"}`

const lift_in_september =
  `{"name": "Lift", "price": 260, "used_on": "2026-09-20", "earned_on": "2026-10-02"}`

const summer_nights_at_20: Text = tariff_json("Night", "nightly", summer, `"price": 20`)

test "a statement notes a waiver that's lost for want of tariffs" with scenarios {
  contract = contract_json(perks: [lift_in_may])
  options = "2026-09-30 --compare 2026-10-01"
  expected = """
    Contract from 2026-04-01, leaving on 2026-09-30 after 182 nights

    Tariff         First night  Last night  Nights         Price    Charge
    Summer season  2026-04-01   2026-09-29     182  1 x 3,650.00  3,650.00

    Perk         Used on     Standing    Charge
    Lift ashore  2026-05-09  not earned  260.00

    Stays     3,650.00
    Perks       260.00
    Retained  3,910.00
    Prepaid   4,800.00
    Refund      890.00

    Note: the refund could be larger if the nights from 2026-10-01 had tariffs.

    Leaving on  Refund  Difference
    2026-09-30  890.00              the date given
    2026-10-01  890.00        0.00  could be larger with tariffs from 2026-10-01

    """
  expect leave(contract, summer_nights_and_season, options) == CommandResult { stdout: expected }
}

test "missing tariffs aren't noted if even free nights wouldn't raise the refund" with scenarios {
  contract = contract_json(perks: [lift_in_may])
  options = "2026-07-09 --compare 2026-07-10"
  expected = """
    Contract from 2026-04-01, leaving on 2026-07-09 after 99 nights

    Tariff        First night  Last night  Nights       Price    Charge
    Summer night  2026-04-01   2026-07-08      99  99 x 34.00  3,366.00

    Perk         Used on     Standing    Charge
    Lift ashore  2026-05-09  not earned  260.00

    Stays     3,366.00
    Perks       260.00
    Retained  3,626.00
    Prepaid   4,800.00
    Refund    1,174.00

    Leaving on    Refund  Difference
    2026-07-09  1,174.00              the date given
    2026-07-10  1,140.00      -34.00  could be larger with tariffs from 2026-10-01

    """
  expect leave(contract, summer_nights_and_season, options) == CommandResult { stdout: expected }
}

// The price list in examples/tariffs.json, with this season for its winter tariffs.
fn full_price_list(winter_season: (Str, Str)) -> List<Text> {
  (small, large) = (`"max_length": 10`, `"min_length": 10.01, "max_length": 13`)
  inner_basin = `"price": 1400, "max_length": 13, "berths": ["C1", "C2", "C3"]`
  [
    tariff_json("Summer night, to 10 m", "nightly", summer, "\"price\": 34, {small}"),
    tariff_json("Summer week, to 10 m", "weekly", summer, "\"price\": 185, {small}"),
    tariff_json("Summer month, to 10 m", "monthly", summer, "\"price\": 590, {small}"),
    tariff_json("Summer night, to 13 m", "nightly", summer, "\"price\": 42, {large}"),
    tariff_json("Summer week, to 13 m", "weekly", summer, "\"price\": 230, {large}"),
    tariff_json("Summer month, to 13 m", "monthly", summer, "\"price\": 720, {large}"),
    tariff_json("Summer season, to 13 m", "seasonal", summer, `"price": 3650, "max_length": 13`),
    tariff_json("Winter night", "nightly", winter_season, `"price": 22, "max_length": 13`),
    tariff_json("Winter month", "monthly", winter_season, `"price": 340, "max_length": 13`),
    tariff_json("Winter season, inner basin", "seasonal", winter_season, inner_basin),
  ]
}

test "missing tariffs are noted if the winter's are for the wrong year" with scenarios {
  wash = `{"name": "Hull wash", "price": 85, "used_on": "2026-05-10", "earned_on": "2026-07-01"}`
  contract = contract_json(changes: [("2026-06-20", "C2", "11.2")], perks: [lift_in_may, wash])

  this_winter = leave(contract, full_price_list(("2026-10-01", "2027-03-31")), "2026-09-30")
  expect this_winter.stdout.contains(" 1,128.00\n\nLeaving on")

  next_winter = leave(contract, full_price_list(("2027-10-01", "2028-03-31")), "2026-09-30")
  note = "Note: the refund could be larger if the nights from 2026-10-01 had tariffs."
  expect next_winter.stdout.contains(" 890.00\n\n{note}\n\nLeaving on")
}

test "a comparison marks a refund that could be larger with more tariffs" with scenarios {
  contract = contract_json(perks: [lift_in_september])
  options = "2026-09-14 --compare 2026-09-19 --compare 2026-09-28"
  expected = """
    Contract from 2026-04-01, leaving on 2026-09-14 after 166 nights

    Tariff  First night  Last night  Nights        Price    Charge
    Night   2026-04-01   2026-09-13     166  166 x 20.00  3,320.00

    Perk  Used on     Standing          Charge
    Lift  2026-09-20  not used by then    0.00

    Stays     3,320.00
    Perks         0.00
    Retained  3,320.00
    Prepaid   4,800.00
    Refund    1,480.00

    Leaving on    Refund  Difference
    2026-09-14  1,480.00              the date given
    2026-09-19  1,380.00     -100.00
    2026-09-28    940.00     -540.00  could be larger with tariffs from 2026-10-01

    """
  expect leave(contract, [summer_nights_at_20], options) == CommandResult { stdout: expected }

  october = tariff_json("October night", "nightly", ("2026-10-01", "2026-10-31"), `"price": 20`)
  expect leave(contract, [summer_nights_at_20, october], options).stdout
    .ends_with("2026-09-28  1,120.00     -360.00\n")
}

test "a statement says that a move after leaving can alter its refund" with scenarios {
  contract = contract_json(changes: [("2026-06-10", "B1", "9.5")], leaving_fee_percent: "10")
  tariffs = [nights_at_34, summer_in_a7_at_2000]
  options = "2026-06-01 --compare 2026-06-10"
  expected = """
    Contract from 2026-04-01, leaving on 2026-06-01 after 61 nights

    Tariff  First night  Last night  Nights         Price    Charge
    Season  2026-04-01   2026-05-31      61  1 x 2,000.00  2,000.00

    Stays                                    2,000.00
    Perks                                        0.00
    Leaving fee, 10.00% for 304 nights left    399.78
    Waived, to match leaving on 2026-06-10     -11.83
    Retained                                 2,387.95
    Prepaid                                  4,800.00
    Refund                                   2,412.05

    Note: changes listed from 2026-06-10 on can alter the refund.

    Leaving on    Refund  Difference
    2026-06-01  2,412.05              the date given
    2026-06-10  2,412.05        0.00

    """
  expect leave(contract, tariffs, options) == CommandResult { stdout: expected }

  unmoved = leave(contract_json(leaving_fee_percent: "10"), tariffs, "2026-06-01")
  expect unmoved.stdout.contains(" 2,560.66\n\nLeaving on")
}

test "the note about changes comes straight under the one about missing tariffs" with scenarios {
  changes = [("2026-11-01", "B3", "9.5"), ("2026-09-28", "B2", "9.5"), ("2026-05-01", "B1", "9.5")]
  contract = contract_json(changes: changes, perks: [lift_in_september])
  options = "2026-09-28 --compare 2026-09-19 --compare 2026-09-20 --compare 2026-10-01"
  expected = """
    Contract from 2026-04-01, leaving on 2026-09-28 after 180 nights

    Tariff  First night  Last night  Nights        Price    Charge
    Night   2026-04-01   2026-09-27     180  180 x 20.00  3,600.00

    Perk  Used on     Standing    Charge
    Lift  2026-09-20  not earned  260.00

    Stays     3,600.00
    Perks       260.00
    Retained  3,860.00
    Prepaid   4,800.00
    Refund      940.00

    Note: the refund could be larger if the nights from 2026-10-01 had tariffs.
    Note: changes listed from 2026-09-28 on can alter the refund.

    Leaving on    Refund  Difference
    2026-09-19  1,380.00     +440.00
    2026-09-20  1,100.00     +160.00  could be larger with tariffs from 2026-10-01
    2026-09-28    940.00              the date given
    2026-10-01    880.00      -60.00  could be larger with tariffs from 2026-10-01

    """
  expect leave(contract, [summer_nights_at_20], options) == CommandResult { stdout: expected }
}
