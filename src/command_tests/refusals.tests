// A leaving date that can't be priced exits with 1, and a mistake in a file with 2.

import server/scenarios { CommandResult }
import ../main { leave, refused }
import ./inputs {
  contract_json, four_years, months_at_400, months_at_590, nights_at_34, object_json, summer,
  summer_in_a7_at_2000, tariff_json, whole_year,
}

test "a night that has no tariff exits with 1" with scenarios {
  contract = contract_json(changes: [("2026-06-20", "C2", "13.5")])
  tariffs = [tariff_json("Night", "nightly", summer, `"price": 42, "max_length": 13`)]
  expect leave(contract, tariffs, "2026-08-14")
    == refused(1, "no tariff covers the night of 2026-06-20 for a 13.50 m boat in berth C2")
}

test "a berth is printed as it was typed" with scenarios {
  expect leave(contract_json(starts: "2026-10-01", berth: "Quay c2"), [], "2026-10-02")
    == refused(1, "no tariff covers the night of 2026-10-01 for a 9.50 m boat in berth Quay c2")
}

test "one night in a berth that has no tariff exits with 1" with scenarios {
  contract = contract_json(changes: [("2026-07-01", "B1", "9.5"), ("2026-07-02", "A7", "9.5")])
  expect leave(contract, [summer_in_a7_at_2000], "2026-09-30")
    == refused(1, "no tariff covers the night of 2026-07-01 for a 9.50 m boat in berth B1")
}

test "another date that can't be priced is listed with its reason" with scenarios {
  contract = contract_json()
  tariffs = [summer_in_a7_at_2000]
  others = ["2027-04-01", "2026-10-02", "2026-10-01", "2026-03-31", "2026-10-01"]
  options = "2026-08-01 --compare {others.join(" --compare ")}"
  expected = """
    Contract from 2026-04-01, leaving on 2026-08-01 after 122 nights

    Tariff  First night  Last night  Nights         Price    Charge
    Season  2026-04-01   2026-07-31     122  1 x 2,000.00  2,000.00

    Stays     2,000.00
    Perks         0.00
    Retained  2,000.00
    Prepaid   4,800.00
    Refund    2,800.00

    Leaving on    Refund  Difference
    2026-03-31                        the contract doesn't start until 2026-04-01
    2026-08-01  2,800.00              the date given
    2026-10-01  2,800.00        0.00
    2026-10-02                        no tariff covers the night of 2026-10-01 for a 9.50 m boat in berth A7
    2027-04-01                        the contract runs its full year on 2027-04-01

    """
  expect leave(contract, tariffs, options) == CommandResult { stdout: expected }
}

test "a mistake in the contract exits with 2" with scenarios {
  (contract, message) = each(
    (contract_json(annual_price: "-1"), `"annual_price": must be 0 to 1000000000000`),
    (
      contract_json(annual_price: "4800.005"),
      `"annual_price": must have at most 2 digits after the point`,
    ),
    (contract_json(boat_length: "0"), `"boat_length": must be more than 0`),
    (
      contract_json(changes: [("2025-06-20", "C2", "11.2")]),
      "the change on 2025-06-20 is outside the contract's year",
    ),
    (
      contract_json(perks: [`{"name": "Lift ashore", "price": 260, "used_on": "2027-05-09"}`]),
      "the perk used on 2027-05-09 is outside the contract's year",
    ),
    (
      contract_json(changes: [("2026-06-20", "C2", "11.2"), ("2026-06-20", "C3", "11.2")]),
      "there are two changes on 2026-06-20",
    ),
    (contract_json(starts: "9999-04-01"), "the contract would end after the year 9999"),
  )
  expect leave(contract, [nights_at_34], "2026-08-14") == refused(2, "contract: {message}")
}

test "a mistake in the leaving fee exits with 2" with scenarios {
  (percent, message) = each(
    ("100.01", "must be 0 to 100"),
    ("-0.01", "must be 0 to 100"),
    ("1e30", "is out of range"),
    ("7.125", "must have at most 2 digits after the point"),
  )
  contract = contract_json(leaving_fee_percent: percent)
  expect leave(contract, [nights_at_34, months_at_590], "2026-08-01")
    == refused(2, "contract: \"leaving_fee_percent\": {message}")
}

test "a perk that's earned before the contract starts exits with 2" with scenarios {
  earned_on = each("2026-01-01", "2026-03-31")
  lift = """
    \{"name": "Lift", "price": 260, "used_on": "2026-05-09", "earned_on": "{earned_on}"}
    """
  message = "the perk \"Lift\" has an earned_on of {earned_on}, before the contract starts"
  expect leave(contract_json(perks: [lift]), [nights_at_34, summer_in_a7_at_2000], "2026-09-30")
    == refused(2, "contract: {message}")
}

test "a perk that's too large for its boat exits with 2, on one line" with scenarios {
  wash = `{"name": "Hull wash", "price_per_meter": 200000000000, "used_on": "2026-05-10"}`
  expect leave(contract_json(perks: [wash]), [nights_at_34], "2026-04-05")
    == refused(2, `contract: the perk "Hull wash" has a payment above 1,000,000,000,000.00`)

  two_lines = `{"name": "Hull\nwash", "price_per_meter": 200000000000, "used_on": "2026-05-10"}`
  outcome = leave(contract_json(perks: [two_lines]), [nights_at_34], "2026-04-05")
  expect outcome.stderr.lines().size == 1
}

test "a mistake in the tariffs exits with 2" with scenarios {
  (tariff, message) = each(
    (
      tariff_json("Day", "daily", summer, `"price": 34`),
      `"[1].term": must be nightly, weekly, monthly or seasonal`,
    ),
    (
      tariff_json("Week", "weekly", summer, `"price": 185, "min_length": 14, "max_length": 13`),
      `"[1]": min_length is above max_length`,
    ),
    (
      tariff_json("Week", "weekly", ("2026-04-01", "2025-09-30"), `"price": 185`),
      `"[1].season": the season ends before it begins`,
    ),
    (
      tariff_json("Week", "weekly", summer, `"price": 185, "maxlength": 10`),
      `"[1]": line 3: maxlength isn't allowed here. Did you mean max_length?`,
    ),
  )
  expect leave(contract_json(), [nights_at_34, tariff], "2026-08-14")
    == refused(2, "tariffs: {message}")
}

test "a negative limit on length exits with 2" with scenarios {
  (limits, field) = each(
    (`"min_length": -10, "max_length": -1`, "min_length"),
    (`"min_length": -0.01`, "min_length"),
    (`"max_length": -0.01`, "max_length"),
  )
  contract = contract_json(starts: "2026-10-31", annual_price: "4000")
  small = tariff_json("Small boats", "monthly", four_years, "\"price\": 300, {limits}")
  expect leave(contract, [months_at_400, small], "2026-12-01")
    == refused(2, "tariffs: \"[1].{field}\": must be at least 0")
}

test "a mistake in how a tariff or a perk is priced exits with 2" with scenarios {
  // Each has a record's fields for its price, and the message from the end of the record's path.
  (fields, message) = each(
    (`"price": 34, "price_per_meter": 3.55`, `": give just one of price and price_per_meter`),
    ("", `": give just one of price and price_per_meter`),
    (`"price": null`, `": give just one of price and price_per_meter`),
    (`"price": 34, "round_up_to": 0.01`, `": round_up_to needs a price_per_meter`),
    (`"price": 34, "min_charged_length": 0`, `": min_charged_length needs a price_per_meter`),
    (`"price_per_meter": -0.01`, `.price_per_meter": must be 0 to 1000000000000`),
    (`"price_per_meter": 1000000000000.01`, `.price_per_meter": must be 0 to 1000000000000`),
    (`"price_per_meter": 3.555`, `.price_per_meter": must have at most 2 digits after the point`),
    (`"price_per_meter": 3, "round_up_to": 0`, `.round_up_to": must be more than 0`),
    (
      `"price_per_meter": 3, "round_up_to": 0.125`,
      `.round_up_to": must have at most 2 digits after the point`,
    ),
    (
      `"price_per_meter": 3, "min_charged_length": -0.01`,
      `.min_charged_length": must be at least 0`,
    ),
  )
  expect leave(contract_json(), [tariff_json("Night", "nightly", summer, fields)], "2026-08-14")
    == refused(2, "tariffs: \"[0]{message}")

  lift = object_json([`"name": "Lift ashore"`, fields, `"used_on": "2026-05-09"`])
  expect leave(contract_json(perks: [lift]), [nights_at_34], "2026-08-14")
    == refused(2, "contract: \"perks[0]{message}")
}

test "a tariff that's too large for the longest boat exits with 2" with scenarios {
  (too_costly, longest) = ("a payment above 1,000,000,000,000.00", "92233720368547758.07")
  (length, fields, excess): (Str, Text, Str) = each(
    ("10.01", `"price_per_meter": 100000000000`, too_costly),
    ("10", "\"price_per_meter\": 0.01, \"round_up_to\": {longest}", too_costly),
    ("10", "\"price_per_meter\": 2, \"min_charged_length\": {longest}", too_costly),
    (
      longest,
      `"price_per_meter": 0, "round_up_to": 1`,
      "a charged length that's too long to count",
    ),
  )
  contract = contract_json(changes: [("2027-01-01", "A7", length)])
  tariffs = [
    tariff_json("Night", "nightly", summer, `"price": 34`),
    tariff_json("Month", "monthly", summer, fields),
  ]
  expect leave(contract, tariffs, "2026-04-05")
    == refused(2, "tariffs: the tariff \"Month\" has {excess} for the longest boat")
}

test "a stray space in a berth's name exits with 2, and names its file" with scenarios {
  (contract, berths, message): (Text, Str, Str) = each(
    (contract_json(berth: "A7 "), `["A7"]`, `contract: the berth "A7 "`),
    (contract_json(changes: [("2027-03-31", " B1", "9.5")]), `["A7"]`, `contract: the berth " B1"`),
    (
      contract_json(),
      `["A6", "\u00a0A7"]`,
      "tariffs: the berth \"\u{A0}A7\" in the tariff \"Season\"",
    ),
  )
  season = tariff_json("Season", "seasonal", summer, "\"price\": 2000, \"berths\": {berths}")
  expect leave(contract, [nights_at_34, season], "2026-09-30")
    == refused(2, "{message} begins or ends with white space")
}

test "a seasonal tariff of more than 366 nights exits with 2" with scenarios {
  too_long = ("2026-04-01", each("2027-09-30", "2027-04-02"))
  season = tariff_json("Season", "seasonal", too_long, `"price": 2000, "berths": ["A7"]`)
  expect leave(contract_json(), [nights_at_34, season], "2026-12-01")
    == refused(2, `tariffs: the seasonal tariff "Season" has a season of more than 366 nights`)
}

test "a season that's too long is named before an earlier tariff's payment" with scenarios {
  too_long = ("2026-04-01", "2027-09-30")
  tariffs = [
    tariff_json("Big", "monthly", whole_year, `"price_per_meter": 1000000000000`),
    tariff_json("Overlong", "seasonal", too_long, `"price": 2000, "berths": ["A7"]`),
  ]
  expect leave(contract_json(), tariffs, "2026-08-01")
    == refused(2, `tariffs: the seasonal tariff "Overlong" has a season of more than 366 nights`)
}

test "a mistake in a tariff is named before the total of the perks" with scenarios {
  lift = `{"name": "Lift", "price": 1000000000000, "used_on": "2026-05-09"}`
  contract = contract_json(perks: [lift, lift])
  expect leave(contract, [nights_at_34], "2026-08-01")
    == refused(2, "contract: the perks come to more than 1,000,000,000,000.00")

  season = tariff_json("Season", "seasonal", summer, `"price": 2000, "berths": ["A7 "]`)
  message = `the berth "A7 " in the tariff "Season" begins or ends with white space`
  expect leave(contract, [nights_at_34, season], "2026-08-01") == refused(2, "tariffs: {message}")
}

test "input that's just short of each slip has no refusal and no note" with scenarios {
  contract = contract_json(
    berth: "Pier 7",
    changes: [("2026-12-05", "B1", "9.5")],
    perks: [`{"name": "Lift", "price": 260, "used_on": "2026-05-09", "earned_on": "2026-04-01"}`],
    leaving_fee_percent: "0",
  )

  longest_season = ("2026-04-01", "2027-04-01")
  tariffs = [
    tariff_json("Night", "nightly", ("2026-01-01", "2028-12-31"), `"price": 34`),
    tariff_json("Year", "seasonal", longest_season, `"price": 4000, "berths": ["pier 7"]`),
  ]
  options = "2026-12-01 --compare 2026-12-06"
  expected = """
    Contract from 2026-04-01, leaving on 2026-12-01 after 244 nights

    Tariff  First night  Last night  Nights         Price    Charge
    Year    2026-04-01   2026-11-30     244  1 x 4,000.00  4,000.00

    Perk  Used on     Standing  Charge
    Lift  2026-05-09  earned      0.00

    Stays                                   4,000.00
    Perks                                       0.00
    Leaving fee, 0.00% for 121 nights left      0.00
    Retained                                4,000.00
    Prepaid                                 4,800.00
    Refund                                    800.00

    Leaving on  Refund  Difference
    2026-12-01  800.00              the date given
    2026-12-06  766.00      -34.00

    """
  expect leave(contract, tariffs, options) == CommandResult { stdout: expected }
}

test "empty lists of changes and perks aren't a mistake" with scenarios {
  contract = object_json([
    `"starts": "2026-04-01", "annual_price": 4800, "berth": "A7", "boat_length": 9.5`,
    `"changes": [], "perks": []`,
  ])

  outcome = leave(contract, [nights_at_34], "2026-05-31")
  expect outcome.exit_code == 0 and outcome == leave(contract_json(), [nights_at_34], "2026-05-31")
}
