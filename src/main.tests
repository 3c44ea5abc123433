// These tests run the real main on a simulated machine.

import server/scenarios { CommandResult, run_command, write_file }

const contract_json: [u8] = embed "../examples/contract.json"
const tariffs_json: [u8] = embed "../examples/tariffs.json"

// Runs the command on a machine that has just these files.
pub fn run_on(files: [(Str, [u8])], arguments: Str) -> CommandResult {
  var outcome: CommandResult? = none
  scenarios.run(main, autostart: false, files: files, () => { outcome = run_command(arguments) })
  outcome else panic("the command was run")
}

// Runs the command on the files "contract" and "tariffs". `options` begins with the leaving date.
pub fn leave(contract: Str, tariffs: [Text], options: Str) -> CommandResult {
  list = "[{tariffs.join(", ")}]"
  files = [("contract", contract.bytes), ("tariffs", list.bytes)]
  run_on(files, "contract tariffs --leaving {options}")
}

fn with_examples(scene: fn()) {
  files = [("contract", contract_json), ("tariffs", tariffs_json)]
  scenarios.run(main, autostart: false, files: files, scene)
}

fn leave_examples(options: Str) -> CommandResult {
  run_command("contract tariffs --leaving {options}")
}

// Runs the command on these files in place of the examples.
fn leave_with(contract: Str, tariffs: [Text], options: Str) -> CommandResult {
  write_file("contract", contract)
  write_file("tariffs", "[{tariffs.join(", ")}]")
  leave_examples(options)
}

// `more` holds any further fields, each after a comma.
fn contract_text(starts: Str, annual_price: Int, berth: Str = "A7", more: Str = "") -> Text {
  """
    \{"starts": "{starts}", "annual_price": {annual_price},
    "berth": "{berth}", "boat_length": 9.5{more}}
    """
}

fn tariff_text(name: Str, term: Str, price: Int, season: (Str, Str), more: Str = "") -> Text {
  """
    \{"name": "{name}", "term": "{term}", "price": {price},
    "season": \{"first_night": "{season.0}", "last_night": "{season.1}"}{more}}
    """
}

const month_tariff: Text = tariff_text("Month", "monthly", 400, ("2026-01-01", "2029-12-31"))

pub fn refused(exit_code: u8, message: Str) -> CommandResult {
  CommandResult { exit_code, stderr: "berth-refund: {message}\n" }
}

test "an owner sells up in August" with scenarios {
  with_examples(() => {
    expected = """
      Contract from 2026-04-01, leaving on 2026-08-14 after 135 nights

      Tariff                 First night  Last night  Nights       Price    Charge
      Summer month, to 10 m  2026-04-01   2026-05-31      61  2 x 590.00  1,180.00
      Summer week, to 10 m   2026-06-01   2026-06-14      14  2 x 185.00    370.00
      Summer night, to 10 m  2026-06-15   2026-06-19       5   5 x 34.00    170.00
      Summer month, to 13 m  2026-06-20   2026-08-13      55  2 x 720.00  1,440.00

      Perk         Used on     Standing    Charge
      Lift ashore  2026-05-09  not earned  260.00
      Hull wash    2026-05-10  earned        0.00

      Stays     3,160.00
      Perks       260.00
      Retained  3,420.00
      Prepaid   4,800.00
      Refund    1,380.00

      Leaving on    Refund  Difference
      2026-07-14  2,100.00     +720.00
      2026-08-07  1,514.00     +134.00
      2026-08-13  1,380.00        0.00
      2026-08-14  1,380.00              the date given
      2026-08-15  1,380.00        0.00
      2026-08-21  1,338.00      -42.00
      2026-09-14    890.00     -490.00
      2026-12-11      0.00   -1,380.00

      """
    expect leave_examples("2026-08-14") == CommandResult { stdout: expected }
  })
}

test "--compare chooses the other dates" with scenarios {
  with_examples(() => {
    expect leave_examples("2026-08-14 --compare 2026-10-01 --compare 2026-04-01").stdout
      .ends_with("""
        Leaving on    Refund  Difference
        2026-04-01  4,800.00   +3,420.00
        2026-08-14  1,380.00              the date given
        2026-10-01    890.00     -490.00

        """)
  })
}

test "--all-dates compares the whole year" with scenarios {
  with_examples(() => {
    output = leave_examples("2026-08-14 --all-dates").stdout
    (_, some(rows)) = output.cut_text("Difference\n") else panic("there's no comparison")
    expect rows.lines().size == 365
    expect rows.starts_with("2026-04-01  4,800.00") and rows.contains("\n2027-03-31      0.00")
    expect leave_examples("2026-08-14 --all-dates --compare 2026-10-01").exit_code == 2
  })
}

const summer = ("2026-04-01", "2026-09-30")

test "a berth is printed as it was typed" with scenarios {
  with_examples(() => {
    expect leave_with(contract_text("2026-10-01", 4800, "Quay c2"), [], "2026-10-02")
      == refused(1, "no tariff covers the night of 2026-10-01 for a 9.50 m boat in berth Quay c2")
  })
}

test "a date that has no refund exits with 1" with scenarios {
  with_examples(() => {
    expect leave_examples("2026-03-31") == refused(1, "the contract doesn't start until 2026-04-01")
    expect leave_examples("2027-04-01")
      == refused(1, "the contract runs its full year on 2027-04-01")

    write_file("contract", contract_json.replace("11.2", "13.5"))
    expect leave_examples("2026-08-14")
      == refused(1, "no tariff covers the night of 2026-06-20 for a 13.50 m boat in berth C2")
  })
}

test "a mistake in the contract exits with 2" with scenarios {
  (right, wrong, message) = each(
    ("4800.00", "-1", `"annual_price": must be 0 to 1000000000000`),
    ("4800.00", "4800.005", `"annual_price": must have at most 2 digits after the point`),
    ("9.5", "0", `"boat_length": must be more than 0`),
    ("2026-06-20", "2025-06-20", "the change on 2025-06-20 is outside the contract's year"),
    ("2026-05-09", "2027-05-09", "the perk used on 2027-05-09 is outside the contract's year"),
    ("2026-04-01", "9999-04-01", "the contract would end after the year 9999"),
  )
  with_examples(() => {
    write_file("contract", contract_json.replace(right, wrong))
    expect leave_examples("2026-08-14") == refused(2, "contract: {message}")
  })
}

test "a mistake in the tariffs exits with 2" with scenarios {
  (right, wrong, message) = each(
    ("weekly", "daily", `"[1].term": must be nightly, weekly, monthly or seasonal`),
    ("10.01", "14", `"[3]": min_length is above max_length`),
    ("2026-09-30", "2025-09-30", `"[0].season": the season ends before it begins`),
    (
      "max_length",
      "maxlength",
      `"[0]": line 5: maxlength isn't allowed here. Did you mean max_length?`,
    ),
  )
  with_examples(() => {
    write_file("tariffs", tariffs_json.replace(right, wrong))
    expect leave_examples("2026-08-14") == refused(2, "tariffs: {message}")
  })
}

test "a negative limit on length exits with 2" with scenarios {
  (limits, field) = each(
    (`"min_length": -10, "max_length": -1`, "min_length"),
    (`"min_length": -0.01`, "min_length"),
    (`"max_length": -0.01`, "max_length"),
  )
  small = tariff_text("Small boats", "monthly", 300, ("2026-01-01", "2029-12-31"), ", {limits}")
  with_examples(() => {
    expect leave_with(contract_text("2026-10-31", 4000), [month_tariff, small], "2026-12-01")
      == refused(2, "tariffs: \"[1].{field}\": must be at least 0")
  })
}

test "a missing file exits with 2" with scenarios {
  with_examples(() => {
    expect run_command("contract x --leaving 2026-08-14") == refused(2, "x: no such file or folder")
  })
}

test "a mistake in how a tariff or a perk is priced exits with 2" with scenarios {
  (fields, message) = each(pricing_mistakes)
  with_examples(() => {
    write_file("tariffs", tariffs_json.replace(`, "price": 34.00`, fields))
    expect leave_examples("2026-08-14") == refused(2, "tariffs: \"[0]{message}")

    write_file("tariffs", tariffs_json)
    write_file("contract", contract_json.replace(`, "price": 260.00`, fields))
    expect leave_examples("2026-08-14") == refused(2, "contract: \"perks[0]{message}")
  })
}

// Each has a record's fields for its price, and the message from the end of the record's path.
const pricing_mistakes: List<(Text, Text)> = [
  (`, "price": 34, "price_per_meter": 3.55`, `": give just one of price and price_per_meter`),
  ("", `": give just one of price and price_per_meter`),
  (`, "price": null`, `": give just one of price and price_per_meter`),
  (`, "price": 34, "round_up_to": 0.01`, `": round_up_to needs a price_per_meter`),
  (`, "price": 34, "min_charged_length": 0`, `": min_charged_length needs a price_per_meter`),
  (`, "price_per_meter": -0.01`, `.price_per_meter": must be 0 to 1000000000000`),
  (`, "price_per_meter": 1000000000000.01`, `.price_per_meter": must be 0 to 1000000000000`),
  (`, "price_per_meter": 3.555`, `.price_per_meter": must have at most 2 digits after the point`),
  (`, "price_per_meter": 3, "round_up_to": 0`, `.round_up_to": must be more than 0`),
  (
    `, "price_per_meter": 3, "round_up_to": 0.125`,
    `.round_up_to": must have at most 2 digits after the point`,
  ),
  (
    `, "price_per_meter": 3, "min_charged_length": -0.01`,
    `.min_charged_length": must be at least 0`,
  ),
]

fn meter_tariff_text(name: Str, term: Str, price_per_meter: Str, more: Str = "") -> Text {
  flat = tariff_text(name, term, 0, summer, more)
  flat.replace(`"price": 0`, "\"price_per_meter\": {price_per_meter}")
}

// Writes a contract for 4,800 from 1 April 2026. Each change is a date, a berth and a length.
fn contract_with_boats(length: Str, changes: [(Str, Str, Str)], perks: [Str] = []) -> Text {
  listed = changes.map(((on, berth, boat_length)) => {
    "\{\"on\": \"{on}\", \"berth\": \"{berth}\", \"boat_length\": {boat_length}}"
  })

  """
    \{"starts": "2026-04-01", "annual_price": 4800, "berth": "A7", "boat_length": {length},
    "changes": [{listed.join(", ")}], "perks": [{perks.join(", ")}]}
    """
}

test "a tariff that's too large for the longest boat exits with 2" with scenarios {
  (too_costly, longest) = ("a payment above 1,000,000,000,000.00", "92233720368547758.07")
  (length, price_per_meter, more, excess): (Str, Str, Text, Str) = each(
    ("10.01", "100000000000", "", too_costly),
    ("10", "0.01", ", \"round_up_to\": {longest}", too_costly),
    ("10", "2", ", \"min_charged_length\": {longest}", too_costly),
    (longest, "0", `, "round_up_to": 1`, "a charged length that's too long to count"),
  )
  contract = contract_with_boats("9.5", [("2027-01-01", "A7", length)])
  tariffs = [
    tariff_text("Night", "nightly", 34, summer),
    meter_tariff_text("Month", "monthly", price_per_meter, more),
  ]
  with_examples(() => {
    expect leave_with(contract, tariffs, "2026-04-05")
      == refused(2, "tariffs: the tariff \"Month\" has {excess} for the longest boat")
  })
}

test "a perk that's too large for its boat exits with 2, on one line" with scenarios {
  with_examples(() => {
    costly = contract_json.replace(`"price": 85.00`, `"price_per_meter": 200000000000`)
    write_file("contract", costly)
    expect leave_examples("2026-04-05")
      == refused(2, `contract: the perk "Hull wash" has a payment above 1,000,000,000,000.00`)

    write_file("contract", costly.replace("Hull wash", `Hull\nwash`))
    expect leave_examples("2026-04-05").stderr.lines().size == 1
  })
}

const whole_year = ("2026-04-01", "2027-03-31")

const nights_and_months: List<Text> = [
  tariff_text("Night", "nightly", 34, whole_year),
  tariff_text("Month", "monthly", 590, whole_year),
]

fn contract_with_fee(percent: Str, annual_price: Int = 4800, starts: Str = "2026-04-01") -> Text {
  contract_text(starts, annual_price, more: ", \"leaving_fee_percent\": {percent}")
}

test "a mistake in the leaving fee exits with 2" with scenarios {
  (percent, message) = each(
    ("100.01", "must be 0 to 100"),
    ("-0.01", "must be 0 to 100"),
    ("1e30", "is out of range"),
    ("7.125", "must have at most 2 digits after the point"),
  )
  with_examples(() => {
    expect leave_with(contract_with_fee(percent), nights_and_months, "2026-08-01")
      == refused(2, "contract: \"leaving_fee_percent\": {message}")
  })
}

const all_year_night: Text = tariff_text("Night", "nightly", 34, whole_year)

// Nights all year, and a season for just the berths that are listed.
fn nights_and_season(season: (Str, Str) = summer, berths: Str = `"A7"`) -> List<Text> {
  [all_year_night, tariff_text("Season", "seasonal", 2000, season, ", \"berths\": [{berths}]")]
}

test "a stray space in a berth's name exits with 2, and names its file" with scenarios {
  (contract, berths, message): (Text, Str, Str) = each(
    (contract_text("2026-04-01", 4800, "A7 "), `"A7"`, `contract: the berth "A7 "`),
    (
      contract_with_boats("9.5", [("2027-03-31", " B1", "9.5")]),
      `"A7"`,
      `contract: the berth " B1"`,
    ),
    (
      contract_text("2026-04-01", 4800),
      `"A6", "\u00a0A7"`,
      "tariffs: the berth \"\u{A0}A7\" in the tariff \"Season\"",
    ),
  )
  with_examples(() => {
    expect leave_with(contract, nights_and_season(berths: berths), "2026-09-30")
      == refused(2, "{message} begins or ends with white space")
  })
}

test "a seasonal tariff of more than 366 nights exits with 2" with scenarios {
  tariffs = nights_and_season((summer.0, each("2027-09-30", "2027-04-02")))
  with_examples(() => {
    expect leave_with(contract_text("2026-04-01", 4800), tariffs, "2026-12-01")
      == refused(2, `tariffs: the seasonal tariff "Season" has a season of more than 366 nights`)
  })
}

test "a perk that's earned before the contract starts exits with 2" with scenarios {
  earned_on = each("2026-01-01", "2026-03-31")
  lift = `{"name": "Lift", "price": 260, "used_on": "2026-05-09", "earned_on": "DATE"}`
  contract = contract_with_boats("9.5", [], [lift.replace("DATE", earned_on)])
  message = "the perk \"Lift\" has an earned_on of {earned_on}, before the contract starts"
  with_examples(() => {
    expect leave_with(contract, nights_and_season(), "2026-09-30")
      == refused(2, "contract: {message}")
  })
}

fn with_fee(contract: Str, percent: Str) -> Text {
  contract.replace(`"perks"`, "\"leaving_fee_percent\": {percent}, \"perks\"")
}

test "input that's just short of each slip has no refusal and no note" with scenarios {
  lift = `{"name": "Lift", "price": 260, "used_on": "2026-05-09", "earned_on": "2026-04-01"}`
  in_a7 = contract_with_boats("9.5", [("2026-12-05", "B1", "9.5")], [lift])
  contract = with_fee(in_a7.replace("A7", "Pier 7"), "0")
  tariffs = [
    tariff_text("Night", "nightly", 34, ("2026-01-01", "2028-12-31")),
    tariff_text("Year", "seasonal", 4000, ("2026-04-01", "2027-04-01"), `, "berths": ["pier 7"]`),
  ]
  with_examples(() => {
    expected = """
      Contract from 2026-04-01, leaving on 2026-12-01 after 244 nights

      Tariff  First night  Last night  Nights         Price    Charge
      Year    2026-04-01   2026-11-30     244  1 x 4,000.00  4,000.00

      Perk  Used on     Standing  Charge
      Lift  2026-05-09  earned      0.00

      Stays                                   4,000.00
      Perks                                       0.00
      Leaving fee, 0.00% for 121 nights left      0.00
      Retained                                4,000.00
      Prepaid                                 4,800.00
      Refund                                    800.00

      Leaving on  Refund  Difference
      2026-12-01  800.00              the date given
      2026-12-06  766.00      -34.00

      """
    expect leave_with(contract, tariffs, "2026-12-01 --compare 2026-12-06")
      == CommandResult { stdout: expected }
  })
}

const readme: [u8] = embed "../README.md"
const meter_tariffs_json: [u8] = embed "../examples/tariffs_by_the_meter.json"

fn is_shown_in_readme(block: Str) -> Bool {
  readme.contains("\n\n{block.lines().map(line => "    {line}\n").join("")}\n")
}

test "the README's price list by the meter runs as shown" with scenarios {
  command = "examples/contract.json examples/tariffs_by_the_meter.json --leaving 2026-07-22"
  files = [
    ("examples/contract.json", contract_json),
    ("examples/tariffs_by_the_meter.json", meter_tariffs_json),
  ]
  scenarios.run(main, autostart: false, files: files, () => {
    expect is_shown_in_readme(meter_tariffs_json.utf8_lossy())
    expect is_shown_in_readme("tmp/main {command}")
    expect is_shown_in_readme(run_command(command).stdout.split_text("\n\n").list()[1])
  })
}

test "the README's leaving fee runs as shown" with scenarios {
  with_examples(() => {
    write_file("contract", contract_json.replace(`"perks"`, `"leaving_fee_percent": 10, "perks"`))
    expect is_shown_in_readme(leave_examples("2026-08-14").stdout.split_text("\n\n").list()[3])
  })
}
