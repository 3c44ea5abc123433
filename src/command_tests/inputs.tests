// Writes the JSON that the tests give to the command. It calls none of the library's code, and its
// numbers are text, so that a test can give one that the library would refuse.

// Each change is a date, a berth and a boat's length, and each perk is a JSON object. An optional
// field that isn't given is left out.
pub fn contract_json(
  starts: Str = "2026-04-01",
  annual_price: Str = "4800",
  berth: Str = "A7",
  boat_length: Str = "9.5",
  changes: [(Str, Str, Str)] = [],
  perks: [Str] = [],
  leaving_fee_percent: Str? = none,
) -> Text {
  var fields: List<Text> = [
    "\"starts\": \"{starts}\"",
    "\"annual_price\": {annual_price}",
    "\"berth\": \"{berth}\"",
    "\"boat_length\": {boat_length}",
  ]
  if not changes.is_empty() {
    fields.push("\"changes\": [{changes.map(change_json).join(", ")}]")
  }

  if not perks.is_empty() { fields.push("\"perks\": [{perks.join(", ")}]") }
  if leaving_fee_percent is some(percent) { fields.push("\"leaving_fee_percent\": {percent}") }
  object_json(fields)
}

fn change_json(change: (Str, Str, Str)) -> Text {
  (on, berth, boat_length) = change
  "\{\"on\": \"{on}\", \"berth\": \"{berth}\", \"boat_length\": {boat_length}}"
}

// A season is its first night and its last. `fields` has the tariff's price and any limits.
pub fn tariff_json(name: Str, term: Str, season: (Str, Str), fields: Str) -> Text {
  required = """
    "name": "{name}", "term": "{term}",
    "season": \{"first_night": "{season.0}", "last_night": "{season.1}"}
    """
  object_json([required, fields])
}

// Each part has some of the object's fields, or is empty.
pub fn object_json(parts: [Text]) -> Text {
  "\{{parts.filter(part => not part.is_empty()).join(", ")}}"
}

pub const summer = ("2026-04-01", "2026-09-30")
pub const winter = ("2026-10-01", "2027-03-31")
pub const whole_year = ("2026-04-01", "2027-03-31")
pub const four_years = ("2026-01-01", "2029-12-31")

pub const nights_at_34: Text = tariff_json("Night", "nightly", whole_year, `"price": 34`)
pub const months_at_590: Text = tariff_json("Month", "monthly", whole_year, `"price": 590`)
pub const months_at_400: Text = tariff_json("Month", "monthly", four_years, `"price": 400`)

pub const summer_in_a7_at_2000: Text =
  tariff_json("Season", "seasonal", summer, `"price": 2000, "berths": ["A7"]`)

pub const summer_nights_and_season: List<Text> = [
  tariff_json("Summer night", "nightly", summer, `"price": 34`),
  tariff_json("Summer season", "seasonal", summer, `"price": 3650`),
]
