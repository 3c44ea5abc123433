// Which contracts and tariffs are refused, and which only just aren't.

import ./samples {
  change, contract, date, lift, lift_by_the_meter, nights_at_10, schedule_for, season, tariff,
  tariff_by_the_meter, with_longer_boat,
}

// Changes

test "a change has to be on one of the contract's nights" {
  agreed = contract("2026-01-01")
  inside = change(each("2026-01-01", "2026-12-31"), "B2", 10)
  _ = Schedule(Contract { ..agreed, changes: [inside] }, [])

  outside = change(each("2025-12-31", "2027-01-01"), "B2", 10)
  expect Schedule(Contract { ..agreed, changes: [outside] }, []) fails :change_outside_contract(_)
}

test "two changes on one date are refused" {
  changes: List<Change> = [change("2026-05-01", "B2", 10), change("2026-05-01", "C3", 10)]
  expect Schedule(Contract { ..contract("2026-01-01"), changes }, []) fails :two_changes_on(_)
}

test "a contract with a slip in it has no schedule" {
  changes: List<Change> = [change("2025-05-01", "B2", 10)]
  expect Schedule(
    Contract { ..contract("2026-01-01"), changes },
    [],
  ) fails :change_outside_contract(_)
}

// Berths' names

// These are the characters that Unicode gives the property White_Space.
fn is_white_space(code: Int) -> Bool {
  code is 0x09..=0x0D | 0x20 | 0x85 | 0xA0 | 0x1680 | 0x2000..=0x200A
    or code is 0x2028 | 0x2029 | 0x202F | 0x205F | 0x3000
}

test "white space is refused at either end of a berth's name, and no other character is" {
  for code in 0..=0x10FFFF {
    letter = Char.of(u32(code)) else continue
    expect is_trimmed("{letter}A7") != is_white_space(code)
    expect is_trimmed("A7{letter}") != is_white_space(code)
    expect is_trimmed("A{letter}7")
  }
}

test "a berth with white space at an end is refused wherever it's listed, even if it's not held" {
  berth = each("A7 ", "\tA7", "A7\u{3000}", " ")
  (agreed, first_night) = (contract("2026-01-01"), "2026-01-01")
  replaced = Contract { ..agreed, berth, changes: [change(first_night, "A1", 10)] }
  moved = Contract { ..agreed, changes: [change("2026-12-31", berth, 10)] }
  expect Schedule(each(replaced, moved), []) fails :untrimmed_berth(named) and named == berth

  unused = Tariff { ..tariff(:weekly, 180), berths: ["B1", berth] }
  expect Schedule(agreed, [tariff(:nightly, 40), unused]) fails :untrimmed_tariff_berth(
    "weekly",
    listed,
  ) and listed == berth
}

test "a berth's name may have spaces inside it, or be empty" {
  berth = each("Pier 7", "Pier\u{A0}7", "")
  inner = Tariff { ..tariff(:nightly, 40), berths: [berth] }
  schedule = Schedule(Contract { ..contract("2026-01-01"), berth }, [inner])
  expect schedule.quote(date("2026-01-02")).retained == 40
}

// Perks

test "a perk has to be used in the contract's year" {
  outside = lift(150, each("2025-12-31", "2027-01-01"))
  expect schedule_for(nights_at_10, [outside]) fails :perk_outside_contract(_)
}

test "a perk can't be earned before the contract's first night" {
  too_soon = lift(each(0, 150), "2026-12-31", each("2025-12-31", "0000-01-01"))
  perks = [lift(5, "2026-01-02"), too_soon]
  expect schedule_for(nights_at_10, perks) fails :earned_before_start("lift", on)
    and on == too_soon.earned_on
}

test "a perk may be earned before it's used, or long after the contract ends" {
  (earned_on, charge): (Str, Money) =
    each(("2026-01-01", 0), ("2026-01-31", 0), ("9999-12-31", 150))
  quote = schedule_for(nights_at_10, [lift(150, "2026-02-01", earned_on)]).quote(date("2026-02-01"))
  expect quote.perk_charges == charge
}

test "perks that are too costly to add up are refused" {
  perks = [lift(max_price, "2026-02-01"), lift(0.01, "2026-03-01")]
  expect schedule_for(nights_at_10, perks) fails :perks_too_costly
}

test "the limit on perks is for those that are owed on the same date" {
  second = lift(max_price, "2026-03-01")
  one_at_a_time = schedule_for(nights_at_10, [lift(max_price, "2026-02-01", "2026-03-01"), second])
  expect one_at_a_time.quote(date(each("2026-02-28", "2026-03-01"))).perk_charges == max_price

  overlapping = lift(0.01, "2026-02-01", "2026-03-02")
  expect schedule_for(nights_at_10, [overlapping, second]) fails :perks_too_costly
}

test "a perk's payment has to be within the limit for its own boat, even if it's never owed" {
  expect with_longer_boat([lift_by_the_meter(100_000_000_000, "2026-01-31")]).perks[0].price
    == max_price

  never_owed = lift_by_the_meter(100_000_000_000, "2026-02-01", "2026-01-01")
  expect with_longer_boat([never_owed]) fails :perk_too_large("lift", :payment)
}

test "payments by the meter count toward the limit on the perks that are owed" {
  perks = [lift_by_the_meter(100_000_000_000, "2026-01-31"), lift(0.01, "2026-03-01")]
  expect with_longer_boat(perks) fails :perks_too_costly
}

// Tariffs

test "a tariff is read exactly when its limits on length are in order, from 0 up" {
  limits: List<Meters?> = [none, -10, -1, -0.01, 0, 0.01, 9.5]
  (shortest, longest) = (each(limits), each(limits))
  var fields = `"name": "Night", "term": "nightly", "price": 40, `
  fields.add(`"season": {"first_night": "2026-04-01", "last_night": "2026-09-30"}`)
  if shortest is some(limit) { fields.add(", \"min_length\": {limit}") }
  if longest is some(limit) { fields.add(", \"max_length\": {limit}") }

  is_valid = 0 <= (shortest else 0) <= (longest else 100)
  _ = json.decode_strict<Tariff>("\{{fields}}") catch e {
    expect not is_valid and "{e}".contains("length")
    return
  }

  expect is_valid
}

test "a seasonal tariff may have 366 nights, and another term any number" {
  // The second season has a 29 February, and the third begins long before the contract.
  (first_night, last_allowed, too_late) = each(
    ("2026-04-01", "2027-04-01", "2027-04-02"),
    ("2027-04-01", "2028-03-31", "2028-04-01"),
    ("0001-01-01", "0002-01-01", "9999-12-31"),
  )
  (agreed, listed) = (contract("2026-01-01"), tariff(each(Term.all), 40))
  _ = Schedule(agreed, [Tariff { ..listed, season: season(first_night, last_allowed) }])

  longer = Tariff { ..listed, season: season(first_night, too_late) }
  if listed.term is :seasonal {
    expect Schedule(agreed, [tariff(:nightly, 40), longer]) fails :season_too_long("seasonal")
  } else {
    _ = Schedule(agreed, [longer])
  }
}

test "a tariff's payment has to be within the limit for the longest boat, even if it's never used" {
  unused = Tariff {
    ..tariff_by_the_meter(:monthly, 100_000_000_000),
    season: season("2020-01-01", "2020-01-31"),
    max_length: 5,
  }

  _ = Schedule(contract("2026-01-01"), [unused])

  changes: List<Change> = [change(each("2026-01-01", "2026-12-31"), "A1", 10.01)]
  longer = Contract { ..contract("2026-01-01"), changes }
  expect Schedule(longer, [tariff(:nightly, 40), unused]) fails :tariff_too_large(
    "monthly",
    :payment,
  )
}

test "a boat that's replaced on the first night doesn't count toward that limit" {
  changes: List<Change> = [change("2026-01-01", "A1", 10)]
  replaced = Contract { ..contract("2026-01-01"), boat_length: 20, changes }
  schedule = Schedule(replaced, [tariff_by_the_meter(:monthly, 100_000_000_000)])
  expect schedule.quote(date("2026-01-02")).mix.cost == max_price
}
