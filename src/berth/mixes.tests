import ./marinas { months_from }
import ./samples { change, contract, date, season, tariff, tariff_by_the_meter }

// Describes the cheapest mix for a contract's first nights, as in "weekly 0..7, nightly 7..8".
fn mix_for(count: Size, tariffs: [Tariff], held: Contract = contract("2026-01-01")) -> Text {
  mix = cheapest_mixes(tariffs, held.nights())[count]
  mix.stays.map(stay => "{tariffs[stay.tariff].name} {stay.from}..{stay.until}").join(", ")
}

const short_stays: List<Tariff> = [
  tariff(:nightly, 40),
  tariff(:weekly, 180),
  tariff(:monthly, 600),
]

test "a longer term is bought as soon as it's cheaper, even if it's cut short" {
  expect mix_for(0, short_stays) == ""
  expect mix_for(2, short_stays) == "nightly 0..1, nightly 1..2"
  expect mix_for(5, short_stays) == "weekly 0..5"
  expect mix_for(8, short_stays) == "weekly 0..7, nightly 7..8"
  expect mix_for(12, short_stays) == "weekly 0..7, weekly 7..12"
  expect mix_for(23, short_stays) == "monthly 0..23"
}

test "between equal costs, the mix with fewer stays is chosen" {
  expect mix_for(4, [tariff(:nightly, 45), tariff(:weekly, 180)]) == "weekly 0..4"
}

test "a month starts wherever it covers the most" {
  // A month from 30 January has 29 nights, but one from 1 February has only 28.
  expect mix_for(30, short_stays, contract("2026-01-30")) == "monthly 0..29, nightly 29..30"

  // A month from 27 February has 28 nights, but one from the 28th has 31.
  expect mix_for(32, short_stays, contract("2026-02-27")) == "nightly 0..1, monthly 1..32"
}

test "any number of calendar months takes just that many monthly payments" {
  // These starts lead into a leap February and a plain one.
  for starts in date("2027-03-01").through(date("2029-02-28")) {
    mixes = cheapest_mixes([tariff(:monthly, 400)], contract("{starts}").nights())
    for count in 1..=12 {
      expect mixes[time.days_between(starts, months_from(starts, count))].stays.size == count
    }
  }
}

test "a stay doesn't run past the end of its season" {
  new_year = Tariff { ..tariff(:seasonal, 50), season: season("2026-01-02", "2026-01-10") }
  expect mix_for(11, [tariff(:nightly, 40), new_year])
    == "nightly 0..1, seasonal 1..10, nightly 10..11"
}

test "a stay runs through a change of boat only if its tariff is for both boats" {
  held = Contract { ..contract("2026-01-01"), changes: [change("2026-01-04", "A1", 13)] }
  small = Tariff { ..tariff(:weekly, 100), name: "small", max_length: 12 }
  large = Tariff { ..tariff(:weekly, 150), name: "large", min_length: 12.01 }
  expect mix_for(7, [small, large], held) == "small 0..3, large 3..7"
  expect mix_for(7, [small, large, tariff(:weekly, 200)], held) == "weekly 0..7"
}

test "a stay can't bridge nights in a berth that its tariff isn't for" {
  changes: List<Change> = [change("2026-01-03", "B2", 10), change("2026-01-04", "A1", 10)]
  inner = Tariff { ..tariff(:weekly, 10), berths: ["A1"] }
  expect mix_for(5, [inner, tariff(:nightly, 40)], Contract { ..contract("2026-01-01"), changes })
    == "weekly 0..2, nightly 2..3, weekly 3..5"
}

test "there's no mix past a night that has no tariff" {
  nights = contract("2026-01-01").nights()
  early = Tariff { ..tariff(:nightly, 40), season: season("2026-01-01", "2026-01-03") }
  late = Tariff { ..tariff(:nightly, 40), season: season("2026-01-05", "2026-12-31") }
  expect cheapest_mixes([early, late], nights).size == 4
  expect cheapest_mixes([], nights).size == 1
}

test "one seasonal stay can last for all of a leap year" {
  expect mix_for(366, [tariff(:seasonal, 5000)], contract("2028-01-01")) == "seasonal 0..366"
}

// The boat is 10 m long, but 14 m on the fourth and fifth nights, and 12 m from then on.
fn three_boats() -> Contract {
  changes: List<Change> = [change("2026-01-04", "A1", 14), change("2026-01-06", "A1", 12)]
  Contract { ..contract("2026-01-01"), changes }
}

test "a stay by the meter pays for the longest boat of the nights that it's used for" {
  mixes =
    cheapest_mixes([tariff_by_the_meter(each(:weekly, :seasonal), 20)], three_boats().nights())
  expect mixes[3].stays == [Stay { tariff: 0, price: 200, charged_length: 10, from: 0, until: 3 }]
  expect mixes[4].cost == 280
  expect mixes[7].stays == [Stay { tariff: 0, price: 280, charged_length: 14, from: 0, until: 7 }]
}

test "a stay by the meter ends at a change of boat if that's cheaper" {
  expect mix_for(10, [tariff_by_the_meter(:weekly, 20)], three_boats())
    == "weekly 0..3, weekly 3..10"

  // Ending the first week as the longest boat goes would save nothing, so it stays whole.
  expect mix_for(12, [tariff_by_the_meter(:weekly, 20)], three_boats())
    == "weekly 0..7, weekly 7..12"
}

test "between equal payments, the first tariff is chosen, however it's priced" {
  flat = Tariff { ..tariff(:weekly, 200), name: "flat" }
  expect mix_for(7, [flat, tariff_by_the_meter(:weekly, 20)]) == "flat 0..7"
  expect mix_for(7, [tariff_by_the_meter(:weekly, 20), flat]) == "weekly 0..7"
}
