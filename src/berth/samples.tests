// Short ways to write the library's inputs in tests.

import time { Date }
import ./berth { BoatLength, Change, Contract, Perk, Price, Schedule, Season, Tariff, Term }

pub fn date(text: Str) -> Date { Date.parse(text) else panic("not a date") }

pub fn season(first_night: Str, last_night: Str) -> Season {
  Season { first_night: date(first_night), last_night: date(last_night) }
}

// A tariff for any boat, berth and date, which is named after its term.
pub fn tariff(term: Term, price: Price) -> Tariff {
  Tariff { name: term.name, term, price, season: season("0000-01-01", "9999-12-31") }
}

pub fn tariff_by_the_meter(term: Term, price_per_meter: Price) -> Tariff {
  Tariff { ..tariff(term, 0), price: none, price_per_meter }
}

pub const nights_at_10: List<Tariff> = [tariff(:nightly, 10)]
pub const nights_and_weeks: List<Tariff> = [tariff(:nightly, 40), tariff(:weekly, 180)]

// A contract for a boat of 10 meters in berth A1.
pub fn contract(starts: Str, annual_price: Price = 4000) -> Contract {
  Contract { starts: date(starts), annual_price, berth: "A1", boat_length: 10 }
}

pub fn change(on: Str, berth: Str, boat_length: BoatLength) -> Change {
  Change { on: date(on), berth, boat_length }
}

pub fn lift(price: Price, used_on: Str, earned_on: Str? = none) -> Perk {
  Perk { name: "lift", price, used_on: date(used_on), earned_on: earned_on.map(on => date(on)) }
}

pub fn lift_by_the_meter(price_per_meter: Price, used_on: Str, earned_on: Str? = none) -> Perk {
  Perk { ..lift(0, used_on, earned_on), price: none, price_per_meter }
}

// The schedule of a contract for 2026, at an annual price of 1,000.
pub fn schedule_for(tariffs: [Tariff], perks: [Perk] = []) -> Schedule {
  Schedule(Contract { ..contract("2026-01-01", 1000), perks }, tariffs)
}

// The boat is 10 m long, and 12.5 m from 1 February.
pub fn with_longer_boat(perks: [Perk]) -> Schedule {
  changes: List<Change> = [change("2026-02-01", "A1", 12.5)]
  Schedule(Contract { ..contract("2026-01-01"), changes, perks }, nights_at_10)
}
