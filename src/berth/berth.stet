// Refunds an abandoned annual marina contract, by repricing the time used as the cheapest permitted
// mix of short stays.

pub module

part contracts, tariffs, perks, rates, checks
part schedules, mixes, fees, waivers, notes, refusals, quotes
part runs, statements, comparisons
part mix_proofs, note_proofs, one_boat, two_schedules

must only panic explicitly

import json { Json }
import time { Date }
import unicode

// An exact amount, in whole cents. The library doesn't care which currency it's in.
pub type Money = Decimal(2)

// This keeps a year of nightly prices well inside 64 bits of cents.
pub const max_price: Money = 1_000_000_000_000

pub type Price = Money where 0 <= it <= max_price

pub type Meters = Decimal(2)
pub type BoatLength = Meters where it > 0
pub type LengthLimit = Meters where it >= 0
pub type LengthStep = Meters where it > 0

// One night of a contract, with the boat and the berth that the owner had on it. A night has the
// date of the evening on which it begins.
pub data Night { date: Date, berth: Text, boat_length: BoatLength }
