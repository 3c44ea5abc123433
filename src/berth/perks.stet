// Perks that came free with the annual contract, and have to be paid for if they weren't earned.

part of berth

// A perk is earned by leaving on or after `earned_on`. Without that date, it takes the whole year.
pub data Perk {
  name: Text,
  price: Price? = none,
  price_per_meter: Price? = none,
  round_up_to: LengthStep? = none,
  min_charged_length: LengthLimit? = none,
  used_on: Date,
  earned_on: Date? = none,
}
  where (price is none) != (price_per_meter is none), "give just one of price and price_per_meter",
    price is none or round_up_to is none, "round_up_to needs a price_per_meter",
    price is none or min_charged_length is none, "min_charged_length needs a price_per_meter"

pub fn Perk.rate(self) -> Rate {
  claim is_as_entered(result, @price, @price_per_meter, @round_up_to, @min_charged_length)

  rate_of(@price, @price_per_meter, @round_up_to, @min_charged_length)
}

// A perk with its payment, which is due if it's owed. A flat price has no charged length.
pub data PricedPerk { perk: Perk, price: Price, charged_length: Meters? }

// These are the contract's perks, in order, each priced for the boat on the night of its use.
pub spec fn are_perks_of(contract: Contract, perks: [PricedPerk]) -> Bool {
  perks.size == contract.perks.size and every index, priced in perks {
    boat_length = boat_on(contract, priced.perk.used_on)
    priced.perk == contract.perks[index]
      and priced.price == price_for(priced.perk.rate(), boat_length)
      and priced.charged_length == charged_length_for(priced.perk.rate(), boat_length)
  }
}

pub spec fn has_chargeable_perks(contract: Contract) -> Bool {
  every perk in contract.perks { is_chargeable(perk.rate(), boat_on(contract, perk.used_on)) }
}

fn Contract.priced_perks(self, nights: [Night]) -> List<PricedPerk> fails ContractError {
  proved require has_valid_dates(self) and are_nights_of(self, nights)
  claim succeeds == has_chargeable_perks(self)
  claim if succeeds { are_perks_of(self, result) }
  claim if fails error { is_mistake_in_contract(error, self) }

  @perks.map(perk => {
    night = nights[time.days_between(@starts, perk.used_on)]
    Payment { price, charged_length } = perk.rate().payment(night.boat_length) catch excess {
      fail ContractError.perk_too_large(perk.name, excess)
    }

    PricedPerk { perk, price, charged_length }
  })
}

// A perk is `unused` for a leaving date that comes before it was used.
pub type Standing = unused | earned | owed

// The perk had been used by the day of leaving, and hadn't been earned.
pub spec fn is_owed(perk: Perk, leaving: Date) -> Bool {
  perk.used_on <= leaving
    and (perk.earned_on is none or perk.earned_on is some(on) and leaving < on)
}

pub spec fn owed_for(perks: [PricedPerk], leaving: Date) -> Money {
  perks.sum(priced => if is_owed(priced.perk, leaving) { priced.price } else { 0 })
}

// The same total, for a contract whose perks haven't been priced yet.
pub spec fn owed_under(contract: Contract, leaving: Date) -> Money {
  contract.perks.sum(perk => {
    if is_owed(perk, leaving) { price_for(perk.rate(), boat_on(contract, perk.used_on)) } else { 0 }
  })
}

// Of the perks that are owed on `leaving`, these wouldn't be earned by staying until `later`.
pub spec fn still_owed_for(perks: [PricedPerk], leaving: Date, later: Date) -> Money {
  perks.sum(priced => {
    if is_owed(priced.perk, leaving) and is_owed(priced.perk, later) { priced.price } else { 0 }
  })
}

pub fn Perk.standing(self, leaving: Date) -> Standing {
  claim (result is :owed) == is_owed(self, leaving)

  if leaving < @used_on { return :unused }
  if @earned_on is some(earned_on) and earned_on <= leaving { :earned } else { :owed }
}

fn perk_charges_on(leaving: Date, perks: [PricedPerk]) -> Price fails ContractError {
  claim if succeeds { result == owed_for(perks, leaving) }
  claim succeeds == (owed_for(perks, leaving) <= max_price)
  claim if fails error { error is :perks_too_costly }

  var total: Price = 0
  for priced in perks {
    if priced.perk.standing(leaving) is not :owed { continue }
    total = Price.of(total + priced.price) else fail :perks_too_costly
  }

  total
}

// Returns what's owed for leaving on the date of each night.
fn Contract.perk_charges(self, perks: [PricedPerk], nights: [Night]) -> List<Price>
    fails ContractError {
  proved require has_valid_dates(self) and are_nights_of(self, nights) and are_perks_of(self, perks)
  claim succeeds == every date: Date { owed_under(self, date) <= max_price }
  claim if fails error { error is :perks_too_costly }
  claim if succeeds {
    result.size == nights.size
      and every held, night in nights { result[held] == owed_for(perks, night.date) }
  }

  prove every date: Date { owed_for(perks, date) == owed_under(self, date) } by {
    priced_perks_owe_the_same(self, perks, date)
  }

  prove if every date: Date { owed_under(self, date) <= max_price } {
    every night in nights { owed_for(perks, night.date) <= max_price }
  }

  charges = nights.map(night => perk_charges_on(night.date, perks))
  prove every date: Date { owed_for(perks, date) <= max_price } by {
    some_night_owes_as_much(self, perks, nights, date)
  }

  charges
}

fn perk_charges_left(leaving: Date, later: Date, perks: [PricedPerk]) -> Price {
  proved require owed_for(perks, leaving) <= max_price
  claim never panics
  claim result == still_owed_for(perks, leaving, later)

  prove still_owed_for(perks, leaving, later) <= owed_for(perks, leaving)
  perks.sum(priced => {
    perk = priced.perk
    if perk.standing(leaving) is :owed and perk.standing(later) is :owed { priced.price } else { 0 }
  })
}

// Pricing a contract's perks doesn't change what's owed for them.
proof fn priced_perks_owe_the_same(contract: Contract, perks: [PricedPerk], date: Date) {
  require are_perks_of(contract, perks)
  claim owed_for(perks, date) == owed_under(contract, date)
}

// Nothing is owed before the contract starts, and no more after it ends than on its last night. So
// it's enough to add up the perks for each of its nights.
proof fn some_night_owes_as_much(
  contract: Contract,
  perks: [PricedPerk],
  nights: [Night],
  date: Date,
) {
  require has_valid_dates(contract) and are_nights_of(contract, nights) and nights.size > 0
  require are_perks_of(contract, perks)
  claim any night in nights { owed_for(perks, date) <= owed_for(perks, night.date) }

  nearest = nights[max(0, min(time.days_between(contract.starts, date), nights.size - 1))]
  prove every priced in perks {
    if is_owed(priced.perk, date) { is_owed(priced.perk, nearest.date) }
  }

  prove owed_for(perks, date) <= owed_for(perks, nearest.date)
}
