// Perks that came free with the annual contract, and have to be paid for if they weren't earned.

part of berth

// A perk is earned by leaving on or after `earned_on`. Without that date, it takes the whole year.
pub data Perk { name: Text, price: Price, used_on: Date, earned_on: Date? = none }

// A perk is `unused` for a leaving date that comes before it was used.
pub type Standing = unused | earned | owed

// The perk had been used by the day of leaving, and hadn't been earned.
pub spec fn is_owed(perk: Perk, leaving: Date) -> Bool {
  perk.used_on <= leaving
    and (perk.earned_on is none or perk.earned_on is some(on) and leaving < on)
}

pub spec fn owed_for(perks: [Perk], leaving: Date) -> Money {
  perks.sum(perk => if is_owed(perk, leaving) { perk.price } else { 0 })
}

// Of the perks that are owed on `leaving`, these wouldn't be earned by staying until `later`.
pub spec fn still_owed_for(perks: [Perk], leaving: Date, later: Date) -> Money {
  perks.sum(perk => if is_owed(perk, leaving) and is_owed(perk, later) { perk.price } else { 0 })
}

pub fn Perk.standing(self, leaving: Date) -> Standing {
  claim (result is :owed) == is_owed(self, leaving)

  if leaving < @used_on { return :unused }
  if @earned_on is some(earned_on) and earned_on <= leaving { :earned } else { :owed }
}

fn perk_charges_on(leaving: Date, perks: [Perk]) -> Price fails ContractError {
  claim if succeeds { result == owed_for(perks, leaving) }
  claim succeeds == (owed_for(perks, leaving) <= max_price)
  claim if fails error { error is :perks_too_costly }

  var total: Price = 0
  for perk in perks {
    if perk.standing(leaving) is not :owed { continue }
    total = Price.of(total + perk.price) else fail :perks_too_costly
  }

  total
}

fn perk_charges_left(leaving: Date, later: Date, perks: [Perk]) -> Price {
  proved require owed_for(perks, leaving) <= max_price
  claim result == still_owed_for(perks, leaving, later)

  perks.sum(perk => {
    if perk.standing(leaving) is :owed and perk.standing(later) is :owed { perk.price } else { 0 }
  })
}

// Nothing is owed before the contract starts, and no more after it ends than on its last night. So
// it's enough to add up the perks for each of its nights.
proof fn some_night_owes_as_much(contract: Contract, nights: [Night], date: Date) {
  require has_sound_dates(contract) and are_nights_of(contract, nights) and nights.size > 0
  claim any night in nights {
    owed_for(contract.perks, date) <= owed_for(contract.perks, night.date)
  }

  nearest = nights[max(0, min(time.days_between(contract.starts, date), nights.size - 1))]
  prove every perk in contract.perks {
    if is_owed(perk, date) { is_owed(perk, nearest.date) }
  }

  prove owed_for(contract.perks, date) <= owed_for(contract.perks, nearest.date)
}
