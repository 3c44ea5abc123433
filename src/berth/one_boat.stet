// With one boat all year, prices by the meter only save the harbormaster some arithmetic.

part of berth

// The tariffs differ at most in their names and how they're priced.
pub spec fn has_same_conditions(tariff: Tariff, other: Tariff) -> Bool {
  tariff.term == other.term
    and tariff.season == other.season
    and tariff.min_length == other.min_length
    and tariff.max_length == other.max_length
    and tariff.berths == other.berths
}

// `flat` has the same contract and tariffs, with each payment for that boat given as a flat price.
pub spec fn is_worked_out(flat: Schedule, published: Schedule, boat_length: Meters) -> Bool {
  flat.contract == Contract { ..published.contract, perks: flat.contract.perks }
    and flat.tariffs.size == published.tariffs.size
    and flat.contract.perks.size == published.contract.perks.size
    and (every index, tariff in published.tariffs {
      has_same_conditions(flat.tariffs[index], tariff)
        and flat.tariffs[index].price is some(price)
        and price == price_for(tariff.rate(), boat_length)
    })
    and every index, perk in published.contract.perks {
      other = flat.contract.perks[index]
      other.used_on == perk.used_on
        and other.earned_on == perk.earned_on
        and other.price is some(price)
        and price == price_for(perk.rate(), boat_length)
    }
}

// The same dates can be priced either way, and each has the same refund.
pub proof fn one_boat_refunds_as_flat_prices(
  published: Schedule,
  flat: Schedule,
  boat_length: Meters,
  leaving: Date,
) {
  require has_one_boat(published.nights, boat_length)
  require is_worked_out(flat, published, boat_length)
  claim (published.quote(leaving) succeeds) == (flat.quote(leaving) succeeds)
  claim if published.quote(leaving) returns first and flat.quote(leaving) returns second {
    first.refund == second.refund
  }

  prove are_nights_of(published.contract, flat.nights)

  nights_are_settled(published.contract, published.nights, flat.nights)
  prove are_alike(published.tariffs, flat.tariffs, boat_length)
  prove are_alike(flat.tariffs, published.tariffs, boat_length)
  cost_ignores_kind_of_price(published, flat, flat.covered_nights, boat_length)
  cost_ignores_kind_of_price(flat, published, published.covered_nights, boat_length)

  prove every index, priced in published.perks { priced.price == flat.perks[index].price } by {
    boat_is_the_nights(published.contract, published.nights, priced.perk.used_on)
  }

  if published.quote(leaving) returns first and flat.quote(leaving) succeeds {
    held = first.nights_held
    prove every later in held..flat.quotable_dates {
      published.charges_until(held, later) == flat.charges_until(held, later)
    } by {
      cost_ignores_kind_of_price(published, flat, later, boat_length)
      cost_ignores_kind_of_price(flat, published, later, boat_length)

      // Without this step, the search takes far longer.
      prove published.fee_after(later) == flat.fee_after(later)
      perks_owe_the_same(
        published.perks,
        flat.perks,
        flat.nights[held].date,
        flat.nights[later].date,
      )
    }
  }
}

pub spec fn has_one_boat(nights: [Night], boat_length: Meters) -> Bool {
  every night in nights { night.boat_length == boat_length }
}

proof fn boat_is_the_nights(contract: Contract, nights: [Night], date: Date) {
  require has_valid_dates(contract) and are_nights_of(contract, nights)
  require contract.starts <= date < contract.ends()
  claim boat_on(contract, date) == nights[time.days_between(contract.starts, date)].boat_length
}

proof fn perks_owe_the_same(perks: [PricedPerk], others: [PricedPerk], leaving: Date, later: Date) {
  require perks.size == others.size and every index, priced in perks {
    priced.price == others[index].price
      and priced.perk.used_on == others[index].perk.used_on
      and priced.perk.earned_on == others[index].perk.earned_on
  }

  claim still_owed_for(perks, leaving, later) == still_owed_for(others, leaving, later)
}
