// A waiver only looks at the dates that can be priced. This finds out when tariffs for the others
// could have made a refund larger.

part of berth

// If the first night with no tariff and all those after it were free, an owner who has held `held`
// nights could stay on into them for less than `retained`.
pub spec fn Schedule.is_lower_if_free(self, held: Int, retained: Money) -> Bool {
  0 <= held <= @covered_nights
    and any later in @covered_nights..@nights.size { @charges_until(held, later) < retained }
}

fn Schedule.missing_tariffs_from(self, held: Size, retained: Money) -> Date? {
  require held < @quotable_dates
  claim (result is not none) == @is_lower_if_free(held, retained)
  claim if result is some(date) { @is_first_unpriced(date) }

  unpriced = try @nights.get(@covered_nights)
  last = @nights.size - 1
  proof last_free_date_costs_least(self, held)
  if @cost_of_staying_on(held, last) < retained { unpriced.date } else { none }
}

// With the nights free, it's cheapest to stay until the last date, which earns all that can be and
// has the lowest fee.
proof fn last_free_date_costs_least(schedule: Schedule, held: Int) {
  require 0 <= held <= schedule.covered_nights
  claim every later in schedule.covered_nights..schedule.nights.size {
    schedule.charges_until(held, schedule.nights.size - 1) <= schedule.charges_until(held, later)
  } by {
    (perks, nights, last) = (schedule.perks, schedule.nights, schedule.nights.size - 1)
    later_fee_is_no_higher(schedule, later, last)
    prove still_owed_for(perks, nights[held].date, nights[last].date)
      <= still_owed_for(perks, nights[held].date, nights[later].date)
  }
}

// An owner who isn't warned has lost nothing: no tariffs that start on or after the first unpriced
// night could raise their refund, wherever they're put in the list.
pub proof fn no_warning_means_nothing_is_lost(
  schedule: Schedule,
  fuller: Schedule,
  unpriced: Date,
  leaving: Date,
) {
  require fuller.contract == schedule.contract and schedule.is_first_unpriced(unpriced)
  require every tariff in fuller.tariffs {
    schedule.tariffs.has(tariff) or tariff.season.first_night >= unpriced
  }

  claim if schedule.quote(leaving) returns first and fuller.quote(leaving) returns second {
    first.missing_tariffs_from is not none or second.refund <= first.refund
  }

  nights_are_settled(schedule.contract, schedule.nights, fuller.nights)

  // Without the steps from here on, the search takes far longer.
  prove schedule.perks == fuller.perks
  prove every later in 0..schedule.nights.size {
    schedule.fee_after(later) == fuller.fee_after(later)
  }

  prove time.days_between(schedule.contract.starts, unpriced) == schedule.covered_nights
  prove every tariff in fuller.tariffs {
    schedule.tariffs.has(tariff) or every night in schedule.nights[..schedule.covered_nights] {
      not is_permitted_on(tariff, night)
    }
  }

  prove every later, mix in fuller.mixes {
    schedule.mixes[min(later, schedule.covered_nights)].cost <= mix.cost
  } by {
    held = min(later, schedule.covered_nights)
    prove covers(mix.stays, held, fuller.tariffs, fuller.nights)
    prove covers(mix.stays, held, fuller.tariffs, schedule.nights)
    later_tariffs_save_nothing(
      schedule.mixes[held],
      held,
      schedule.tariffs,
      mix.stays,
      fuller.tariffs,
      schedule.nights,
    )
  }
}

// The stays that begin in the first `held` nights cover them, and are all on listed tariffs.
proof fn later_tariffs_save_nothing(
  cheapest: Mix,
  held: Int,
  listed: [Tariff],
  stays: [Stay],
  fuller: [Tariff],
  nights: [Night],
) {
  require 0 <= held <= nights.size
  require is_cheapest(cheapest, held, listed, nights) and covers(stays, held, fuller, nights)
  require every tariff in fuller {
    listed.has(tariff) or every night in nights[..held] { not is_permitted_on(tariff, night) }
  }

  claim cheapest.cost <= stays.sum(stay => stay.price)

  early = stays.filter(stay => stay.from < held)
  renumbered = early.map(stay => relisted(stay, fuller, listed))
  prove covers(renumbered, held, listed, nights)
}

// The same stay, with its tariff's position in another list.
spec fn relisted(stay: Stay, from: [Tariff], to: [Tariff]) -> Stay {
  tariff = from.get(stay.tariff) else return stay
  position = to.find(tariff) else return stay
  Stay { ..stay, tariff: position }
}
