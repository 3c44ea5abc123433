// Three ways in which two schedules can differ and still not make one's stays dearer than the
// other's. Each proof shows that the other's stays can be bought on this schedule too, and
// `rebought_stays_cost_no_more` does the rest.

part of berth

// The schedules differ in their boats and berths after the first `held` nights.
proof fn cost_ignores_later_nights(schedule: Schedule, other: Schedule, held: Int) {
  require schedule.tariffs == other.tariffs and schedule.nights.size == other.nights.size
  require 0 <= held <= other.covered_nights
  require every night in 0..held { schedule.nights[night] == other.nights[night] }
  claim held <= schedule.covered_nights and schedule.mixes[held].cost <= other.mixes[held].cost

  prove every stay in other.mixes[held].stays { can_buy(stay, schedule) } by {
    prove longest_boat(schedule.nights, stay.from, stay.until)
      == longest_boat(other.nights, stay.from, stay.until)
    prove sells(schedule.tariffs[stay.tariff], stay, schedule.nights)
  }

  rebought_stays_cost_no_more(schedule, other, held, held)
}

// The other schedule has more tariffs, which are only for nights after the first `held`. It may go
// on to use them, until `later`.
proof fn cost_ignores_later_tariffs(schedule: Schedule, other: Schedule, held: Int, later: Int) {
  require schedule.nights == other.nights and 0 <= held <= later <= other.covered_nights
  require every tariff in other.tariffs {
    schedule.tariffs.has(tariff)
      or every night in 0..held { not is_permitted_on(tariff, schedule.nights[night]) }
  }

  claim held <= schedule.covered_nights and schedule.mixes[held].cost <= other.mixes[later].cost

  prove every stay in other.mixes[later].stays {
    if stay.from < held { can_buy(stay, schedule) }
  } by {
    prove sells(other.tariffs[stay.tariff], stay, schedule.nights)
  }

  rebought_stays_cost_no_more(schedule, other, held, later)
}

// The schedules' tariffs differ in whether they're flat or by the meter, but not in their payments.
proof fn cost_ignores_kind_of_price(
  schedule: Schedule,
  other: Schedule,
  held: Int,
  boat_length: Meters,
) {
  require schedule.nights == other.nights and has_one_boat(schedule.nights, boat_length)
  require are_alike(schedule.tariffs, other.tariffs, boat_length)
  require 0 <= held <= other.covered_nights
  claim held <= schedule.covered_nights and schedule.mixes[held].cost <= other.mixes[held].cost

  prove every stay in other.mixes[held].stays { can_buy(stay, schedule) } by {
    prove longest_boat(schedule.nights, stay.from, stay.until) == boat_length
    prove sells(schedule.tariffs[stay.tariff], stay, schedule.nights)
  }

  rebought_stays_cost_no_more(schedule, other, held, held)
}

// Each tariff has the conditions of the other list's, and the same payment for that boat.
spec fn are_alike(tariffs: [Tariff], others: [Tariff], boat_length: Meters) -> Bool {
  tariffs.size == others.size and every index, tariff in tariffs {
    has_same_conditions(tariff, others[index])
      and price_for(tariff.rate(), boat_length) == price_for(others[index].rate(), boat_length)
  }
}

// Take the stays of the other schedule's mix for `later` nights that begin in the first `held`. If
// each can be bought on this schedule, they cover those nights here, so its own mix is no dearer.
proof fn rebought_stays_cost_no_more(schedule: Schedule, other: Schedule, held: Int, later: Int) {
  require schedule.nights.size == other.nights.size and 0 <= held <= later <= other.covered_nights
  require every stay in other.mixes[later].stays {
    if stay.from < held { can_buy(stay, schedule) }
  }

  claim held <= schedule.covered_nights and schedule.mixes[held].cost <= other.mixes[later].cost

  mix = other.mixes[later]
  prove covers(mix.stays, held, other.tariffs, other.nights)

  early = mix.stays.filter(stay => stay.from < held)
  prove early.sum(stay => stay.price) <= mix.cost
  prove every night in 0..held {
    any stay in early { stay.from <= night < stay.until }
  }

  stays = early.map(stay => rebought(stay, schedule))
  prove every index, stay in early {
    stays[index].from == stay.from and stays[index].until == stay.until
  }

  prove covers(stays, held, schedule.tariffs, schedule.nights)
  prove stays.sum(stay => stay.price) == early.sum(stay => stay.price)
  prove held <= schedule.covered_nights
  prove is_cheapest(schedule.mixes[held], held, schedule.tariffs, schedule.nights)
  prove schedule.mixes[held].cost <= stays.sum(stay => stay.price)
}

spec fn can_buy(stay: Stay, schedule: Schedule) -> Bool {
  any tariff in schedule.tariffs { sells(tariff, stay, schedule.nights) }
}

// The tariff is permitted for the stay's nights, at the stay's price.
spec fn sells(tariff: Tariff, stay: Stay, nights: [Night]) -> Bool {
  is_permitted_for(tariff, stay.from, stay.until, nights)
    and stay.price == price_for(tariff.rate(), longest_boat(nights, stay.from, stay.until))
}

// The same stay, on the first of the schedule's tariffs that sells it.
spec fn rebought(stay: Stay, schedule: Schedule) -> Stay {
  claim result.from == stay.from and result.until == stay.until and result.price == stay.price
  claim if can_buy(stay, schedule) { is_permitted(result, schedule.tariffs, schedule.nights) }

  (tariffs, nights) = (schedule.tariffs, schedule.nights)
  position = tariffs.find_where(tariff => sells(tariff, stay, nights)) else return stay
  (rate, longest) = (tariffs[position].rate(), longest_boat(nights, stay.from, stay.until))
  proof shorter_pays_no_more(rate, longest, longest)
  prove is_chargeable(rate, longest)
  Stay { ..stay, tariff: position, charged_length: charged_length_for(rate, longest) }
}
