// Lemmas that compare what the same nights cost on two schedules.

part of berth

// If two schedules agree on the first `held` nights, the other's mix for them can be bought on this
// one, for the same cost.
proof fn same_nights_cost_no_more(schedule: Schedule, other: Schedule, held: Int) {
  require schedule.tariffs == other.tariffs and schedule.nights.size == other.nights.size
  require 0 <= held <= other.covered_nights
  require every night in 0..held { schedule.nights[night] == other.nights[night] }
  claim held <= schedule.covered_nights and schedule.mixes[held].cost <= other.mixes[held].cost

  mix = other.mixes[held]
  paid_nights_have_tariffs(mix, held, other.tariffs, other.nights)
  prove held <= schedule.covered_nights
  prove every stay in mix.stays { is_permitted(stay, schedule.tariffs, schedule.nights) } by {
    prove longest_boat(schedule.nights, stay.from, stay.until)
      == longest_boat(other.nights, stay.from, stay.until)
  }

  prove covers(mix.stays, held, schedule.tariffs, schedule.nights)
}

// The stays that begin in the first `held` nights cover them, and are all on listed tariffs.
proof fn later_tariffs_save_nothing(
  cheapest: Mix,
  held: Int,
  listed: [Tariff],
  stays: [Stay],
  fuller: [Tariff],
  nights: [Night],
) {
  require 0 <= held <= nights.size
  require is_cheapest(cheapest, held, listed, nights) and covers(stays, held, fuller, nights)
  require every tariff in fuller {
    listed.has(tariff) or every night in nights[..held] { not is_permitted_on(tariff, night) }
  }

  claim cheapest.cost <= stays.sum(stay => stay.price)

  early = stays.filter(stay => stay.from < held)
  renumbered = early.map(stay => relisted(stay, fuller, listed))
  prove covers(renumbered, held, listed, nights)
}

// The same stay, with its tariff's position in another list.
spec fn relisted(stay: Stay, from: [Tariff], to: [Tariff]) -> Stay {
  tariff = from.get(stay.tariff) else return stay
  position = to.find(tariff) else return stay
  Stay { ..stay, tariff: position }
}

// Each tariff has the conditions of the other list's, and the same payment for that boat.
spec fn are_alike(tariffs: [Tariff], others: [Tariff], boat_length: Meters) -> Bool {
  tariffs.size == others.size and every index, tariff in tariffs {
    has_same_conditions(tariff, others[index])
      and price_for(tariff.rate(), boat_length) == price_for(others[index].rate(), boat_length)
  }
}

// Each of the other schedule's mixes can be bought on this one's tariffs, for the same cost.
proof fn stays_cost_no_more(schedule: Schedule, other: Schedule, boat_length: Meters) {
  require schedule.nights == other.nights and has_one_boat(schedule.nights, boat_length)
  require are_alike(schedule.tariffs, other.tariffs, boat_length)
  claim schedule.covered_nights >= other.covered_nights
  claim every held, mix in other.mixes { schedule.mixes[held].cost <= mix.cost }

  prove schedule.covered_nights >= other.covered_nights
  prove every held, mix in other.mixes { schedule.mixes[held].cost <= mix.cost } by {
    prove covers(mix.stays, held, other.tariffs, other.nights)
    alike_tariffs_save_nothing(
      schedule.mixes[held],
      held,
      schedule.tariffs,
      mix.stays,
      other.tariffs,
      other.nights,
      boat_length,
    )
  }
}

proof fn alike_tariffs_save_nothing(
  cheapest: Mix,
  held: Int,
  tariffs: [Tariff],
  stays: [Stay],
  others: [Tariff],
  nights: [Night],
  boat_length: Meters,
) {
  require has_one_boat(nights, boat_length) and are_alike(tariffs, others, boat_length)
  require are_chargeable(tariffs, nights)
  require is_cheapest(cheapest, held, tariffs, nights) and covers(stays, held, others, nights)
  claim cheapest.cost <= stays.sum(stay => stay.price)

  prove every stay in stays { longest_boat(nights, stay.from, stay.until) == boat_length }

  remeasured = stays.map(stay => {
    Stay { ..stay, charged_length: charged_length_for(tariffs[stay.tariff].rate(), boat_length) }
  })

  prove covers(remeasured, held, tariffs, nights)
}
