// Why the mixes that are found are the cheapest.

part of berth

// A mix has at most one stay for each night, so its cost can't overflow.
spec fn are_bounded(mixes: [Mix]) -> Bool {
  every held, mix in mixes { 0 <= mix.cost <= max_price * held and mix.stays.size <= held }
}

// Ending the next mix with `best` costs no more than ending it with `other`.
spec fn is_as_cheap(best: Stay?, other: Stay, mixes: [Mix]) -> Bool {
  best is some(stay)
    and stay.from < mixes.size
    and other.from < mixes.size
    and mixes[stay.from].cost + stay.price <= mixes[other.from].cost + other.price
}

// Adding a permitted stay to one mix never gives a cheaper version of another.
spec fn no_stay_improves(mixes: [Mix], tariffs: [Tariff], nights: [Night]) -> Bool {
  every stay: Stay {
    if is_permitted(stay, tariffs, nights) and stay.until < mixes.size {
      mixes[stay.until].cost <= mixes[stay.from].cost + stay.price
    }
  }
}

// Some stay covers the last night held. It's still permitted if it's cut short there, for no more,
// and the other stays cover the nights before it.
proof fn no_cover_is_cheaper(
  stays: [Stay],
  held: Int,
  tariffs: [Tariff],
  nights: [Night],
  mixes: [Mix],
) {
  require 0 <= held < mixes.size and mixes[0].cost == 0
  require are_consecutive(nights) and no_stay_improves(mixes, tariffs, nights)
  require are_chargeable(tariffs, nights)
  require covers(stays, held, tariffs, nights)
  claim mixes[held].cost <= stays.sum(stay => stay.price)
  decreases held

  if held > 0 and stays.find_where(stay => stay.from < held <= stay.until) is some(at) {
    last = stays[at]
    rate = tariffs[last.tariff].rate()
    longest = longest_boat(nights, last.from, held)
    shorter_pays_no_more(rate, longest, longest_boat(nights, last.from, last.until))
    (price, charged_length) = (price_for(rate, longest), charged_length_for(rate, longest))
    prove is_permitted(Stay { ..last, price, charged_length, until: held }, tariffs, nights)
    no_cover_is_cheaper(stays.without(at), last.from, tariffs, nights, mixes)
  }
}

// The stays that pay for a longer time also cover a shorter one.
proof fn longer_costs_no_less(
  short: Mix,
  held: Int,
  long: Mix,
  later: Int,
  tariffs: [Tariff],
  nights: [Night],
) {
  require held <= later
  require is_cheapest(short, held, tariffs, nights) and pays_for(long, later, tariffs, nights)
  claim short.cost <= long.cost

  prove covers(long.stays, held, tariffs, nights)
}

// A night that's paid for has the tariff of the stay that pays for it.
proof fn paid_nights_have_tariffs(mix: Mix, held: Int, tariffs: [Tariff], nights: [Night]) {
  require held <= nights.size and pays_for(mix, held, tariffs, nights)
  claim every night in 0..held {
    any tariff in tariffs { is_permitted_on(tariff, nights[night]) }
  } by {
    if mix.stays.first_where(stay => stay.from <= night < stay.until) is some(stay) {
      prove is_permitted_on(tariffs[stay.tariff], nights[night])
    }
  }
}

// The table's limit on a month never cuts one short.
proof fn month_has_at_most_31_nights(first_night: Date, last_night: Date) {
  claim if is_within_a_month(first_night, last_night) {
    time.days_between(first_night, last_night) < 31
  }
}
