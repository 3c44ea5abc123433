// Finds the cheapest mix of short stays for each number of nights held.
//
// Without its last stay, a cheapest mix is the cheapest one for the nights before that stay. So
// each mix is made by adding one stay to a mix that has already been found.

part of berth

// One payment of a tariff, which is used for the nights `from..until`. The contract's first night
// is 0, and `tariff` is a position in the list of tariffs. A flat price has no charged length.
pub data Stay { tariff: Size, price: Price, charged_length: Meters?, from: Size, until: Size }

pub data Mix { stays: List<Stay>, cost: Money }

pub spec fn is_permitted(stay: Stay, tariffs: [Tariff], nights: [Night]) -> Bool {
  tariff = tariffs.get(stay.tariff) else return false
  is_permitted_for(tariff, stay.from, stay.until, nights)
    and stay.price == price_for(tariff.rate(), longest_boat(nights, stay.from, stay.until))
    and stay.charged_length
      == charged_length_for(tariff.rate(), longest_boat(nights, stay.from, stay.until))
}

// The length of the longest boat on the nights `from..until`.
pub spec fn longest_boat(nights: [Night], from: Int, until: Int) -> Meters {
  require 0 <= from < until <= nights.size
  claim every night in from..until { nights[night].boat_length <= result }
  claim any night in from..until { nights[night].boat_length == result }
  decreases until - from

  if from + 1 == until { return nights[from].boat_length }
  max(nights[from].boat_length, longest_boat(nights, from + 1, until))
}

// The nights `from..until` fit in the tariff's term, and it's permitted on each of them.
pub spec fn is_permitted_for(tariff: Tariff, from: Int, until: Int, nights: [Night]) -> Bool {
  0 <= from < until <= nights.size
    and is_within_term(tariff.term, nights[from].date, nights[until - 1].date)
    and every night in from..until { is_permitted_on(tariff, nights[night]) }
}

// The first stay begins on the contract's first night, each of the others begins as the one before
// it ends, and the last ends after `held` nights.
pub spec fn are_back_to_back(stays: [Stay], held: Int) -> Bool {
  held == nights_after(stays, stays.size)
    and every index, stay in stays { stay.from == nights_after(stays, index) }
}

// How many nights have gone by when the first `count` stays are over.
pub spec fn nights_after(stays: [Stay], count: Int) -> Int {
  if stays.get(count - 1) is some(last) { last.until } else { 0 }
}

// Permitted stays pay for each of the first `held` nights once, in order, and for no other night.
pub spec fn pays_for(mix: Mix, held: Int, tariffs: [Tariff], nights: [Night]) -> Bool {
  mix.cost == mix.stays.sum(stay => stay.price)
    and are_back_to_back(mix.stays, held)
    and (every stay in mix.stays { is_permitted(stay, tariffs, nights) and stay.until <= held })
    and every night in 0..held {
      mix.stays.count(stay => stay.from <= night < stay.until) == 1
    }
}

// Permitted stays cover the first `held` nights. They may be in any order, overlap or run on.
pub spec fn covers(stays: [Stay], held: Int, tariffs: [Tariff], nights: [Night]) -> Bool {
  (every stay in stays { is_permitted(stay, tariffs, nights) }) and every night in 0..held {
    any stay in stays { stay.from <= night < stay.until }
  }
}

// There's no cheaper way to cover the first `held` nights.
pub spec fn is_cheapest(mix: Mix, held: Int, tariffs: [Tariff], nights: [Night]) -> Bool {
  every stays: List<Stay> {
    if covers(stays, held, tariffs, nights) { mix.cost <= stays.sum(stay => stay.price) }
  }
}

spec fn are_consecutive(nights: [Night]) -> Bool {
  every index, night in nights { time.days_between(nights[0].date, night.date) == index }
}

// Returns the cheapest mix for no nights, for the first night, for the first two and so on. The
// list ends early if it comes to a night on which no tariff is permitted.
fn cheapest_mixes(tariffs: [Tariff], nights: [Night]) -> List<Mix> {
  require nights.size <= 366
  proved require are_consecutive(nights) and are_chargeable(tariffs, nights)
  claim 1 <= result.size <= nights.size + 1
  claim are_bounded(result)
  claim every held, mix in result { pays_for(mix, held, tariffs, nights) }
  claim every held, mix in result { is_cheapest(mix, held, tariffs, nights) } by {
    prove every stays: List<Stay> {
      if covers(stays, held, tariffs, nights) { mix.cost <= stays.sum(stay => stay.price) }
    } by {
      no_cover_is_cheaper(stays, held, tariffs, nights, result)
    }
  }

  claim if nights.get(result.size - 1) is some(night) {
    every tariff in tariffs { not is_permitted_on(tariff, night) }
  }

  var mixes: List<Mix> = [Mix { stays: [], cost: 0 }]
  for done in 0..nights.size {
    invariant mixes.size == done + 1 and are_bounded(mixes)
    invariant every held, mix in mixes { pays_for(mix, held, tariffs, nights) }
    invariant no_stay_improves(mixes, tariffs, nights)

    stay = best_last_stay(tariffs, nights, mixes) else break
    earlier = mixes[stay.from]
    mix = Mix { stays: earlier.stays + [stay], cost: earlier.cost + stay.price }
    mixes.push(mix)
  }

  mixes
}

// Returns the stay that ends the next mix, which is for `mixes.size` nights.
fn best_last_stay(tariffs: [Tariff], nights: [Night], mixes: [Mix]) -> Stay? {
  require 1 <= mixes.size <= nights.size <= 366
  proved require are_consecutive(nights) and are_bounded(mixes) and are_chargeable(tariffs, nights)
  claim if result is some(stay) {
    is_permitted(stay, tariffs, nights) and stay.until == mixes.size
  }

  claim every other: Stay {
    if is_permitted(other, tariffs, nights) and other.until == mixes.size {
      is_as_cheap(result, other, mixes)
    }
  }

  claim if result is none {
    every tariff in tariffs { not is_permitted_on(tariff, nights[mixes.size - 1]) }
  }

  until = mixes.size
  var best: Stay? = none
  for index, tariff in tariffs {
    invariant if best is some(stay) { is_permitted(stay, tariffs, nights) and stay.until == until }
    invariant if best is none {
      every tried in tariffs[..index] { not is_permitted_on(tried, nights[until - 1]) }
    }

    invariant every other: Stay {
      if is_permitted(other, tariffs, nights) and other.until == until and other.tariff < index {
        is_as_cheap(best, other, mixes)
      }
    }

    rate = tariff.rate()
    var longest = nights[until - 1].boat_length, payment = rate.checked_payment(longest)
    for from in reverse earliest_start(tariff, nights, until)..until {
      invariant longest == longest_boat(nights, min(from, until - 1), until)
      invariant payment.price == price_for(rate, longest)
      invariant payment.charged_length == charged_length_for(rate, longest)
      invariant if best is some(stay) {
        is_permitted(stay, tariffs, nights) and stay.until == until
      }

      invariant if best is none {
        from == until
          and every tried in tariffs[..index] { not is_permitted_on(tried, nights[until - 1]) }
      }

      invariant every other: Stay {
        is_tried = other.tariff < index or (other.tariff == index and other.from >= from)
        if is_permitted(other, tariffs, nights) and other.until == until and is_tried {
          is_as_cheap(best, other, mixes)
        }
      }

      if nights[from].boat_length > longest {
        longest = nights[from].boat_length
        payment = rate.checked_payment(longest)
      }

      Payment { price, charged_length } = payment
      stay = Stay { tariff: index, price, charged_length, from, until }
      if best is some(rival) and rank(rival, mixes) <= rank(stay, mixes) { continue }
      best = stay
    }
  }

  best
}

// The lowest rank makes the best mix. Between equal costs, fewer stays are easier to read, and a
// later start puts a week or a month that's cut short after the whole ones.
fn rank(last: Stay, mixes: [Mix]) -> (Money, Int, Int) {
  require last.from < mixes.size <= 366
  proved require are_bounded(mixes)

  earlier = mixes[last.from]
  (earlier.cost + last.price, earlier.stays.size, -last.from)
}

// Returns the first night of the longest stay on this tariff that ends at `until`. That's `until`
// itself if there's no such stay.
fn earliest_start(tariff: Tariff, nights: [Night], until: Size) -> Size {
  require 1 <= until <= nights.size <= 366
  proved require are_consecutive(nights)
  claim result <= until
  claim if is_permitted_on(tariff, nights[until - 1]) { result < until }
  claim every from in 0..until {
    is_permitted_for(tariff, from, until, nights) == (from >= result)
  }

  last_night = nights[until - 1].date
  prove every first in 0..until {
    is_within_term(tariff.term, nights[first].date, last_night)
      == (until - first <= tariff.term.max_nights
        and (tariff.term is not :monthly or is_within_a_month(nights[first].date, last_night)))
  } by {
    month_has_at_most_31_nights(nights[first].date, last_night)
  }

  var from = until
  while from > 0 and until - from < tariff.term.max_nights {
    night = nights[from - 1]
    if not tariff.permits(night) { break }
    if tariff.term is :monthly and not fits_in_a_month(night.date, last_night) { break }
    from -= 1
  }

  from
}
