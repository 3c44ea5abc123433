// Finds the cheapest mix of short stays for each number of nights held.
//
// Without its last stay, a cheapest mix is the cheapest one for the nights before that stay. So
// each mix is made by adding one stay to a mix that has already been found.

part of berth

// One payment of a tariff, which is used for the nights `from..until`. The contract's first night
// is 0, and `tariff` is a position in the list of tariffs.
pub data Stay { tariff: Size, price: Price, from: Size, until: Size }

pub data Mix { stays: List<Stay>, cost: Money }

// Returns the cheapest mix for no nights, for the first night, for the first two and so on. The
// list ends early if it comes to a night on which no tariff is permitted.
fn cheapest_mixes(tariffs: [Tariff], nights: [Night]) -> List<Mix> {
  require nights.size <= 366

  var mixes: List<Mix> = [Mix { stays: [], cost: 0 }]
  for _ in nights {
    stay = best_last_stay(tariffs, nights, mixes) else break
    earlier = mixes[stay.from]
    mix = Mix { stays: earlier.stays + [stay], cost: earlier.cost + stay.price }
    mixes.push(mix)
  }

  mixes
}

// Returns the stay that ends the next mix, which is for `mixes.size` nights.
fn best_last_stay(tariffs: [Tariff], nights: [Night], mixes: [Mix]) -> Stay? {
  require 1 <= mixes.size <= nights.size

  until = mixes.size
  var best: Stay? = none
  for index, tariff in tariffs {
    for from in reverse earliest_start(tariff, nights, until)..until {
      stay = Stay { tariff: index, price: tariff.price, from, until }
      if best is some(rival) and rank(rival, mixes) <= rank(stay, mixes) { continue }
      best = stay
    }
  }

  best
}

// The lowest rank makes the best mix. Between equal costs, fewer stays are easier to read, and a
// later start puts a week or a month that's cut short after the whole ones.
fn rank(last: Stay, mixes: [Mix]) -> (Money, Int, Int) {
  require last.from < mixes.size

  earlier = mixes[last.from]
  (earlier.cost + last.price, earlier.stays.size, -last.from)
}

// Returns the first night of the longest stay on this tariff that ends at `until`. That's `until`
// itself if there's no such stay.
fn earliest_start(tariff: Tariff, nights: [Night], until: Size) -> Size {
  require 1 <= until <= nights.size

  last_night = nights[until - 1].date
  var from = until
  while from > 0 and until - from < tariff.term.max_nights {
    night = nights[from - 1]
    if not tariff.permits(night) { break }
    if tariff.term is :monthly and not fits_in_a_month(night.date, last_night) { break }
    from -= 1
  }

  from
}
