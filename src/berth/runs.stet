// Groups a mix's stays into the lines that a statement lists.

part of berth

// `count` stays that follow each other over the nights `from..until`, with one tariff and one
// charged length. `price` is one payment.
data Run {
  tariff: Size,
  price: Price,
  charged_length: Meters?,
  from: Size,
  until: Size,
  count: Size,
  charge: Money,
}

// The run has the tariff, the charged length and the price of each stay that's used for any of its
// nights, has all of that stay's nights, and charges that price once for each such stay.
spec fn is_run_of(run: Run, stays: [Stay], tariffs: [Tariff]) -> Bool {
  run.tariff < tariffs.size
    and run.from < run.until
    and run.charge == run.price * run.count
    and run.count == stays.count(stay => stay.from < run.until and run.from < stay.until)
    and every stay in stays {
      if stay.from < run.until and run.from < stay.until {
        stay.tariff == run.tariff
          and stay.price == run.price
          and stay.charged_length == run.charged_length
          and run.from <= stay.from
          and stay.until <= run.until
      }
    }
}

// The runs have each of the first `held` nights once, in order, and no other night.
spec fn list_each_night(runs: [Run], held: Int) -> Bool {
  (every run in runs { run.from < run.until <= held })
    and (every index, run in runs {
      every earlier in runs[..index] { earlier.until <= run.from }
    })
    and every night in 0..held { runs.count(run => run.from <= night < run.until) == 1 }
}

// No run has the tariff and the charged length of the one before it, so none could be joined.
spec fn are_distinct(runs: [Run]) -> Bool {
  every next in 1..runs.size {
    runs[next - 1].tariff != runs[next].tariff
      or runs[next - 1].charged_length != runs[next].charged_length
  }
}

fn Schedule.runs(self, mix: Mix, held: Size) -> List<Run> {
  proved require mix.stays.size <= 366 and pays_for(mix, held, @tariffs, @nights)
  claim list_each_night(result, held) and are_distinct(result)
  claim every run in result { is_run_of(run, mix.stays, @tariffs) }
  claim result.sum(run => run.charge) == mix.cost

  var runs = List<Run>()
  for index, stay in mix.stays {
    invariant list_each_night(runs, nights_after(mix.stays, index)) and are_distinct(runs)
    invariant (runs.last()?.until else 0) == nights_after(mix.stays, index)
    invariant every earlier in mix.stays[..index] {
      earlier.until <= nights_after(mix.stays, index)
    }

    invariant every run in runs { is_run_of(run, mix.stays[..index], @tariffs) }
    invariant every run in runs { run.count <= index and 0 <= run.charge <= max_price * index }
    invariant runs.sum(run => run.charge) == mix.stays[..index].sum(earlier => earlier.price)

    // Without this step, the search takes far longer.
    prove every run in runs { is_run_of(run, mix.stays[..index + 1], @tariffs) } by {
      later_stay_is_no_part(run, mix.stays, index, @tariffs)
    }

    if edit runs.last() is some(run)
        and run.tariff == stay.tariff
        and run.charged_length == stay.charged_length {
      // Without these steps, the search takes far longer.
      prove run.price == stay.price by {
        last = mix.stays[index - 1]
        prove last.tariff == run.tariff and last.price == run.price
        prove last.charged_length == run.charged_length
        length_settles_price(last, stay, @tariffs, @nights)
      }

      proof next_stay_joins(run, mix.stays, index, @tariffs)
      run = Run { ..run, until: stay.until, count: run.count + 1, charge: run.charge + stay.price }
    } else {
      runs.push(Run {
        tariff: stay.tariff,
        price: stay.price,
        charged_length: stay.charged_length,
        from: stay.from,
        until: stay.until,
        count: 1,
        charge: stay.price,
      })
    }
  }

  runs
}

proof fn later_stay_is_no_part(run: Run, stays: [Stay], index: Int, tariffs: [Tariff]) {
  require 0 <= index < stays.size and run.until <= stays[index].from
  require is_run_of(run, stays[..index], tariffs)
  claim is_run_of(run, stays[..index + 1], tariffs)
}

proof fn length_settles_price(stay: Stay, other: Stay, tariffs: [Tariff], nights: [Night]) {
  require is_permitted(stay, tariffs, nights) and is_permitted(other, tariffs, nights)
  require stay.tariff == other.tariff and stay.charged_length == other.charged_length
  claim stay.price == other.price
}

proof fn next_stay_joins(run: Run, stays: [Stay], index: Int, tariffs: [Tariff]) {
  require 0 <= index < stays.size <= 366 and is_run_of(run, stays[..index], tariffs)
  require run.until == stays[index].from < stays[index].until
  require every earlier in stays[..index] { earlier.from < earlier.until <= run.until }
  require run.tariff == stays[index].tariff and run.price == stays[index].price
  require run.charged_length == stays[index].charged_length
  claim is_run_of(
    Run { ..run, until: stays[index].until, count: run.count + 1, charge: run.charge + run.price },
    stays[..index + 1],
    tariffs,
  )
}
