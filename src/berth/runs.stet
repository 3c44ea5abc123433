// Groups a mix's stays into the lines that a statement lists.

part of berth

// `count` stays on one tariff that follow each other, over the nights `from..until`.
data Run { tariff: Size, from: Size, until: Size, count: Size, charge: Money }

// The run is on the tariff of each stay that's used for any of its nights, has all of that stay's
// nights, and charges the tariff's price once for each such stay.
spec fn is_run_of(run: Run, stays: [Stay], tariffs: [Tariff]) -> Bool {
  tariff = tariffs.get(run.tariff) else return false
  run.from < run.until
    and run.charge == tariff.price * run.count
    and run.count == stays.count(stay => stay.from < run.until and run.from < stay.until)
    and every stay in stays {
      if stay.from < run.until and run.from < stay.until {
        stay.tariff == run.tariff and run.from <= stay.from and stay.until <= run.until
      }
    }
}

// The runs have each of the first `held` nights once, in order, and no other night.
spec fn list_each_night(runs: [Run], held: Int) -> Bool {
  (every run in runs { run.from < run.until <= held })
    and (every index, run in runs {
      every earlier in runs[..index] { earlier.until <= run.from }
    })
    and every night in 0..held { runs.count(run => run.from <= night < run.until) == 1 }
}

fn Schedule.runs(self, mix: Mix, held: Size) -> List<Run> {
  proved require mix.stays.size <= 366 and pays_for(mix, held, @tariffs, @nights)
  claim list_each_night(result, held)
  claim every run in result { is_run_of(run, mix.stays, @tariffs) }
  claim result.sum(run => run.charge) == mix.cost

  var runs = List<Run>()
  for index, stay in mix.stays {
    invariant list_each_night(runs, nights_after(mix.stays, index))
    invariant (runs.last()?.until else 0) == nights_after(mix.stays, index)
    invariant every earlier in mix.stays[..index] {
      earlier.until <= nights_after(mix.stays, index)
    }

    invariant every run in runs { is_run_of(run, mix.stays[..index], @tariffs) }
    invariant every run in runs { run.count <= index and 0 <= run.charge <= max_price * index }
    invariant runs.sum(run => run.charge) == mix.stays[..index].sum(earlier => earlier.price)

    if edit runs.last() is some(run) and run.tariff == stay.tariff {
      run = Run { ..run, until: stay.until, count: run.count + 1, charge: run.charge + stay.price }
    } else {
      runs.push(Run {
        tariff: stay.tariff,
        from: stay.from,
        until: stay.until,
        count: 1,
        charge: stay.price,
      })
    }
  }

  runs
}
