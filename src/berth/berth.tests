// Compares the library with a slow model of the rules, on generated marinas. Every season ends
// within 50 days of the contract's start, so that the model can try everything.

import ./samples { date }

const horizon = 50

type Offset = Int where 0 <= it < horizon
type Length = Int where 9 <= it <= 11
type Amount = Int where 0 <= it <= 400
type Quay = east | west

data TariffPlan {
  term: Term,
  price: Amount,
  season: (Offset, Offset)?,
  lengths: (Length, Length)?,
  quay: Quay?,
}

data Marina {
  starts: Offset,
  annual_price: u16,
  rack_rate: Amount?,
  tariffs: [TariffPlan; 5],
  changes: [(Offset, Quay, Length)?; 3],
  perks: [(Amount, Offset, Offset?)?; 3],
}

// Contracts start between mid-January and early March, so their months have uneven lengths.
fn Marina.day(self, offset: Int) -> Date {
  date("2028-01-15").plus_days(@starts + offset) else panic("the date is in 2028")
}

fn Marina.tariff(self, plan: TariffPlan) -> Tariff {
  (one_night, other_night) = plan.season else (0, horizon - 1)
  (one_length, other_length) = plan.lengths else (9, 11)
  Tariff {
    name: plan.term.name,
    term: plan.term,
    price: Money.units(plan.price),
    season: Season {
      first_night: @day(min(one_night, other_night)),
      last_night: @day(max(one_night, other_night)),
    },
    min_length: Meters(min(one_length, other_length)),
    max_length: Meters(max(one_length, other_length)),
    berths: if plan.quay is some(quay) { [quay.name] } else { [] },
  }
}

// A rack rate is a nightly tariff for everyone. Without one, there may be nights with no tariff.
fn Marina.all_tariffs(self) -> List<Tariff> {
  var tariffs = @tariffs.map(plan => @tariff(plan))
  if @rack_rate is some(price) {
    tariffs.push(@tariff(TariffPlan {
      term: :nightly,
      price,
      season: none,
      lengths: none,
      quay: none,
    }))
  }

  tariffs
}

fn Marina.contract(self) -> Contract {
  var contract = Contract {
    starts: @day(0),
    annual_price: Money.units(Int(@annual_price)),
    berth: "east",
    boat_length: 10,
  }

  for planned in @changes {
    (on, quay, length) = planned else continue
    if contract.changes.any(change => change.on == @day(on)) { continue }
    contract.changes.push(Change { on: @day(on), berth: quay.name, boat_length: Meters(length) })
  }

  for planned in @perks {
    (price, used, earned) = planned else continue
    earned_on = earned.map(offset => @day(offset))
    contract.perks.push(Perk {
      name: "",
      price: Money.units(price),
      used_on: @day(used),
      earned_on,
    })
  }

  contract
}

// Walks through the days, and says for each night whether the tariff may be used.
fn usable_nights(marina: Marina, contract: Contract, tariff: Tariff) -> List<Bool> {
  var berth = copy contract.berth, length = contract.boat_length, usable = List<Bool>()
  for offset in 0..horizon {
    day = marina.day(offset)
    for change in contract.changes {
      if change.on == day { (berth, length) = (change.berth, change.boat_length) }
    }

    usable.push(
      tariff.season.first_night <= day <= tariff.season.last_night
        and tariff.min_length <= length <= (tariff.max_length else length)
        and (tariff.berths.is_empty() or tariff.berths.has(berth))
    )
  }

  usable
}

fn nights_bought(term: Term, first: Date) -> Int {
  match term {
    :nightly => 1
    :weekly => 7
    :monthly => {
      lengths = [31, 29, 31, 30, 31]  // These are the months of 2028.
      lengths[first.month - 1] - first.day + min(first.day, lengths[first.month])
    }
    :seasonal => horizon
  }
}

// Returns the lowest cost of each number of nights, by buying every stay on every night.
fn model_costs(marina: Marina, contract: Contract) -> List<Money?> {
  tariffs = marina.all_tariffs()
  usable = tariffs.map(tariff => usable_nights(marina, contract, tariff))
  var costs = List<Money?>.filled(horizon + 1, none)
  costs[0] = Money(0)
  for first in 0..horizon {
    so_far = costs[first] else break
    for index, tariff in tariffs {
      for night in first..min(first + nights_bought(tariff.term, marina.day(first)), horizon) {
        if not usable[index][night] { break }
        total = so_far + tariff.price
        costs[night + 1] = min(total, costs[night + 1] else total)
      }
    }
  }

  costs
}

fn model_perks(contract: Contract, leaving: Date) -> Money {
  used = contract.perks.filter(perk => perk.used_on <= leaving)
  earned = used.filter(perk => perk.earned_on is some(on) and on <= leaving)
  used.sum(perk => perk.price) - earned.sum(perk => perk.price)
}

test "every leaving date matches the model" (marina: Marina) {
  contract = marina.contract()
  schedule = Schedule(contract, marina.all_tariffs())
  costs = model_costs(marina, contract)

  var retained: Money = contract.annual_price
  for held, cost in reverse costs {
    leaving = marina.day(held)
    if cost is some(stays) {
      retained = min(retained, stays + model_perks(contract, leaving))
      quote = schedule.quote(leaving)
      expect quote.mix.cost == stays
      expect quote.refund == contract.annual_price - retained
    } else {
      expect schedule.quote(leaving) fails :no_tariff(_)
    }
  }
}

test "listing the inputs backward changes no refund" (marina: Marina, held: Offset) {
  contract = marina.contract()
  backward = Contract {
    ..contract,
    changes: contract.changes.reversed(),
    perks: contract.perks.reversed(),
  }

  expect refund_or_none(contract, marina.all_tariffs(), marina.day(held))
    == refund_or_none(backward, marina.all_tariffs().reversed(), marina.day(held))
}

fn refund_or_none(contract: Contract, tariffs: [Tariff], leaving: Date) -> Money? {
  schedule = Schedule(contract, tariffs)
  quote = schedule.quote(leaving) catch :no_tariff(_) { return none }
  quote.refund
}
