// Compares the library with a slow model of the rules, on every date of generated marinas' years.

import ./by_hand { boat_for, fee, flat_perk, flat_tariff, perk_payment, tariff_payment }
import ./marinas { Amount, Marina, Metering, TariffPlan, WaitingPerk, When, month_length }

// Walks through the year, and says for each night whether the tariff may be used.
fn usable_nights(marina: Marina, contract: Contract, tariff: Tariff) -> List<Bool> {
  var berth = copy contract.berth, length = contract.boat_length, usable = List<Bool>()
  for offset in 0..marina.night_count() {
    day = marina.day(offset)
    for change in contract.changes {
      if change.on == day { (berth, length) = (change.berth, change.boat_length) }
    }

    usable.push(
      tariff.season.first_night <= day <= tariff.season.last_night
        and tariff.min_length <= length <= (tariff.max_length else length)
        and (tariff.berths.is_empty()
          or tariff.berths.any(name => name.upper_ascii() == berth.upper_ascii()))
    )
  }

  usable
}

fn nights_bought(term: Term, first: Date) -> Int {
  match term {
    :nightly => 1
    :weekly => 7
    :monthly => {
      rest_of_month = month_length(first.year, first.month) - first.day
      next_month = month_length(first.year, first.month + 1)
      if rest_of_month == 0 { next_month } else { rest_of_month + min(first.day, next_month) }
    }
    :seasonal => 1000
  }
}

// Returns the lowest cost of each number of nights, by buying every stay on every night. It ends
// with the last leaving date that can be priced.
fn model_costs(marina: Marina, contract: Contract) -> List<Money> {
  tariffs = marina.all_tariffs()
  usable = tariffs.map(tariff => usable_nights(marina, contract, tariff))
  most_held = marina.night_count() - 1
  boats = List.filled_by(most_held, night => boat_for(marina.day(night), contract))
  var costs = List<Money?>.filled(most_held + 1, none)
  costs[0] = Money(0)
  for first in 0..most_held {
    so_far = costs[first] else break
    for index, tariff in tariffs {
      var longest: Meters = 0, price: Money = 0
      for night in first..min(first + nights_bought(tariff.term, marina.day(first)), most_held) {
        if not usable[index][night] { break }
        if boats[night] > longest {
          (longest, price) = (boats[night], tariff_payment(tariff, boats[night]).price)
        }

        total = so_far + price
        costs[night + 1] = min(total, costs[night + 1] else total)
      }
    }
  }

  costs.filter_map(cost => cost)
}

fn model_perks(used: [(Perk, Money)], leaving: Date) -> Money {
  earned = used.filter(((perk, _)) => perk.earned_on is some(on) and on <= leaving)
  used.sum(((_, price)) => price) - earned.sum(((_, price)) => price)
}

fn expect_to_match_the_model(marina: Marina) {
  contract = marina.contract()
  schedule = marina.schedule()
  costs = model_costs(marina, contract)
  days = List.filled_by(costs.size, held => marina.day(held))
  priced = contract.perks.map(perk => (perk, Money(perk_payment(perk, contract).price)))
  year = marina.night_count()
  fees = List.filled_by(costs.size, held => fee(contract, year - held, year))

  var runs_out: Date? = none
  for held, stays in reverse costs {
    leaving = days[held]
    used = priced.filter(((perk, _)) => perk.used_on <= leaving)
    perks = model_perks(used, leaving)

    // Going backward, `lowest` is what has set the amount that's retained.
    var retained: Money = contract.annual_price, lowest = Cap.annual_price
    for later in reverse held..costs.size {
      charges = costs[later] + model_perks(used, days[later]) + fees[later]
      if charges <= retained and charges < contract.annual_price {
        (retained, lowest) = (charges, :later_date(days[later]))
      }
    }

    if retained == contract.annual_price { runs_out = leaving }

    quote = schedule.quote(leaving)
    expect quote.mix.cost == stays and quote.perk_charges == perks
    expect quote.nights_left == year - held and quote.leaving_fee == fees[held]
    expect quote.refund == contract.annual_price - retained
    expect quote.waived == stays + perks + fees[held] - retained
    expect quote.cap == if stays + perks + fees[held] > retained { some(lowest) } else { none }
  }

  expect schedule.refund_runs_out() == runs_out

  ends = marina.day(marina.night_count())
  expect refusal(schedule, marina.day(-1)) == :before_start(contract.starts)
  expect refusal(schedule, ends) == :not_early(ends)
  for held in costs.size..marina.night_count() {
    expect refusal(schedule, marina.day(held)) is some(:no_tariff(night))
      and night.date == marina.day(costs.size - 1)
  }
}

fn refusal(schedule: Schedule, leaving: Date) -> Refusal? {
  _ = schedule.quote(leaving) catch reason { return reason }
  none
}

test "every leaving date matches the model" (marina: Marina) { expect_to_match_the_model(marina) }

fn plan(term: Term, price: Amount, season: (When?, When?) = (none, none)) -> TariffPlan {
  TariffPlan { term, price, season, lengths: none, quay: none }
}

// Drawn marinas only meet these cases by chance. Here a season begins before the contract, a change
// and a perk are on its last night, and perks are earned on that night and after it has ended.
test "years that start at the calendar's edges match the model" {
  metering: Metering? = each(none, some(:fine))
  expect_to_match_the_model(Marina {
    starts: each((2026, 1, 31), (2026, 12, 31), (2027, 3, 1), (2028, 2, 29), (2099, 11, 30)),
    unit: :small,
    annual_price: each(none, some(1500)),
    rack_rate: 9,
    tariffs: [
      plan(:weekly, 45),
      TariffPlan { ..plan(:monthly, 150), metering },
      plan(:monthly, 140, (:anytime(100), :before_end(0))),
      plan(:seasonal, 100, (:after_start(-10), :after_start(25))),
      TariffPlan { ..plan(:seasonal, 30, (:before_end(8), none)), metering },
    ],
    changes: [(:before_end(0), :west, 11), none, none],
    perks: [
      (200, :after_start(0), :before_end(0), metering),
      (70, :anytime(200), :before_end(-1), none),
      (5, :before_end(0), none, metering),
    ],
    leaving_fee_percent: each(none, some(12.5)),
  })
}

test "listing the inputs backward changes no refund" (marina: Marina, when: When) {
  contract = marina.contract()
  backward = Contract {
    ..contract,
    changes: contract.changes.reversed(),
    perks: contract.perks.reversed(),
  }

  expect refund_or_none(contract, marina.all_tariffs(), marina.night(when))
    == refund_or_none(backward, marina.all_tariffs().reversed(), marina.night(when))
}

fn refund_or_none(contract: Contract, tariffs: [Tariff], leaving: Date) -> Money? {
  schedule = Schedule(contract, tariffs)
  quote = schedule.quote(leaving) catch :no_tariff(_) { return none }
  quote.refund
}

// An owner gets the quote that they'd have had on the day, whatever is listed afterward.
test "a perk changes no quote for a date before it was used" (
  marina: Marina,
  waiting: WaitingPerk,
  next_price: Amount,
  next_earned: When?,
) {
  var contract = marina.contract_with(waiting)
  so_far = Schedule(contract, marina.all_tariffs())

  used_on = marina.night_during(waiting)
  earned_on = next_earned.map(when => marina.earned_on(when))
  contract.perks.push(marina.perk("next", next_price, used_on, earned_on))
  with_next = Schedule(contract, marina.all_tariffs())

  for leaving in so_far.leaving_dates().filter(date => date < used_on) {
    on_the_day = so_far.quote(leaving) catch :no_tariff(_) { break }
    expect with_next.quote(leaving) == on_the_day
  }
}

test "a leaving fee never raises a refund, or lowers it by more than the fee" (
  marina: Marina,
  percent: Percent,
) {
  without = Marina { ..marina, leaving_fee_percent: none }.schedule()
  with_fee = Marina { ..marina, leaving_fee_percent: percent }.schedule()
  for leaving in without.leaving_dates() {
    expect refusal(with_fee, leaving) == refusal(without, leaving)
    quote = with_fee.quote(leaving) catch :no_tariff(_) { continue }
    expect 0 <= without.quote(leaving).refund - quote.refund <= quote.leaving_fee
  }
}

type Centimeters = Int where 900 <= it <= 1100

test "with one boat, prices by the meter settle as flat ones that were worked out by hand" (
  marina: Marina,
  centimeters: Centimeters,
) {
  boat_length = Meters.units(centimeters)
  drawn = marina.contract()
  changes = drawn.changes.map(change => Change { ..change, boat_length })
  contract = Contract { ..drawn, boat_length, changes }
  published = Schedule(contract, marina.all_tariffs())
  worked_out = Schedule(
    Contract { ..contract, perks: contract.perks.map(perk => flat_perk(perk, contract)) },
    marina.all_tariffs().map(tariff => flat_tariff(tariff, boat_length)),
  )

  for leaving in published.leaving_dates() {
    expect refusal(published, leaving) == refusal(worked_out, leaving)
    var quote = published.quote(leaving) catch :no_tariff(_) { continue }
    for edit stay in quote.mix.stays { stay.charged_length = none }
    expect quote == worked_out.quote(leaving)
  }
}
