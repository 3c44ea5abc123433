// Generated marinas, for the tests that draw their inputs. Their calendar is written out here, so
// that it shares no mistake with the library's.

import time { Date }
import ./berth { Change, Contract, Meters, Money, Percent, Perk, Schedule, Season, Tariff, Term }

pub type Offset = Int where -10 <= it < 50
pub type FarOffset = Int where -400 <= it <= 800

// Most dates are near one end of the contract, so that they often meet. Any may be outside it.
pub type When = after_start(Offset) | before_end(Offset) | anytime(FarOffset)

// These years lead into a plain February, a leap one, and that of 2100, which isn't.
pub type Year = Int where 2026 <= it <= 2028 or it == 2099
pub type Month = Int where 1 <= it <= 12
pub type Day = Int where 1 <= it <= 31

pub type Length = Int where 9 <= it <= 11
pub type Amount = Int where 0 <= it <= 400

// There are two berths, and each is typed in two ways.
pub table Quay  | typed: Str {
  east          | "east"
  east_capitals | "EAST"
  west          | "west"
  west_capital  | "West"
}

// Every amount is in one of these units, so that amounts are printed with and without commas.
pub table Unit | cents: Int {
  small        | 1
  medium       | 997
  large        | 100_000_000
}

// Ways to charge by the meter. None of them charges a drawn boat as more than 12 m.
pub table Metering | round_up_to: Meters? | min_charged_length: Meters? {
  exact            | none                 | none
  fine             | 0.7                  | none
  coarse           | 2                    | 0
  with_minimum     | none                 | 10.25
  with_both        | 0.3                  | 10.1
}

// A season that lacks an end runs well beyond that end of the contract, if its term allows.
pub data TariffPlan {
  term: Term,
  price: Amount,
  metering: Metering? = none,
  season: (When?, When?),
  lengths: (Length, Length?)?,
  quay: Quay?,
}

// A rack rate is a nightly tariff for everyone. Without one, there may be nights with no tariff.
// Without an annual price, it's more than any stays and perks can come to.
pub data Marina {
  starts: (Year, Month, Day),
  unit: Unit,
  annual_price: u16?,
  rack_rate: Amount?,
  tariffs: [TariffPlan; 5],
  changes: [(When, Quay, Length)?; 3],
  perks: [(Amount, When, When?, Metering?)?; 3],
  leaving_fee_percent: Percent?,
}

// A month of 13 is the next year's January.
pub fn month_length(year: Int, month: Int) -> Int {
  is_leap = year % 4 == 0 and (year % 100 != 0 or year % 400 == 0)
  [31, if is_leap { 29 } else { 28 }, 31, 30, 31, 30, 31, 31, 30, 31, 30, 31, 31][month - 1]
}

fn date_or_month_end(year: Int, month: Int, day: Int) -> Date {
  Date.of(year, month, min(day, month_length(year, month))) else panic("that month has the day")
}

// Returns the same day that many months on or back, or that month's last day if it has no such day.
pub fn months_from(start: Date, count: Int) -> Date {
  months = start.year * 12 + start.month - 1 + count
  date_or_month_end(months / 12, months % 12 + 1, start.day)
}

// Returns the date that's this many days into the contract.
pub fn Marina.day(self, offset: Int) -> Date {
  (year, month, day) = @starts
  date_or_month_end(year, month, day).plus_days(offset) else panic("it's in the calendar")
}

pub fn Marina.night_count(self) -> Int {
  first = @day(0)
  time.days_between(first, date_or_month_end(first.year + 1, first.month, first.day))
}

fn Marina.offset(self, when: When) -> Int {
  match when {
    :after_start(days) => days
    :before_end(days) => @night_count() - 1 - days
    :anytime(days) => days
  }
}

pub fn Marina.date(self, when: When) -> Date { @day(@offset(when)) }

// Returns the contract's night that's nearest to that date.
pub fn Marina.night(self, when: When) -> Date { @day(@offset(when).clamp(0, @night_count() - 1)) }

// Returns that date, or the contract's first night if that's later.
pub fn Marina.earned_on(self, when: When) -> Date { @day(max(@offset(when), 0)) }

pub fn Marina.money(self, amount: Int) -> Money { Money.units(amount * @unit.cents) }

// No payment at this price is more than the amount, so it competes with the flat prices.
fn Marina.per_meter(self, amount: Amount) -> Money { @money(amount).div(12, :down) }

// A seasonal tariff's is cut to 366 nights, by leaving out only nights outside the contract.
fn Marina.season(self, plan: TariffPlan) -> Season {
  one_night = @offset(plan.season.0 else :anytime(-400))
  other_night = @offset(plan.season.1 else :anytime(800))
  var first = min(one_night, other_night), last = max(one_night, other_night)
  if plan.term is :seasonal {
    first = max(first, min(0, last - 365))
    last = min(last, first + 365)
  }

  Season { first_night: @day(first), last_night: @day(last) }
}

fn Marina.tariff(self, name: Str, plan: TariffPlan) -> Tariff {
  (one_length, other_length) = plan.lengths else (9, none)
  flat = Tariff {
    name,
    term: plan.term,
    price: @money(plan.price),
    season: @season(plan),
    min_length: Meters(min(one_length, other_length else one_length)),
    max_length: other_length.map(length => Meters(max(one_length, length))),
    berths: if plan.quay is some(quay) { [quay.typed] } else { [] },
  }

  metering = plan.metering else return flat
  Tariff {
    ..flat,
    price: none,
    price_per_meter: @per_meter(plan.price),
    round_up_to: metering.round_up_to,
    min_charged_length: metering.min_charged_length,
  }
}

// No two of them have the same name.
pub fn Marina.all_tariffs(self) -> List<Tariff> {
  var tariffs = List<Tariff>()
  for index, plan in @tariffs { tariffs.push(@tariff("{plan.term.name} {index}", plan)) }
  if @rack_rate is some(price) {
    plan = TariffPlan { term: :nightly, price, season: (none, none), lengths: none, quay: none }
    tariffs.push(@tariff("rack rate", plan))
  }

  tariffs
}

pub fn Marina.perk(self, name: Str, price: Amount, used_on: Date, earned_on: Date?) -> Perk {
  Perk { name, price: @money(price), used_on, earned_on }
}

pub fn Marina.contract(self) -> Contract {
  var contract = Contract {
    starts: @day(0),
    annual_price: @money(@annual_price.map(price => Int(price)) else 200_000),
    berth: "east",
    boat_length: 10,
    leaving_fee_percent: @leaving_fee_percent,
  }

  for planned in @changes {
    (when, quay, length) = planned else continue
    on = @night(when)
    if contract.changes.any(change => change.on == on) { continue }
    contract.changes.push(Change { on, berth: quay.typed, boat_length: Meters(length) })
  }

  for index, planned in @perks {
    (price, used, earned, metering) = planned else continue
    flat = @perk("perk {index}", price, @night(used), earned.map(when => @earned_on(when)))
    contract.perks.push(match metering {
      none => flat
      some(way) => Perk {
        ..flat,
        price: none,
        price_per_meter: @per_meter(price),
        round_up_to: way.round_up_to,
        min_charged_length: way.min_charged_length,
      }
    })
  }

  contract
}

pub fn Marina.schedule(self) -> Schedule { Schedule(@contract(), @all_tariffs()) }

// Drawn perks are seldom still waiting to be earned when something else happens, so a test can add
// one that is. It's used on the earliest of three nights, and earned on the latest.
pub data WaitingPerk { price: Amount, whens: [When; 3] }

// Returns those three nights in order. They may be the same.
pub fn Marina.nights_of(self, waiting: WaitingPerk) -> List<Date> {
  waiting.whens.map(when => @night(when)).sorted()
}

pub fn Marina.night_during(self, waiting: WaitingPerk) -> Date { @nights_of(waiting)[1] }

pub fn Marina.contract_with(self, waiting: WaitingPerk) -> Contract {
  nights = @nights_of(waiting)
  var contract = @contract()
  contract.perks.push(@perk("waiting", waiting.price, nights[0], nights[2]))
  contract
}
