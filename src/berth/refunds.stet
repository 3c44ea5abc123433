// What the marina keeps and what it refunds, for each date on which the owner could leave.

part of berth

// A contract, repriced for all of its leaving dates. `mixes[held]` and `perk_charges[held]` are for
// leaving after that many nights, on the date of `nights[held]`.
pub type Schedule {
  pub readonly contract: Contract,
  pub readonly tariffs: List<Tariff>,
  pub readonly nights: List<Night>,
  pub readonly perks: List<PricedPerk>,
  mixes: List<Mix>,
  perk_charges: List<Price>,
}
  claim has_valid_dates(@contract) and are_nights_of(@contract, @nights)
  claim has_trimmed_berths(@contract) and are_valid_tariffs(@tariffs, @nights)
  claim are_perks_of(@contract, @perks)
  claim 1 <= @mixes.size <= @nights.size + 1 <= 367 and are_bounded(@mixes)
  claim every held, mix in @mixes {
    pays_for(mix, held, @tariffs, @nights) and is_cheapest(mix, held, @tariffs, @nights)
  }
  claim if @nights.get(@mixes.size - 1) is some(night) {
    every tariff in @tariffs { not is_permitted_on(tariff, night) }
  }
  claim @perk_charges.size == @nights.size
  claim every held, night in @nights { @perk_charges[held] == owed_for(@perks, night.date) }

// The settlement for an owner who leaves on `leaving`, and so doesn't hold that night. The marina
// retains the cost of the mix, the perk charges and the leaving fee, less anything waived, for
// which `cap` is the reason. The fee is 0 if the contract gives none. `missing_tariffs_from` is the
// contract's first night that has no tariff, if the refund would be larger were that night and all
// those after it free. `later_changes_from` is the date of the earliest change on or after
// `leaving`, if a perk is owed or the fee is above 0, since such changes can then alter the refund.
pub data Quote {
  leaving: Date,
  nights_held: Size,
  nights_left: Size,
  mix: Mix,
  perk_charges: Money,
  leaving_fee: Money,
  waived: Money,
  cap: Cap?,
  retained: Money,
  refund: Money,
  missing_tariffs_from: Date?,
  later_changes_from: Date?,
}

// Staying until a `later_date`, and using no more perks, would cost less than leaving on this one,
// because a perk would have been earned by then, or the leaving fee would have fallen.
pub type Cap = annual_price | later_date(Date)

// Why a leaving date has no quote. The cases hold the contract's start, its end, and the first
// night that can't be priced.
pub type Refusal = before_start(Date) | not_early(Date) | no_tariff(Night)

Refusal is Shown {
  fn text(self) -> Text {
    match self {
      :before_start(starts) => "the contract doesn't start until {starts}"
      :not_early(ends) => "the contract runs its full year on {ends}"
      :no_tariff(night) => {
        boat = "a {night.boat_length} m boat in berth {night.berth}"
        "no tariff covers the night of {night.date} for {boat}"
      }
    }
  }
}

pub fn Schedule.new(take contract: Contract, take tariffs: List<Tariff>) -> Schedule
    fails ContractError {
  claim never panics

  // The input is refused exactly when it isn't valid, and for a mistake that's really there.
  claim succeeds
    == (is_valid_contract(old contract) and are_valid_tariffs(old tariffs, (old contract).nights()))

  claim if fails error {
    match error.input() {
      :contract => is_mistake_in_contract(error, old contract)
      :tariffs => is_mistake_in_tariffs(error, old tariffs, (old contract).nights())
    }
  }

  claim if succeeds {
    result.contract == old contract and result.tariffs == old tariffs
  }

  // The order of these steps decides which of several mistakes is named.
  contract.check_dates_and_berths()
  nights = contract.nights()
  perks = contract.priced_perks(nights)
  check_tariffs(tariffs, nights)
  mixes = cheapest_mixes(tariffs, nights)
  perk_charges = contract.perk_charges(perks, nights)
  Schedule { contract, tariffs, nights, perks, mixes, perk_charges }
}

pub fn Schedule.quote(self, leaving: Date) -> Quote fails Refusal {
  spec held = time.days_between(@contract.starts, leaving)

  claim never panics

  // A date is refused only if it's outside the year, or a night that was held has no tariff.
  claim succeeds
    == (@contract.starts <= leaving < @contract.ends() and every night in 0..held {
      any tariff in @tariffs { is_permitted_on(tariff, @nights[night]) }
    })

  claim if fails refusal { @is_reason_to_refuse(leaving, refusal) }
  claim if succeeds { result.leaving == leaving and result.nights_held == held }

  // Every night that was held is paid for once, by the cheapest mix of permitted stays.
  claim if succeeds { pays_for(result.mix, held, @tariffs, @nights) }
  claim if succeeds { is_cheapest(result.mix, held, @tariffs, @nights) }

  // The marina never keeps more than the annual price, and refunds the rest of it.
  claim if succeeds { 0 <= result.retained <= @contract.annual_price }
  claim if succeeds { result.retained + result.refund == @contract.annual_price }

  // Only perks that were used and not earned are charged.
  claim if succeeds { result.perk_charges == owed_for(@perks, leaving) }

  // The leaving fee is for the nights from the leaving date's own to the contract's last.
  claim if succeeds {
    result.nights_left == time.days_between(leaving, @contract.ends())
  }

  claim if succeeds { result.leaving_fee == @fee_after(held) }

  // The marina keeps its charges, unless the annual price or the charges for staying on are lower.
  claim if succeeds {
    result.mix.cost + result.perk_charges + result.leaving_fee == @charges(held)
  }

  claim if succeeds { result.retained + result.waived == @charges(held) }
  claim if succeeds { (result.cap is none) == (result.waived == 0) }
  claim if succeeds { @is_lowest_from(held, result.retained) }
  claim if succeeds and result.cap is some(cap) { @is_reason_to_waive(held, result.retained, cap) }

  // Whatever is waived, the marina is paid for the nights that were held.
  claim if succeeds {
    result.retained >= min(result.mix.cost, @contract.annual_price)
  }

  // The owner is warned exactly when the nights that have no tariff could have made a difference.
  claim if succeeds {
    (result.missing_tariffs_from is not none) == @is_lower_if_free(held, result.retained)
  }

  claim if succeeds and result.missing_tariffs_from is some(date) { @is_first_unpriced(date) }

  // The owner is told of the next change exactly when they have a charge that could be waived.
  claim if succeeds {
    (result.later_changes_from is not none)
      == has_change_to_note(@contract, leaving, result.leaving_fee)
  }

  claim if succeeds and result.later_changes_from is some(date) {
    is_next_change(@contract, leaving, date)
  }

  proof paid_nights_have_tariffs(@mixes[@mixes.size - 1], @mixes.size - 1, @tariffs, @nights)
  if leaving < @contract.starts { fail :before_start(@contract.starts) }
  if leaving >= @contract.ends() { fail :not_early(@contract.ends()) }
  nights_held = Size(time.days_between(@contract.starts, leaving))
  mix = @mixes.get(nights_held) else fail :no_tariff(@nights[@mixes.size - 1])
  perk_charges = @perk_charges[nights_held]
  fee = @leaving_fee(nights_held)

  (retained, cap) = @capped_charges(nights_held)
  waived = @charges(nights_held) - retained
  refund = @contract.annual_price - retained
  missing_tariffs_from = @missing_tariffs_from(nights_held, retained)
  Quote {
    leaving,
    nights_held,
    nights_left: @nights.size - nights_held,
    mix,
    perk_charges,
    leaving_fee: fee,
    waived,
    cap,
    retained,
    refund,
    missing_tariffs_from,
    later_changes_from: @contract.later_changes_from(leaving, fee),
  }
}

// A refusal names the end of the contract that the date is beyond, or else the first night that was
// held and has no tariff.
pub spec fn Schedule.is_reason_to_refuse(self, leaving: Date, refusal: Refusal) -> Bool {
  match refusal {
    :before_start(starts) => starts == @contract.starts and leaving < starts
    :not_early(ends) => ends == @contract.ends() and leaving >= ends
    :no_tariff(night) => {
      index = time.days_between(@contract.starts, night.date)
      night.date < leaving < @contract.ends()
        and @nights.get(index) == night
        and @is_first_unpriced(night.date)
    }
  }
}

// The annual price is only given as the reason if it's what is retained. A date is only given if
// less is, and it's the first later date until which staying on would cost that little.
pub spec fn Schedule.is_reason_to_waive(self, held: Int, retained: Money, cap: Cap) -> Bool {
  match cap {
    :annual_price => retained == @contract.annual_price
    :later_date(date) => {
      later = time.days_between(@contract.starts, date)
      0 <= held < later < min(@mixes.size, @nights.size)
        and retained < @contract.annual_price
        and retained == @charges_until(held, later)
        and every sooner in held..later { retained < @charges_until(held, sooner) }
    }
  }
}

// The amount is the lowest of the annual price and the charges for leaving after `held` nights or
// staying on from there.
pub spec fn Schedule.is_lowest_from(self, held: Int, amount: Money) -> Bool {
  priced = min(@mixes.size, @nights.size)
  0 <= held < priced
    and amount <= @contract.annual_price
    and (every later in held..priced { amount <= @charges_until(held, later) })
    and (amount == @contract.annual_price
      or any later in held..priced { amount == @charges_until(held, later) })
}

// What an owner who has held `held` nights would be charged for staying until they had held
// `later`. It leaves out any perk that's used meanwhile, since an owner who leaves never has that.
pub spec fn Schedule.charges_until(self, held: Int, later: Int) -> Money {
  require 0 <= held <= later < min(@mixes.size, @nights.size)

  perks_left = still_owed_for(@perks, @nights[held].date, @nights[later].date)
  @mixes[later].cost + perks_left + @fee_after(later)
}

// A perk's charge vanishes on the day that it's earned, and the leaving fee falls each night.
// Either could make a later refund larger, so the owner is never charged more than they would be
// for staying on.
fn Schedule.capped_charges(self, held: Size) -> (Money, Cap?) {
  require held < @mixes.size and held < @nights.size
  claim @is_lowest_from(held, result.0)
  claim (result.1 is none) == (result.0 == @charges(held))
  claim if result.1 is some(cap) { @is_reason_to_waive(held, result.0, cap) }
  claim result.0 >= min(@mixes[held].cost, @contract.annual_price)

  prove every later in held..@mixes.size { @mixes[held].cost <= @mixes[later].cost } by {
    longer_costs_no_less(@mixes[held], held, @mixes[later], later, @tariffs, @nights)
  }

  var lowest = @charges(held), cap: Cap? = none
  if @contract.annual_price < lowest { (lowest, cap) = (@contract.annual_price, :annual_price) }
  for later in held + 1..min(@mixes.size, @nights.size) {
    invariant every sooner in held..later { lowest <= @charges_until(held, sooner) }

    date = @nights[later].date
    perks_left = perk_charges_left(@nights[held].date, date, @perks)
    staying_on = @mixes[later].cost + perks_left + @leaving_fee(later)
    if staying_on < lowest { (lowest, cap) = (staying_on, :later_date(date)) }
  }

  (lowest, cap)
}

fn Schedule.charges(self, held: Size) -> Money {
  require held < @mixes.size and held < @nights.size
  claim result == @mixes[held].cost + owed_for(@perks, @nights[held].date) + @fee_after(held)

  @mixes[held].cost + @perk_charges[held] + @leaving_fee(held)
}

// Leaving later never produces a larger refund.
pub proof fn later_never_refunds_more(schedule: Schedule, earlier: Date, later: Date) {
  require earlier <= later
  claim if schedule.quote(earlier) returns first and schedule.quote(later) returns second {
    second.refund <= first.refund
  }

  if schedule.quote(earlier) returns first and schedule.quote(later) returns second {
    lowest_never_falls(
      schedule, first.nights_held, first.retained, second.nights_held, second.retained,
    )
  }
}

// Whichever date they'd stay until, an owner who has held more nights has used no fewer perks.
proof fn lowest_never_falls(schedule: Schedule, held: Int, first: Money, more: Int, second: Money) {
  require held <= more
  require schedule.is_lowest_from(held, first) and schedule.is_lowest_from(more, second)
  claim first <= second

  prove every later in more..min(schedule.mixes.size, schedule.nights.size) {
    schedule.charges_until(held, later) <= schedule.charges_until(more, later)
  }
}

// An owner who is told that a charge was waived to match a later date could check that by asking
// for that date's quote. Unless another perk is used meanwhile, it has the same refund with nothing
// waived, and a perk is earned or the leaving fee is lower by then.
pub proof fn waiver_matches_its_date(schedule: Schedule, leaving: Date) {
  claim if schedule.quote(leaving) returns first and first.cap is some(:later_date(date)) {
    leaving < date
      and schedule.quote(date) returns second
      and if every perk in schedule.contract.perks { not (leaving < perk.used_on <= date) } {
        second.refund == first.refund
          and second.waived == 0
          and (second.perk_charges < first.perk_charges or second.leaving_fee < first.leaving_fee)
      }
  }

  if schedule.quote(leaving) returns first
      and first.cap is some(:later_date(date))
      and schedule.quote(date) returns second {
    longer_costs_no_less(
      first.mix, first.nights_held, second.mix, second.nights_held, schedule.tariffs,
      schedule.nights,
    )

    if every perk in schedule.contract.perks { not (leaving < perk.used_on <= date) } {
      staying_on_costs_the_same(schedule, leaving, first.nights_held, date, second.nights_held)
    }
  }
}

// If no perk is used between two dates, staying on past both costs the same from either.
proof fn staying_on_costs_the_same(schedule: Schedule, from: Date, held: Int, to: Date, more: Int) {
  require held == time.days_between(schedule.contract.starts, from)
  require more == time.days_between(schedule.contract.starts, to) and 0 <= held <= more
  require every perk in schedule.contract.perks { not (from < perk.used_on <= to) }
  claim every later in more..min(schedule.mixes.size, schedule.nights.size) {
    schedule.charges_until(held, later) == schedule.charges_until(more, later)
  } by {
    // Without this step, the search takes far longer.
    prove schedule.nights[held].date == from
      and schedule.nights[more].date == to
      and to <= schedule.nights[later].date
  }
}
