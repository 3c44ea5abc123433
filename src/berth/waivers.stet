// The marina waives whatever its charges come to above the annual price, or above the cost of
// staying on. That's why leaving later never refunds more.

part of berth

// Staying until a `later_date`, and using no more perks, would cost less than leaving on this one,
// because a perk would have been earned by then, or the leaving fee would have fallen.
pub type Cap = annual_price | later_date(Date)

fn Schedule.charges(self, held: Size) -> Money {
  require held < @quotable_dates
  claim result == @mixes[held].cost + owed_for(@perks, @nights[held].date) + @fee_after(held)

  @mixes[held].cost + @perk_charges[held] + @leaving_fee(held)
}

// What an owner who has held `held` nights would be charged for staying until they had held
// `later`. It leaves out any perk that's used meanwhile, since an owner who leaves never has that.
// Any nights beyond those that the tariffs cover count as free.
pub spec fn Schedule.charges_until(self, held: Int, later: Int) -> Money {
  require 0 <= held <= later < @nights.size

  perks_left = still_owed_for(@perks, @nights[held].date, @nights[later].date)
  @mixes[min(later, @covered_nights)].cost + perks_left + @fee_after(later)
}

fn Schedule.cost_of_staying_on(self, held: Size, later: Size) -> Money {
  require held <= later < @nights.size
  claim result == @charges_until(held, later)

  stays = @mixes[min(later, @covered_nights)].cost
  perks_left = perk_charges_left(@nights[held].date, @nights[later].date, @perks)
  stays + perks_left + @leaving_fee(later)
}

// The amount is the lowest of the annual price and the charges for leaving after `held` nights or
// staying on from there.
pub spec fn Schedule.is_lowest_from(self, held: Int, amount: Money) -> Bool {
  0 <= held < @quotable_dates
    and amount <= @contract.annual_price
    and (every later in held..@quotable_dates { amount <= @charges_until(held, later) })
    and (amount == @contract.annual_price
      or any later in held..@quotable_dates { amount == @charges_until(held, later) })
}

// The annual price is only given as the reason if it's what is retained. A date is only given if
// less is, and it's the first later date until which staying on would cost that little.
pub spec fn Schedule.is_reason_to_waive(self, held: Int, retained: Money, cap: Cap) -> Bool {
  match cap {
    :annual_price => retained == @contract.annual_price
    :later_date(date) => {
      later = time.days_between(@contract.starts, date)
      0 <= held < later < @quotable_dates
        and retained < @contract.annual_price
        and retained == @charges_until(held, later)
        and every sooner in held..later { retained < @charges_until(held, sooner) }
    }
  }
}

// A perk's charge vanishes on the day that it's earned, and the leaving fee falls each night.
// Either could make a later refund larger, so the owner is never charged more than they would be
// for staying on.
fn Schedule.capped_charges(self, held: Size) -> (Money, Cap?) {
  require held < @quotable_dates
  claim @is_lowest_from(held, result.0)
  claim (result.1 is none) == (result.0 == @charges(held))
  claim if result.1 is some(cap) { @is_reason_to_waive(held, result.0, cap) }
  claim result.0 >= min(@mixes[held].cost, @contract.annual_price)

  prove every later in held..@quotable_dates { @mixes[held].cost <= @mixes[later].cost } by {
    longer_costs_no_less(@mixes[held], held, @mixes[later], later, @tariffs, @nights)
  }

  var lowest = @charges(held), cap: Cap? = none
  if @contract.annual_price < lowest { (lowest, cap) = (@contract.annual_price, :annual_price) }
  for later in held + 1..@quotable_dates {
    invariant every sooner in held..later { lowest <= @charges_until(held, sooner) }

    staying_on = @cost_of_staying_on(held, later)
    if staying_on < lowest {
      (lowest, cap) = (staying_on, :later_date(@nights[later].date))
    }
  }

  (lowest, cap)
}

// Leaving later never produces a larger refund.
pub proof fn later_never_refunds_more(schedule: Schedule, earlier: Date, later: Date) {
  require earlier <= later
  claim if schedule.quote(earlier) returns first and schedule.quote(later) returns second {
    second.refund <= first.refund
  }

  if schedule.quote(earlier) returns first and schedule.quote(later) returns second {
    lowest_never_falls(
      schedule, first.nights_held, first.retained, second.nights_held, second.retained,
    )
  }
}

// Whichever date they'd stay until, an owner who has held more nights has used no fewer perks.
proof fn lowest_never_falls(schedule: Schedule, held: Int, first: Money, more: Int, second: Money) {
  require held <= more
  require schedule.is_lowest_from(held, first) and schedule.is_lowest_from(more, second)
  claim first <= second

  prove every later in more..schedule.quotable_dates {
    schedule.charges_until(held, later) <= schedule.charges_until(more, later)
  }
}

// An owner who is told that a charge was waived to match a later date could check that by asking
// for that date's quote. Unless another perk is used meanwhile, it has the same refund with nothing
// waived, and a perk is earned or the leaving fee is lower by then.
pub proof fn waiver_matches_its_date(schedule: Schedule, leaving: Date) {
  claim if schedule.quote(leaving) returns first and first.cap is some(:later_date(date)) {
    leaving < date
      and schedule.quote(date) returns second
      and if every perk in schedule.contract.perks { not (leaving < perk.used_on <= date) } {
        second.refund == first.refund
          and second.waived == 0
          and (second.perk_charges < first.perk_charges or second.leaving_fee < first.leaving_fee)
      }
  }

  if schedule.quote(leaving) returns first
      and first.cap is some(:later_date(date))
      and schedule.quote(date) returns second {
    longer_costs_no_less(
      first.mix, first.nights_held, second.mix, second.nights_held, schedule.tariffs,
      schedule.nights,
    )

    if every perk in schedule.contract.perks { not (leaving < perk.used_on <= date) } {
      staying_on_costs_the_same(schedule, leaving, first.nights_held, date, second.nights_held)
    }
  }
}

// If no perk is used between two dates, staying on past both costs the same from either.
proof fn staying_on_costs_the_same(schedule: Schedule, from: Date, held: Int, to: Date, more: Int) {
  require held == time.days_between(schedule.contract.starts, from)
  require more == time.days_between(schedule.contract.starts, to) and 0 <= held <= more
  require every perk in schedule.contract.perks { not (from < perk.used_on <= to) }
  claim every later in more..schedule.quotable_dates {
    schedule.charges_until(held, later) == schedule.charges_until(more, later)
  } by {
    // Without this step, the search takes far longer.
    prove schedule.nights[held].date == from
      and schedule.nights[more].date == to
      and to <= schedule.nights[later].date
  }
}
