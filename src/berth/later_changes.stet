// A waiver prices staying on by the changes that are listed, even those that never happened. This
// finds out when they could have altered a refund.

part of berth

// The date is that of the earliest change on or after `leaving`.
pub spec fn is_next_change(contract: Contract, leaving: Date, date: Date) -> Bool {
  leaving <= date
    and (any change in contract.changes { change.on == date })
    and every change in contract.changes { change.on < leaving or date <= change.on }
}

// There's a change on or after `leaving`, and a charge that staying on might lower. A perk counts
// even if its price is 0.
pub spec fn has_change_to_note(contract: Contract, leaving: Date, leaving_fee: Money) -> Bool {
  (any change in contract.changes { change.on >= leaving })
    and (leaving_fee > 0 or any perk in contract.perks { is_owed(perk, leaving) })
}

fn Contract.later_changes_from(self, leaving: Date, leaving_fee: Price) -> Date? {
  claim (result is not none) == has_change_to_note(self, leaving, leaving_fee)
  claim if result is some(date) { is_next_change(self, leaving, date) }

  if leaving_fee == 0 and not @perks.any(perk => perk.standing(leaving) is :owed) { return none }
  @changes.map(change => change.on).filter(on => on >= leaving).min()
}

// An owner who isn't told of later changes gets the same refund without them.
pub proof fn no_note_means_later_changes_alter_nothing(
  schedule: Schedule,
  as_held: Schedule,
  leaving: Date,
) {
  spec earlier = schedule.contract.changes.filter(change => change.on < leaving)

  require as_held.contract == Contract { ..schedule.contract, changes: earlier }
  require as_held.tariffs == schedule.tariffs

  claim if schedule.quote(leaving) returns first and first.later_changes_from is none {
    as_held.quote(leaving) returns second and second.refund == first.refund
  }

  if schedule.quote(leaving) returns first and first.later_changes_from is none {
    held = first.nights_held
    if every change in schedule.contract.changes { change.on < leaving } {
      prove as_held.contract == schedule.contract
      same_input_retains_the_same(schedule, as_held, held, first.retained)
    } else {
      held_nights_are_the_same(schedule, as_held, leaving, held)
      same_nights_cost_no_more(schedule, as_held, held)
      same_nights_cost_no_more(as_held, schedule, held)
      prove schedule.fee_after(held) == as_held.fee_after(held)
      only_stays_are_retained(schedule, leaving)
      only_stays_are_retained(as_held, leaving)
    }
  }
}

proof fn same_input_retains_the_same(schedule: Schedule, other: Schedule, held: Int, kept: Money) {
  require schedule.contract == other.contract and schedule.tariffs == other.tariffs
  require schedule.is_lowest_from(held, kept)
  claim other.is_lowest_from(held, kept)

  nights_are_settled(schedule.contract, schedule.nights, other.nights)
  prove schedule.perks == other.perks
  same_nights_cost_no_more(schedule, other, other.covered_nights)
  same_nights_cost_no_more(other, schedule, schedule.covered_nights)
  prove every later in held..schedule.quotable_dates {
    schedule.charges_until(held, later) == other.charges_until(held, later)
  } by {
    same_nights_cost_no_more(schedule, other, later)
    same_nights_cost_no_more(other, schedule, later)
    prove schedule.fee_after(later) == other.fee_after(later)
  }
}

proof fn held_nights_are_the_same(schedule: Schedule, as_held: Schedule, leaving: Date, held: Int) {
  spec earlier = schedule.contract.changes.filter(change => change.on < leaving)

  require as_held.contract == Contract { ..schedule.contract, changes: earlier }
  require held == time.days_between(schedule.contract.starts, leaving)
  require 0 <= held < schedule.nights.size

  claim as_held.nights.size == schedule.nights.size
  claim every night in 0..held { as_held.nights[night] == schedule.nights[night] }
}

// If two schedules agree on the first `held` nights, the other's mix for them can be bought on this
// one, for the same cost.
proof fn same_nights_cost_no_more(schedule: Schedule, other: Schedule, held: Int) {
  require schedule.tariffs == other.tariffs and schedule.nights.size == other.nights.size
  require 0 <= held <= other.covered_nights
  require every night in 0..held { schedule.nights[night] == other.nights[night] }
  claim held <= schedule.covered_nights and schedule.mixes[held].cost <= other.mixes[held].cost

  mix = other.mixes[held]
  paid_nights_have_tariffs(mix, held, other.tariffs, other.nights)
  prove held <= schedule.covered_nights
  prove every stay in mix.stays { is_permitted(stay, schedule.tariffs, schedule.nights) } by {
    prove longest_boat(schedule.nights, stay.from, stay.until)
      == longest_boat(other.nights, stay.from, stay.until)
  }

  prove covers(mix.stays, held, schedule.tariffs, schedule.nights)
}

// With no perk owed and no fee, there's nothing that staying on could save.
proof fn only_stays_are_retained(schedule: Schedule, leaving: Date) {
  require every perk in schedule.contract.perks { not is_owed(perk, leaving) }
  claim if schedule.quote(leaving) returns quote and quote.leaving_fee == 0 {
    quote.retained == min(schedule.mixes[quote.nights_held].cost, schedule.contract.annual_price)
  }

  prove owed_for(schedule.perks, leaving) == 0
}
