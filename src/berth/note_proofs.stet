// What an owner can rely on if a statement has no note, or a comparison's line has no mark.

part of berth

// Without the note about missing tariffs, no tariffs that start on or after the first unpriced
// night could raise the refund, wherever they're put in the list.
pub proof fn no_tariffs_note_means_nothing_is_lost(
  schedule: Schedule,
  fuller: Schedule,
  unpriced: Date,
  leaving: Date,
) {
  require fuller.contract == schedule.contract and schedule.is_first_unpriced(unpriced)
  require every tariff in fuller.tariffs {
    schedule.tariffs.has(tariff) or tariff.season.first_night >= unpriced
  }

  claim if schedule.quote(leaving) returns first and fuller.quote(leaving) returns second {
    first.missing_tariffs_from is not none or second.refund <= first.refund
  }

  nights_are_settled(schedule.contract, schedule.nights, fuller.nights)
  prove schedule.perks == fuller.perks
  prove time.days_between(schedule.contract.starts, unpriced) == schedule.covered_nights

  // However the added tariffs price a later date, it costs no less than if their nights were free.
  if schedule.quote(leaving) returns first {
    held = first.nights_held
    prove every later in held..fuller.quotable_dates {
      schedule.charges_until(held, later) <= fuller.charges_until(held, later)
    } by {
      cost_ignores_later_tariffs(schedule, fuller, min(later, schedule.covered_nights), later)
      prove schedule.fee_after(later) == fuller.fee_after(later)
    }
  }
}

// No tariffs that start on or after the first unpriced night could raise a line's refund, unless
// that line is marked.
pub proof fn unmarked_line_loses_nothing(
  schedule: Schedule,
  fuller: Schedule,
  unpriced: Date,
  leaving: Date,
  others: [Date],
) {
  require fuller.contract == schedule.contract and schedule.is_first_unpriced(unpriced)
  require every tariff in fuller.tariffs {
    schedule.tariffs.has(tariff) or tariff.season.first_night >= unpriced
  }

  claim if schedule.compare(leaving, others) returns lines {
    every line in lines {
      if line.outcome is :quoted(refund, _, none) and fuller.quote(line.date) returns quote {
        quote.refund <= refund
      }
    }
  }

  prove every date: Date {
    if schedule.quote(date) returns first and fuller.quote(date) returns second {
      first.missing_tariffs_from is not none or second.refund <= first.refund
    }
  } by {
    no_tariffs_note_means_nothing_is_lost(schedule, fuller, unpriced, date)
  }
}

// With the nights free, it's cheapest to stay until the last date, which earns all that can be and
// has the lowest fee.
proof fn last_free_date_costs_least(schedule: Schedule, held: Int) {
  require 0 <= held <= schedule.covered_nights
  claim every later in schedule.covered_nights..schedule.nights.size {
    schedule.charges_until(held, schedule.nights.size - 1) <= schedule.charges_until(held, later)
  } by {
    (perks, nights, last) = (schedule.perks, schedule.nights, schedule.nights.size - 1)
    later_fee_is_no_higher(schedule, later, last)
    prove still_owed_for(perks, nights[held].date, nights[last].date)
      <= still_owed_for(perks, nights[held].date, nights[later].date)
  }
}

// Without the note about changes, taking out those from the leaving date on gives the same refund.
pub proof fn no_changes_note_means_they_alter_nothing(
  schedule: Schedule,
  as_held: Schedule,
  leaving: Date,
) {
  spec earlier = schedule.contract.changes.filter(change => change.on < leaving)

  require as_held.contract == Contract { ..schedule.contract, changes: earlier }
  require as_held.tariffs == schedule.tariffs

  claim if schedule.quote(leaving) returns first and first.later_changes_from is none {
    as_held.quote(leaving) returns second and second.refund == first.refund
  }

  if schedule.quote(leaving) returns first and first.later_changes_from is none {
    held = first.nights_held
    if every change in schedule.contract.changes { change.on < leaving } {
      prove as_held.contract == schedule.contract
      same_input_retains_the_same(schedule, as_held, held, first.retained)
    } else {
      held_nights_are_the_same(schedule, as_held, leaving, held)
      cost_ignores_later_nights(schedule, as_held, held)
      cost_ignores_later_nights(as_held, schedule, held)
      prove schedule.fee_after(held) == as_held.fee_after(held)
      only_stays_are_retained(schedule, leaving)
      only_stays_are_retained(as_held, leaving)
    }
  }
}

proof fn same_input_retains_the_same(schedule: Schedule, other: Schedule, held: Int, kept: Money) {
  require schedule.contract == other.contract and schedule.tariffs == other.tariffs
  require schedule.is_lowest_from(held, kept)
  claim other.is_lowest_from(held, kept)

  nights_are_settled(schedule.contract, schedule.nights, other.nights)
  prove schedule.perks == other.perks
  cost_ignores_later_nights(schedule, other, other.covered_nights)
  cost_ignores_later_nights(other, schedule, schedule.covered_nights)
  prove every later in held..schedule.quotable_dates {
    schedule.charges_until(held, later) == other.charges_until(held, later)
  } by {
    cost_ignores_later_nights(schedule, other, later)
    cost_ignores_later_nights(other, schedule, later)
    prove schedule.fee_after(later) == other.fee_after(later)
  }
}

proof fn held_nights_are_the_same(schedule: Schedule, as_held: Schedule, leaving: Date, held: Int) {
  spec earlier = schedule.contract.changes.filter(change => change.on < leaving)

  require as_held.contract == Contract { ..schedule.contract, changes: earlier }
  require held == time.days_between(schedule.contract.starts, leaving)
  require 0 <= held < schedule.nights.size

  claim as_held.nights.size == schedule.nights.size
  claim every night in 0..held { as_held.nights[night] == schedule.nights[night] }
}

// With no perk owed and no fee, there's nothing that staying on could save.
proof fn only_stays_are_retained(schedule: Schedule, leaving: Date) {
  require every perk in schedule.contract.perks { not is_owed(perk, leaving) }
  claim if schedule.quote(leaving) returns quote and quote.leaving_fee == 0 {
    quote.retained == min(schedule.mixes[quote.nights_held].cost, schedule.contract.annual_price)
  }

  prove owed_for(schedule.perks, leaving) == 0
}
