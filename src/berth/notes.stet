// Works out a statement's two notes, each of which says that a waiver could have come out
// otherwise.
//
// A waiver only looks at the dates that can be priced, so the note about missing tariffs says when
// tariffs for the others could raise the refund. It prices those dates by the changes that are
// listed, even if they never happened, so the note about changes says when they can alter it.
// note_proofs.stet has what an owner can rely on if there's no note.

part of berth

// If the first night with no tariff and all those after it were free, an owner who has held `held`
// nights could stay on into them for less than `retained`.
pub spec fn Schedule.is_lower_if_free(self, held: Int, retained: Money) -> Bool {
  0 <= held <= @covered_nights
    and any later in @covered_nights..@nights.size { @charges_until(held, later) < retained }
}

fn Schedule.missing_tariffs_from(self, held: Size, retained: Money) -> Date? {
  require held < @quotable_dates
  claim (result is not none) == @is_lower_if_free(held, retained)
  claim if result is some(date) { @is_first_unpriced(date) }

  unpriced = try @nights.get(@covered_nights)
  last = @nights.size - 1
  proof last_free_date_costs_least(self, held)
  if @cost_of_staying_on(held, last) < retained { unpriced.date } else { none }
}

// The date is that of the earliest change on or after `leaving`.
pub spec fn is_next_change(contract: Contract, leaving: Date, date: Date) -> Bool {
  leaving <= date
    and (any change in contract.changes { change.on == date })
    and every change in contract.changes { change.on < leaving or date <= change.on }
}

// There's a change on or after `leaving`, and a charge that staying on might lower. A perk counts
// even if its price is 0.
pub spec fn has_change_to_note(contract: Contract, leaving: Date, leaving_fee: Money) -> Bool {
  (any change in contract.changes { change.on >= leaving })
    and (leaving_fee > 0 or any perk in contract.perks { is_owed(perk, leaving) })
}

fn Contract.later_changes_from(self, leaving: Date, leaving_fee: Price) -> Date? {
  claim (result is not none) == has_change_to_note(self, leaving, leaving_fee)
  claim if result is some(date) { is_next_change(self, leaving, date) }

  if leaving_fee == 0 and not @perks.any(perk => perk.standing(leaving) is :owed) { return none }
  @changes.map(change => change.on).filter(on => on >= leaving).min()
}
