// A waiver prices staying on by the changes that are listed, even those that never happened. This
// finds out when they could have altered a refund.

part of berth

// The date is that of the earliest change on or after `leaving`.
pub spec fn is_next_change(contract: Contract, leaving: Date, date: Date) -> Bool {
  leaving <= date
    and (any change in contract.changes { change.on == date })
    and every change in contract.changes { change.on < leaving or date <= change.on }
}

// There's a change on or after `leaving`, and a charge that staying on might lower. A perk counts
// even if its price is 0.
pub spec fn has_change_to_note(contract: Contract, leaving: Date, leaving_fee: Money) -> Bool {
  (any change in contract.changes { change.on >= leaving })
    and (leaving_fee > 0 or any perk in contract.perks { is_owed(perk, leaving) })
}

fn Contract.later_changes_from(self, leaving: Date, leaving_fee: Price) -> Date? {
  claim (result is not none) == has_change_to_note(self, leaving, leaving_fee)
  claim if result is some(date) { is_next_change(self, leaving, date) }

  if leaving_fee == 0 and not @perks.any(perk => perk.standing(leaving) is :owed) { return none }
  @changes.map(change => change.on).filter(on => on >= leaving).min()
}
