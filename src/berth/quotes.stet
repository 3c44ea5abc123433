// What the marina keeps and what it refunds, for each date on which the owner could leave.

part of berth

// The settlement for an owner who leaves on `leaving`, and so doesn't hold that night. The marina
// retains the cost of the mix, the perk charges and the leaving fee, less anything waived, for
// which `cap` is the reason. The fee is 0 if the contract gives none. `missing_tariffs_from` is the
// contract's first night that has no tariff, if the refund would be larger were that night and all
// those after it free. `later_changes_from` is the date of the earliest change on or after
// `leaving`, if a perk is owed or the fee is above 0, since such changes can then alter the refund.
pub data Quote {
  leaving: Date,
  nights_held: Size,
  nights_left: Size,
  mix: Mix,
  perk_charges: Money,
  leaving_fee: Money,
  waived: Money,
  cap: Cap?,
  retained: Money,
  refund: Money,
  missing_tariffs_from: Date?,
  later_changes_from: Date?,
}

pub fn Schedule.quote(self, leaving: Date) -> Quote fails Refusal {
  spec held = time.days_between(@contract.starts, leaving)

  claim never panics

  // A date is refused only if it's outside the year, or a night that was held has no tariff.
  claim succeeds
    == (@contract.starts <= leaving < @contract.ends() and every night in 0..held {
      any tariff in @tariffs { is_permitted_on(tariff, @nights[night]) }
    })

  claim if fails refusal { @is_reason_to_refuse(leaving, refusal) }
  claim if succeeds { result.leaving == leaving and result.nights_held == held }

  // Every night that was held is paid for once, by the cheapest mix of permitted stays.
  claim if succeeds { pays_for(result.mix, held, @tariffs, @nights) }
  claim if succeeds { is_cheapest(result.mix, held, @tariffs, @nights) }

  // The marina never keeps more than the annual price, and refunds the rest of it.
  claim if succeeds { 0 <= result.retained <= @contract.annual_price }
  claim if succeeds { result.retained + result.refund == @contract.annual_price }

  // Only perks that were used and not earned are charged.
  claim if succeeds { result.perk_charges == owed_for(@perks, leaving) }

  // The leaving fee is for the nights from the leaving date's own to the contract's last.
  claim if succeeds {
    result.nights_left == time.days_between(leaving, @contract.ends())
  }

  claim if succeeds { result.leaving_fee == @fee_after(held) }

  // The marina keeps its charges, unless the annual price or the charges for staying on are lower.
  claim if succeeds {
    result.mix.cost + result.perk_charges + result.leaving_fee == @charges(held)
  }

  claim if succeeds { result.retained + result.waived == @charges(held) }
  claim if succeeds { (result.cap is none) == (result.waived == 0) }
  claim if succeeds { @is_lowest_from(held, result.retained) }
  claim if succeeds and result.cap is some(cap) { @is_reason_to_waive(held, result.retained, cap) }

  // Whatever is waived, the marina is paid for the nights that were held.
  claim if succeeds {
    result.retained >= min(result.mix.cost, @contract.annual_price)
  }

  // Missing tariffs are noted exactly when the nights that have none could have made a difference.
  claim if succeeds {
    (result.missing_tariffs_from is not none) == @is_lower_if_free(held, result.retained)
  }

  claim if succeeds and result.missing_tariffs_from is some(date) { @is_first_unpriced(date) }

  // The next change is noted exactly when there's a charge that could be waived.
  claim if succeeds {
    (result.later_changes_from is not none)
      == has_change_to_note(@contract, leaving, result.leaving_fee)
  }

  claim if succeeds and result.later_changes_from is some(date) {
    is_next_change(@contract, leaving, date)
  }

  if leaving < @contract.starts { fail :before_start(@contract.starts) }
  if leaving >= @contract.ends() { fail :not_early(@contract.ends()) }
  nights_held = Size(time.days_between(@contract.starts, leaving))
  mix = @mixes.get(nights_held) else fail :no_tariff(@nights[@covered_nights])
  perk_charges = @perk_charges[nights_held]
  fee = @leaving_fee(nights_held)

  (retained, cap) = @capped_charges(nights_held)
  waived = @charges(nights_held) - retained
  refund = @contract.annual_price - retained
  missing_tariffs_from = @missing_tariffs_from(nights_held, retained)
  Quote {
    leaving,
    nights_held,
    nights_left: @nights.size - nights_held,
    mix,
    perk_charges,
    leaving_fee: fee,
    waived,
    cap,
    retained,
    refund,
    missing_tariffs_from,
    later_changes_from: @contract.later_changes_from(leaving, fee),
  }
}
