// Reprices a contract once, for every date on which the owner could leave.

part of berth

// A contract, repriced for all of its leaving dates. `mixes[held]` and `perk_charges[held]` are for
// leaving after that many nights, on the date of `nights[held]`.
//
// The tariffs cover the first `covered_nights`, and not the next, which is the first unpriced
// night. The first `quotable_dates` have a quote. That's one more, since an owner who leaves on the
// date of that night doesn't hold it, unless the tariffs cover the whole year.
pub type Schedule {
  pub readonly contract: Contract,
  pub readonly tariffs: List<Tariff>,
  pub readonly nights: List<Night>,
  pub readonly perks: List<PricedPerk>,
  mixes: List<Mix>,
  perk_charges: List<Price>,
  covered_nights: Size,
  quotable_dates: Size,
}
  claim has_valid_dates(@contract) and are_nights_of(@contract, @nights)
  claim has_trimmed_berths(@contract) and are_valid_tariffs(@tariffs, @nights)
  claim are_perks_of(@contract, @perks)
  claim @covered_nights <= @nights.size <= 366
  claim every night in 0..@covered_nights {
    any tariff in @tariffs { is_permitted_on(tariff, @nights[night]) }
  }
  claim if @nights.get(@covered_nights) is some(night) {
    every tariff in @tariffs { not is_permitted_on(tariff, night) }
  }
  claim @quotable_dates == min(@covered_nights + 1, @nights.size)
  claim @mixes.size == @covered_nights + 1 and are_bounded(@mixes)
  claim every held, mix in @mixes {
    pays_for(mix, held, @tariffs, @nights) and is_cheapest(mix, held, @tariffs, @nights)
  }
  claim @perk_charges.size == @nights.size
  claim every held, night in @nights { @perk_charges[held] == owed_for(@perks, night.date) }

pub fn Schedule.new(take contract: Contract, take tariffs: List<Tariff>) -> Schedule
    fails ContractError {
  claim never panics

  // The input is refused exactly when it isn't valid, and for a mistake that's really there.
  claim succeeds
    == (is_valid_contract(old contract) and are_valid_tariffs(old tariffs, (old contract).nights()))

  claim if fails error {
    match error.input() {
      :contract => is_mistake_in_contract(error, old contract)
      :tariffs => is_mistake_in_tariffs(error, old tariffs, (old contract).nights())
    }
  }

  claim if succeeds {
    result.contract == old contract and result.tariffs == old tariffs
  }

  // The order of these steps decides which of several mistakes is named.
  contract.check_dates_and_berths()
  nights = contract.nights()
  perks = contract.priced_perks(nights)
  check_tariffs(tariffs, nights)
  mixes = cheapest_mixes(tariffs, nights)
  perk_charges = contract.perk_charges(perks, nights)

  covered_nights = mixes.size - 1
  quotable_dates = min(covered_nights + 1, nights.size)
  proof paid_nights_have_tariffs(mixes[covered_nights], covered_nights, tariffs, nights)
  Schedule { contract, tariffs, nights, perks, mixes, perk_charges, covered_nights, quotable_dates }
}

// The date is that of the contract's first night on which no tariff is permitted.
pub spec fn Schedule.is_first_unpriced(self, date: Date) -> Bool {
  index = time.days_between(@contract.starts, date)
  night = @nights.get(index) else return false
  (every tariff in @tariffs { not is_permitted_on(tariff, night) }) and every earlier in 0..index {
    any tariff in @tariffs { is_permitted_on(tariff, @nights[earlier]) }
  }
}
