// Reprices a contract once, for every date on which the owner could leave.

part of berth

// A contract, repriced for all of its leaving dates. `mixes[held]` and `perk_charges[held]` are for
// leaving after that many nights, on the date of `nights[held]`.
pub type Schedule {
  pub readonly contract: Contract,
  pub readonly tariffs: List<Tariff>,
  pub readonly nights: List<Night>,
  pub readonly perks: List<PricedPerk>,
  mixes: List<Mix>,
  perk_charges: List<Price>,
}
  claim has_valid_dates(@contract) and are_nights_of(@contract, @nights)
  claim has_trimmed_berths(@contract) and are_valid_tariffs(@tariffs, @nights)
  claim are_perks_of(@contract, @perks)
  claim 1 <= @mixes.size <= @nights.size + 1 <= 367 and are_bounded(@mixes)
  claim every held, mix in @mixes {
    pays_for(mix, held, @tariffs, @nights) and is_cheapest(mix, held, @tariffs, @nights)
  }
  claim if @nights.get(@mixes.size - 1) is some(night) {
    every tariff in @tariffs { not is_permitted_on(tariff, night) }
  }
  claim @perk_charges.size == @nights.size
  claim every held, night in @nights { @perk_charges[held] == owed_for(@perks, night.date) }

pub fn Schedule.new(take contract: Contract, take tariffs: List<Tariff>) -> Schedule
    fails ContractError {
  claim never panics

  // The input is refused exactly when it isn't valid, and for a mistake that's really there.
  claim succeeds
    == (is_valid_contract(old contract) and are_valid_tariffs(old tariffs, (old contract).nights()))

  claim if fails error {
    match error.input() {
      :contract => is_mistake_in_contract(error, old contract)
      :tariffs => is_mistake_in_tariffs(error, old tariffs, (old contract).nights())
    }
  }

  claim if succeeds {
    result.contract == old contract and result.tariffs == old tariffs
  }

  // The order of these steps decides which of several mistakes is named.
  contract.check_dates_and_berths()
  nights = contract.nights()
  perks = contract.priced_perks(nights)
  check_tariffs(tariffs, nights)
  mixes = cheapest_mixes(tariffs, nights)
  perk_charges = contract.perk_charges(perks, nights)
  Schedule { contract, tariffs, nights, perks, mixes, perk_charges }
}

// The date is that of the contract's first night on which no tariff is permitted.
pub spec fn Schedule.is_first_unpriced(self, date: Date) -> Bool {
  index = time.days_between(@contract.starts, date)
  night = @nights.get(index) else return false
  (every tariff in @tariffs { not is_permitted_on(tariff, night) }) and every earlier in 0..index {
    any tariff in @tariffs { is_permitted_on(tariff, @nights[earlier]) }
  }
}
