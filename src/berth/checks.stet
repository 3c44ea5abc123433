// Which contracts and tariffs are valid, and the mistake that's named when one isn't. The limits on
// what perks cost are checked as they're priced, in perks.stet.

part of berth

// A mistake in the contract or in its tariffs. Guessing what was meant could misprice the refund.
pub type ContractError =
  | change_outside_contract(Date)
  | two_changes_on(Date)
  | untrimmed_berth(Text)
  | perk_outside_contract(Date)
  | earned_before_start(name: Text, earned_on: Date)
  | perks_too_costly
  | perk_too_large(name: Text, excess: Excess)
  | untrimmed_tariff_berth(name: Text, berth: Text)
  | season_too_long(name: Text)
  | tariff_too_large(name: Text, excess: Excess)

// The two things that a schedule is made from.
pub type Input = contract | tariffs

// Returns the input that has the mistake. Every case is listed, so that a new one has to be placed.
pub fn ContractError.input(self) -> Input {
  claim never panics

  match self {
    :change_outside_contract(_) | :two_changes_on(_) | :untrimmed_berth(_) => :contract
    :perk_outside_contract(_) | :earned_before_start(_, _) => :contract
    :perks_too_costly | :perk_too_large(_, _) => :contract
    :untrimmed_tariff_berth(_, _) | :season_too_long(_) | :tariff_too_large(_, _) => :tariffs
  }
}

ContractError is Shown {
  fn text(self) -> Text {
    match self {
      :change_outside_contract(date) => "the change on {date} is outside the contract's year"
      :two_changes_on(date) => "there are two changes on {date}"
      :untrimmed_berth(berth) => "the berth \"{berth}\" begins or ends with white space"
      :perk_outside_contract(date) => "the perk used on {date} is outside the contract's year"
      :earned_before_start(name, date) => {
        "the perk \"{name}\" has an earned_on of {date}, before the contract starts"
      }
      :perks_too_costly => "the perks come to more than {max_price.text().with_commas()}"
      :perk_too_large(name, excess) => "the perk \"{name}\" has {excess}"
      :untrimmed_tariff_berth(name, berth) => {
        "the berth \"{berth}\" in the tariff \"{name}\" begins or ends with white space"
      }
      :season_too_long(name) => {
        "the seasonal tariff \"{name}\" has a season of more than {Term.seasonal.max_nights} nights"
      }
      :tariff_too_large(name, excess) => "the tariff \"{name}\" has {excess} for the longest boat"
    }
  }
}

// White space at either end of a berth's name is hard to see, and would make it another berth.
pub fn is_trimmed(berth: Str) -> Bool { unicode.trim(berth).size == berth.size }

// Its dates and berths are valid, each perk has a payment, and those owed on any one date add up to
// a Price.
pub spec fn is_valid_contract(contract: Contract) -> Bool {
  has_valid_dates(contract)
    and has_trimmed_berths(contract)
    and has_chargeable_perks(contract)
    and every date: Date { owed_under(contract, date) <= max_price }
}

// Changes and the uses of perks are dated within the year, no two changes share a date, and no perk
// is earned before the first night.
pub spec fn has_valid_dates(contract: Contract) -> Bool {
  (every change in contract.changes { contract.starts <= change.on < contract.ends() })
    and (every index, change in contract.changes {
      every earlier in contract.changes[..index] { earlier.on != change.on }
    })
    and (every perk in contract.perks { contract.starts <= perk.used_on < contract.ends() })
    and (every perk in contract.perks {
      if perk.earned_on is some(on) { contract.starts <= on }
    })
}

// No berth's name has white space at either end, even if that berth is never held.
pub spec fn has_trimmed_berths(contract: Contract) -> Bool {
  is_trimmed(contract.berth) and every change in contract.changes { is_trimmed(change.berth) }
}

// The contract really has the mistake that the error names.
pub spec fn is_mistake_in_contract(error: ContractError, contract: Contract) -> Bool {
  match error {
    :change_outside_contract(date) => {
      not (contract.starts <= date < contract.ends())
        and any change in contract.changes { change.on == date }
    }
    :two_changes_on(date) => any index, change in contract.changes {
      change.on == date and any earlier in contract.changes[..index] { earlier.on == date }
    }
    :untrimmed_berth(berth) => {
      not is_trimmed(berth)
        and (berth == contract.berth or any change in contract.changes { change.berth == berth })
    }
    :perk_outside_contract(date) => {
      not (contract.starts <= date < contract.ends())
        and any perk in contract.perks { perk.used_on == date }
    }
    :earned_before_start(name, date) => {
      date < contract.starts
        and any perk in contract.perks { perk.name == name and perk.earned_on == date }
    }
    :perks_too_costly => any date: Date { owed_under(contract, date) > max_price }
    :perk_too_large(name, excess) => any perk in contract.perks {
      perk.name == name and has_excess(perk.rate(), boat_on(contract, perk.used_on), excess)
    }
    else => false
  }
}

fn Contract.check_dates_and_berths(self) fails ContractError {
  claim succeeds == (has_valid_dates(self) and has_trimmed_berths(self))
  claim if fails error { is_mistake_in_contract(error, self) }

  if not is_trimmed(@berth) { fail :untrimmed_berth(@berth) }

  var change_dates = Set<Date>()
  for index, change in @changes {
    invariant every date in change_dates {
      any earlier in @changes[..index] { earlier.on == date }
    }

    invariant every earlier in @changes[..index] { change_dates.has(earlier.on) }

    if not @has_night(change.on) { fail :change_outside_contract(change.on) }
    if change_dates.has(change.on) { fail :two_changes_on(change.on) }
    if not is_trimmed(change.berth) { fail :untrimmed_berth(change.berth) }
    change_dates.add(change.on)
  }

  for perk in @perks {
    if not @has_night(perk.used_on) { fail :perk_outside_contract(perk.used_on) }
    if perk.earned_on is some(on) and on < @starts { fail :earned_before_start(perk.name, on) }
  }
}

pub spec fn are_valid_tariffs(tariffs: [Tariff], nights: [Night]) -> Bool {
  are_chargeable(tariffs, nights)
    and every tariff in tariffs { has_valid_berths_and_season(tariff) }
}

// No berth's name has white space at either end, and one payment never buys more than a year.
pub spec fn has_valid_berths_and_season(tariff: Tariff) -> Bool {
  (every berth in tariff.berths { is_trimmed(berth) }) and not buys_over_a_year(tariff)
}

// Each tariff has a payment for the boat of each night, whether or not it's permitted then.
pub spec fn are_chargeable(tariffs: [Tariff], nights: [Night]) -> Bool {
  every tariff in tariffs {
    every night in nights { is_chargeable(tariff.rate(), night.boat_length) }
  }
}

// The tariff is seasonal, and its season has more than 366 nights, counting the first and the last.
pub spec fn buys_over_a_year(tariff: Tariff) -> Bool {
  tariff.term is :seasonal
    and time.days_between(tariff.season.first_night, tariff.season.last_night) + 1 > 366
}

// One of the tariffs really has the mistake that the error names.
pub spec fn is_mistake_in_tariffs(
  error: ContractError,
  tariffs: [Tariff],
  nights: [Night],
) -> Bool {
  match error {
    :untrimmed_tariff_berth(name, berth) => any tariff in tariffs {
      tariff.name == name and tariff.berths.has(berth) and not is_trimmed(berth)
    }
    :season_too_long(name) => any tariff in tariffs {
      tariff.name == name and buys_over_a_year(tariff)
    }
    :tariff_too_large(name, excess) => any tariff in tariffs {
      tariff.name == name
        and any night in nights { has_excess(tariff.rate(), night.boat_length, excess) }
    }
    else => false
  }
}

fn check_tariffs(tariffs: [Tariff], nights: [Night]) fails ContractError {
  require nights.size > 0
  claim succeeds == are_valid_tariffs(tariffs, nights)
  claim if fails error { is_mistake_in_tariffs(error, tariffs, nights) }

  for index, tariff in tariffs {
    invariant every checked in tariffs[..index] { has_valid_berths_and_season(checked) }

    for berth in tariff.berths {
      if not is_trimmed(berth) { fail :untrimmed_tariff_berth(tariff.name, berth) }
    }

    season_nights = time.days_between(tariff.season.first_night, tariff.season.last_night) + 1
    if tariff.term is :seasonal and season_nights > tariff.term.max_nights {
      fail :season_too_long(tariff.name)
    }
  }

  // Without this step, the search takes far longer.
  prove every tariff in tariffs { has_valid_berths_and_season(tariff) }

  // This is a second pass, so that any tariff's berth or season is named before a payment.
  longest = nights.max_by(night => night.boat_length) else never
  for tariff in tariffs {
    _ = tariff.rate().payment(longest.boat_length) catch excess {
      fail :tariff_too_large(tariff.name, excess)
    }
  }

  // It's enough to have tried the longest boat.
  prove every tariff in tariffs {
    every night in nights { is_chargeable(tariff.rate(), night.boat_length) }
  } by {
    shorter_pays_no_more(tariff.rate(), night.boat_length, longest.boat_length)
  }
}
