// The annual contract, and the boat and berth that it stands for on each night.

part of berth

// A contract runs for a year from the night of `starts`. Its lists may be in any order.
pub data Contract {
  starts: Date,
  annual_price: Price,
  berth: Text,
  boat_length: BoatLength,
  changes: List<Change> = [],
  perks: List<Perk> = [],
  leaving_fee_percent: Percent? = none,
} where starts.year < 9999, "the contract would end after the year 9999"

pub Contract is Json

// The berth and the boat from the night of `on`, until the next change.
pub data Change { on: Date, berth: Text, boat_length: BoatLength }

// These are most likely slips, and guessing what was meant could misprice the refund.
pub type ContractError =
  | change_outside_contract(Date)
  | two_changes_on(Date)
  | untrimmed_berth(Text)
  | perk_outside_contract(Date)
  | earned_before_start(name: Text, earned_on: Date)
  | perks_too_costly
  | perk_too_large(name: Text, excess: Excess)
  | untrimmed_tariff_berth(name: Text, berth: Text)
  | season_too_long(name: Text)
  | tariff_too_large(name: Text, excess: Excess)

ContractError is Shown {
  fn text(self) -> Text {
    match self {
      :change_outside_contract(date) => "the change on {date} is outside the contract's year"
      :two_changes_on(date) => "there are two changes on {date}"
      :untrimmed_berth(berth) => "the berth \"{berth}\" begins or ends with white space"
      :perk_outside_contract(date) => "the perk used on {date} is outside the contract's year"
      :earned_before_start(name, date) => {
        "the perk \"{name}\" has an earned_on of {date}, before the contract starts"
      }
      :perks_too_costly => "the perks come to more than {max_price.text().with_commas()}"
      :perk_too_large(name, excess) => "the perk \"{name}\" has {excess}"
      :untrimmed_tariff_berth(name, berth) => {
        "the berth \"{berth}\" in the tariff \"{name}\" begins or ends with white space"
      }
      :season_too_long(name) => {
        "the seasonal tariff \"{name}\" has a season of more than {Term.seasonal.max_nights} nights"
      }
      :tariff_too_large(name, excess) => "the tariff \"{name}\" has {excess} for the longest boat"
    }
  }
}

// Returns the morning after the contract's last night.
pub fn Contract.ends(self) -> Date {
  claim result.year == @starts.year + 1 and result.month == @starts.month
  claim result.day == min(@starts.day, time.days_in_month(result.year, result.month))

  @starts.plus_months(12) else panic("a contract starts before the year 9999")
}

fn Contract.has_night(self, date: Date) -> Bool { @starts <= date < @ends() }

// Its dates and berths are sound, each perk has a payment, and those owed on any one date add up to
// a Price.
pub spec fn is_well_formed(contract: Contract) -> Bool {
  has_sound_dates(contract)
    and has_trimmed_berths(contract)
    and has_chargeable_perks(contract)
    and every date: Date { owed_under(contract, date) <= max_price }
}

// Changes and the uses of perks are dated within the year, no two changes share a date, and no perk
// is earned before the first night.
pub spec fn has_sound_dates(contract: Contract) -> Bool {
  (every change in contract.changes { contract.starts <= change.on < contract.ends() })
    and (every index, change in contract.changes {
      every earlier in contract.changes[..index] { earlier.on != change.on }
    })
    and (every perk in contract.perks { contract.starts <= perk.used_on < contract.ends() })
    and (every perk in contract.perks {
      if perk.earned_on is some(on) { contract.starts <= on }
    })
}

// No berth's name has white space at either end, even if that berth is never held.
pub spec fn has_trimmed_berths(contract: Contract) -> Bool {
  is_trimmed(contract.berth) and every change in contract.changes { is_trimmed(change.berth) }
}

// The contract, or one of the tariffs, really has the mistake that the error names.
pub spec fn has_mistake(contract: Contract, tariffs: [Tariff], error: ContractError) -> Bool {
  match error {
    :change_outside_contract(date) => {
      not (contract.starts <= date < contract.ends())
        and any change in contract.changes { change.on == date }
    }
    :two_changes_on(date) => any index, change in contract.changes {
      change.on == date and any earlier in contract.changes[..index] { earlier.on == date }
    }
    :untrimmed_berth(berth) => {
      not is_trimmed(berth)
        and (berth == contract.berth or any change in contract.changes { change.berth == berth })
    }
    :perk_outside_contract(date) => {
      not (contract.starts <= date < contract.ends())
        and any perk in contract.perks { perk.used_on == date }
    }
    :earned_before_start(name, date) => {
      date < contract.starts
        and any perk in contract.perks { perk.name == name and perk.earned_on == date }
    }
    :perks_too_costly => any date: Date { owed_under(contract, date) > max_price }
    :perk_too_large(name, excess) => any perk in contract.perks {
      perk.name == name and has_excess(perk.rate(), boat_on(contract, perk.used_on), excess)
    }
    :untrimmed_tariff_berth(_, _) | :season_too_long(_) => any tariff in tariffs {
      has_slip(tariff, error)
    }
    :tariff_too_large(name, excess) => is_too_large(name, excess, tariffs, contract.nights())
  }
}

fn Contract.check(self) fails ContractError {
  claim succeeds == (has_sound_dates(self) and has_trimmed_berths(self))
  claim if fails error { has_mistake(self, [], error) }

  if not is_trimmed(@berth) { fail :untrimmed_berth(@berth) }

  var change_dates = Set<Date>()
  for index, change in @changes {
    invariant every date in change_dates {
      any earlier in @changes[..index] { earlier.on == date }
    }

    invariant every earlier in @changes[..index] { change_dates.has(earlier.on) }

    if not @has_night(change.on) { fail :change_outside_contract(change.on) }
    if change_dates.has(change.on) { fail :two_changes_on(change.on) }
    if not is_trimmed(change.berth) { fail :untrimmed_berth(change.berth) }
    change_dates.add(change.on)
  }

  for perk in @perks {
    if not @has_night(perk.used_on) { fail :perk_outside_contract(perk.used_on) }
    if perk.earned_on is some(on) and on < @starts { fail :earned_before_start(perk.name, on) }
  }
}

// The night has the berth and the boat of the latest change so far, or else the contract's own.
pub spec fn is_as_agreed(contract: Contract, night: Night) -> Bool {
  if every change in contract.changes { change.on > night.date } {
    return night.berth == contract.berth and night.boat_length == contract.boat_length
  }

  any latest in contract.changes {
    latest.on <= night.date
      and night.berth == latest.berth
      and night.boat_length == latest.boat_length
      and every other in contract.changes { other.on <= latest.on or other.on > night.date }
  }
}

fn Contract.night_on(self, date: Date) -> Night {
  claim result.date == date and is_as_agreed(self, result)

  match @changes.filter(change => change.on <= date).max_by(change => change.on) {
    some(latest) => Night { date, berth: latest.berth, boat_length: latest.boat_length }
    none => Night { date, berth: @berth, boat_length: @boat_length }
  }
}

// The length of the boat for the night of that date.
pub spec fn boat_on(contract: Contract, date: Date) -> Meters {
  contract.night_on(date).boat_length
}

// These are all of the contract's nights, in order.
pub spec fn are_nights_of(contract: Contract, nights: [Night]) -> Bool {
  nights.size == time.days_between(contract.starts, contract.ends())
    and every index, night in nights {
      time.days_between(contract.starts, night.date) == index and is_as_agreed(contract, night)
    }
}

// No two changes share a date, so a contract stands for only one list of nights.
proof fn nights_are_settled(contract: Contract, nights: [Night], others: [Night]) {
  require has_sound_dates(contract)
  require are_nights_of(contract, nights) and are_nights_of(contract, others)
  claim nights == others
}

fn Contract.nights(self) -> List<Night> {
  claim are_nights_of(self, result)
  claim 365 <= result.size <= 366

  List.filled_by(time.days_between(@starts, @ends()), index => {
    @night_on(@starts.plus_days(index) else panic("a night is before the contract's end"))
  })
}
