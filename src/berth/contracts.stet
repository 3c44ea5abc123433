// The annual contract, and the boat and berth that it stands for on each night.

part of berth

// A contract runs for a year from the night of `starts`. Its lists may be in any order.
pub data Contract {
  starts: Date,
  annual_price: Price,
  berth: Text,
  boat_length: BoatLength,
  changes: List<Change> = [],
  perks: List<Perk> = [],
  leaving_fee_percent: Percent? = none,
} where starts.year < 9999, "the contract would end after the year 9999"

pub Contract is Json

// The berth and the boat from the night of `on`, until the next change.
pub data Change { on: Date, berth: Text, boat_length: BoatLength }

// Returns the morning after the contract's last night.
pub fn Contract.ends(self) -> Date {
  claim result.year == @starts.year + 1 and result.month == @starts.month
  claim result.day == min(@starts.day, time.days_in_month(result.year, result.month))

  @starts.plus_months(12) else panic("a contract starts before the year 9999")
}

fn Contract.has_night(self, date: Date) -> Bool { @starts <= date < @ends() }

// The night has the berth and the boat of the latest change so far, or else the contract's own.
pub spec fn is_as_agreed(contract: Contract, night: Night) -> Bool {
  if every change in contract.changes { change.on > night.date } {
    return night.berth == contract.berth and night.boat_length == contract.boat_length
  }

  any latest in contract.changes {
    latest.on <= night.date
      and night.berth == latest.berth
      and night.boat_length == latest.boat_length
      and every other in contract.changes { other.on <= latest.on or other.on > night.date }
  }
}

fn Contract.night_on(self, date: Date) -> Night {
  claim result.date == date and is_as_agreed(self, result)

  match @changes.filter(change => change.on <= date).max_by(change => change.on) {
    some(latest) => Night { date, berth: latest.berth, boat_length: latest.boat_length }
    none => Night { date, berth: @berth, boat_length: @boat_length }
  }
}

// The length of the boat for the night of that date.
pub spec fn boat_on(contract: Contract, date: Date) -> Meters {
  contract.night_on(date).boat_length
}

// These are all of the contract's nights, in order.
pub spec fn are_nights_of(contract: Contract, nights: [Night]) -> Bool {
  nights.size == time.days_between(contract.starts, contract.ends())
    and every index, night in nights {
      time.days_between(contract.starts, night.date) == index and is_as_agreed(contract, night)
    }
}

// No two changes share a date, so a contract stands for only one list of nights.
proof fn nights_are_settled(contract: Contract, nights: [Night], others: [Night]) {
  require has_valid_dates(contract)
  require are_nights_of(contract, nights) and are_nights_of(contract, others)
  claim nights == others
}

fn Contract.nights(self) -> List<Night> {
  claim are_nights_of(self, result)
  claim 365 <= result.size <= 366

  List.filled_by(time.days_between(@starts, @ends()), index => {
    @night_on(@starts.plus_days(index) else panic("a night is before the contract's end"))
  })
}
