// The fee for leaving early, which is a percentage of the part of the year that's given up.

part of berth

pub type Percent = Decimal(2) where 0 <= it <= 100

// The share of the annual price, to the nearest cent, with half a cent going up.
pub spec fn fee_for(percent: Percent, annual_price: Price, nights_left: Int, year: Int) -> Money {
  opaque

  require 0 <= nights_left <= year and 365 <= year <= 366

  whole = 10_000 * year
  Money.units((annual_price.units * percent.units * nights_left + whole / 2) / whole)
}

// `year` is the number of nights in the contract's year.
fn leaving_fee(percent: Percent, annual_price: Price, nights_left: Size, year: Size) -> Price {
  require nights_left <= year and 365 <= year <= 366
  claim result == fee_for(percent, annual_price, nights_left, year)

  // Rounding costs neither side more than half a cent, and the fee is within the annual price.
  spec excess = result.units * 10_000 * year - annual_price.units * percent.units * nights_left
  claim -5_000 * year < excess <= 5_000 * year
  claim result <= annual_price

  // The whole product can pass 64 bits, but `mul_div` keeps it exact, and rounds just once.
  Money(annual_price).mul_div(percent.units * nights_left, 10_000 * year, :half_up)
    else panic("a fee is no more than the annual price")
}

// The fee for leaving after `held` nights. A contract that gives no percentage has none to pay.
pub spec fn Schedule.fee_after(self, held: Int) -> Money {
  require 0 <= held < @nights.size

  percent = @contract.leaving_fee_percent else return 0
  fee_for(percent, @contract.annual_price, @nights.size - held, @nights.size)
}

fn Schedule.leaving_fee(self, held: Size) -> Price {
  require held < @nights.size
  claim result == @fee_after(held)

  percent = @contract.leaving_fee_percent else return 0
  leaving_fee(percent, @contract.annual_price, @nights.size - held, @nights.size)
}

pub proof fn later_fee_is_no_higher(schedule: Schedule, held: Int, later: Int) {
  require 0 <= held <= later < schedule.nights.size
  claim 0 <= schedule.fee_after(later) <= schedule.fee_after(held)
}
