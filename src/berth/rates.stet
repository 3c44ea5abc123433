// How a tariff or a perk is priced, and what one payment of it comes to for a boat.

part of berth

pub type Rate = flat(Price) | by_the_meter(MeterRate)

pub data MeterRate {
  price_per_meter: Price,
  round_up_to: LengthStep,
  min_charged_length: LengthLimit,
}

// A flat price has no charged length.
pub data Payment { price: Price, charged_length: Meters? }

// What's too large about a rate for some boat.
pub type Excess = payment | charged_length

Excess is Shown {
  fn text(self) -> Text {
    match self {
      :payment => "a payment above {amount(max_price)}"
      :charged_length => "a charged length that's too long to count"
    }
  }
}

// The rate has just the fields that were given.
pub spec fn is_as_entered(
  rate: Rate,
  price: Price?,
  per_meter: Price?,
  step: LengthStep?,
  minimum: LengthLimit?,
) -> Bool {
  match rate {
    :flat(flat) => price == flat and per_meter is none and step is none and minimum is none
    :by_the_meter(meter) => {
      price is none
        and per_meter == meter.price_per_meter
        and (step == meter.round_up_to or (step is none and meter.round_up_to == 0.01))
        and (minimum == meter.min_charged_length
          or (minimum is none and meter.min_charged_length == 0))
    }
  }
}

// Gathers the fields that a tariff and a perk have in common.
fn rate_of(price: Price?, per_meter: Price?, step: LengthStep?, minimum: LengthLimit?) -> Rate {
  require price is not none or per_meter is not none

  price_per_meter = per_meter else return :flat(price else never)

  // Every length is a multiple of 0.01, and above 0.
  :by_the_meter(MeterRate {
    price_per_meter,
    round_up_to: step else 0.01,
    min_charged_length: minimum else 0,
  })
}

// The boat's length is rounded up first, and only then raised to the minimum.
pub spec fn charged_length_for(rate: Rate, boat_length: Meters) -> Meters? {
  opaque
  :by_the_meter(meter) = rate else return none
  steps = boat_length.units.ceil_div(meter.round_up_to.units)
  max(meter.round_up_to * steps, meter.min_charged_length)
}

// One payment, to the nearest cent, with half a cent going up.
pub spec fn price_for(rate: Rate, boat_length: Meters) -> Money {
  opaque
  match rate {
    :flat(price) => price
    :by_the_meter(meter) => {
      length = charged_length_for(rate, boat_length) else 0
      Money.units((meter.price_per_meter.units * length.units + 50) / 100)
    }
  }
}

pub spec fn has_excess(rate: Rate, boat_length: Meters, excess: Excess) -> Bool {
  match excess {
    :payment => price_for(rate, boat_length) > max_price
    :charged_length => {
      charged_length_for(rate, boat_length) is some(length) and length.units > Int.max_value()
    }
  }
}

pub spec fn is_chargeable(rate: Rate, boat_length: Meters) -> Bool {
  not has_excess(rate, boat_length, :payment) and not has_excess(rate, boat_length, :charged_length)
}

// A shorter boat never pays more, so a rate that can be charged for one boat can be for any other
// that's no longer.
pub proof fn shorter_pays_no_more(rate: Rate, shorter: Meters, longer: Meters) {
  require 0 < shorter <= longer
  claim 0 <= price_for(rate, shorter) <= price_for(rate, longer)
  claim if is_chargeable(rate, longer) { is_chargeable(rate, shorter) }
  claim if charged_length_for(rate, shorter) is some(length) { length >= shorter }
}

fn Rate.payment(self, boat_length: BoatLength) -> Payment fails Excess {
  claim succeeds == is_chargeable(self, boat_length)
  claim if fails excess { has_excess(self, boat_length, excess) }
  claim if succeeds { result.price == price_for(self, boat_length) }
  claim if succeeds {
    result.charged_length == charged_length_for(self, boat_length)
  }

  // Unless it's charged as the minimum, a boat gains less than one step. It never loses any length,
  // and rounding the payment costs neither side more than half a cent.
  claim if succeeds and self is :by_the_meter(meter) {
    result.charged_length is some(length)
      and length >= max(boat_length, meter.min_charged_length)
      and (length == meter.min_charged_length or length - boat_length < meter.round_up_to)
      and -50 < result.price.units * 100 - meter.price_per_meter.units * length.units <= 50
  }

  match self {
    :flat(price) => Payment { price, charged_length: none }
    :by_the_meter(meter) => {
      length = meter.charged_length(boat_length) else fail :charged_length
      product = Money(meter.price_per_meter).mul(length, :half_up) else fail :payment
      Payment { price: Price.of(product) else fail :payment, charged_length: length }
    }
  }
}

fn Rate.checked_payment(self, boat_length: BoatLength) -> Payment {
  proved require is_chargeable(self, boat_length)

  @payment(boat_length) catch _ { panic("the rate was checked for a boat at least this long") }
}

// Returns none if rounding up overflows.
fn MeterRate.charged_length(self, boat_length: BoatLength) -> Meters? {
  spare = boat_length % @round_up_to
  shortfall: Meters = if spare == 0 { 0 } else { @round_up_to - spare }
  rounded = try shortfall.checked_add(boat_length)
  max(rounded, @min_charged_length)
}
