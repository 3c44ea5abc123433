// Works out payments as a harbormaster would. It calls none of the library's code.

import time { Date }
import ./berth { Contract, Meters, Money, Perk, Price, Tariff }

// `by_the_meter` is the charged length and the price per meter.
pub data Worked { price: Price, by_the_meter: (Meters, Money)? }

fn multiplied(per_meter: Money?, step: Meters?, minimum: Meters?, boat: Meters) -> Worked {
  var length = boat
  if step is some(size) {
    length = 0
    while length < boat { length += size }
  }

  if minimum is some(shortest) and length < shortest { length = shortest }
  rate = per_meter else panic("there's no flat price")
  hundredths = rate.units * length.units
  cents = hundredths / 100 + if hundredths % 100 >= 50 { 1 } else { 0 }
  Worked { price: Money.units(cents), by_the_meter: (length, rate) }
}

pub fn tariff_payment(tariff: Tariff, boat: Meters) -> Worked {
  if tariff.price is some(price) { return Worked { price, by_the_meter: none } }
  multiplied(tariff.price_per_meter, tariff.round_up_to, tariff.min_charged_length, boat)
}

pub fn perk_payment(perk: Perk, contract: Contract) -> Worked {
  if perk.price is some(price) { return Worked { price, by_the_meter: none } }
  boat = boat_for(perk.used_on, contract)
  multiplied(perk.price_per_meter, perk.round_up_to, perk.min_charged_length, boat)
}

pub fn boat_for(night: Date, contract: Contract) -> Meters {
  var length = contract.boat_length
  for change in contract.changes.sorted_by(change => change.on) {
    if change.on <= night { length = change.boat_length }
  }

  length
}

pub fn flat_tariff(tariff: Tariff, boat: Meters) -> Tariff {
  price = tariff_payment(tariff, boat).price
  Tariff { ..tariff, price, price_per_meter: none, round_up_to: none, min_charged_length: none }
}

pub fn flat_perk(perk: Perk, contract: Contract) -> Perk {
  price = perk_payment(perk, contract).price
  Perk { ..perk, price, price_per_meter: none, round_up_to: none, min_charged_length: none }
}

// The fee for giving up `nights_left` of the `year`'s nights.
pub fn fee(contract: Contract, nights_left: Int, year: Int) -> Money {
  percent = contract.leaving_fee_percent else return 0
  product = i128(contract.annual_price.units) * percent.units * nights_left
  divisor = i128(year) * 100 * 100
  Money.units(Int(product / divisor) + if product % divisor * 2 >= divisor { 1 } else { 0 })
}
