// Uses the library directly, with no files.

import berth { Contract, Perk, Schedule, Season, Tariff }
import time { Date }

fn in_2026(month: Int, day: Int) -> Date { Date.of(2026, month, day) else panic("not a date") }

fn main() {
  contract = Contract {
    starts: in_2026(4, 1),
    annual_price: 4800,
    berth: "A7",
    boat_length: 9.5,
    perks: [Perk { name: "Lift ashore", price: 260, used_on: in_2026(5, 9) }],
  }

  summer = Season { first_night: in_2026(4, 1), last_night: in_2026(9, 30) }
  tariffs = [
    Tariff { name: "Night", term: :nightly, price: 34, season: summer },
    Tariff { name: "Week", term: :weekly, price: 185, season: summer },
    Tariff { name: "Month", term: :monthly, price: 590, season: summer, max_length: 10 },
  ]

  schedule = Schedule(contract, tariffs)
  quote = schedule.quote(in_2026(8, 14))
  Console.print(
    "{quote.mix.stays.size} stays cost {quote.mix.cost}, and {quote.refund} is refunded"
  )
}
