// What the marina keeps and what it refunds, for each date on which the owner could leave.

part of berth

// A contract, repriced for all of its leaving dates. `mixes[held]` is for leaving after that many
// nights, on the date of `nights[held]`.
pub type Schedule {
  pub readonly contract: Contract,
  pub readonly tariffs: List<Tariff>,
  pub readonly nights: List<Night>,
  mixes: List<Mix>,
}
  claim are_nights_of(@contract, @nights)
  claim 1 <= @mixes.size <= @nights.size + 1 <= 367 and are_bounded(@mixes)
  claim every held, mix in @mixes {
    pays_for(mix, held, @tariffs, @nights) and is_cheapest(mix, held, @tariffs, @nights)
  }
  claim if @nights.get(@mixes.size - 1) is some(night) {
    every tariff in @tariffs { not is_permitted_on(tariff, night) }
  }

// The settlement for an owner who leaves on the morning of `leaving`, and so doesn't hold its
// night.
pub data Quote { leaving: Date, nights_held: Size, mix: Mix, retained: Money, refund: Money }

// Why a leaving date has no quote. The cases hold the contract's start, its end, and the first
// night that can't be priced.
pub type Refusal = before_start(Date) | not_early(Date) | no_tariff(Night)

Refusal is Shown {
  fn text(self) -> Text {
    match self {
      :before_start(starts) => "the contract doesn't start until {starts}"
      :not_early(ends) => "the contract runs its full year on {ends}"
      :no_tariff(night) => {
        boat = "a {night.boat_length} m boat in berth {night.berth}"
        "no tariff covers the night of {night.date} for {boat}"
      }
    }
  }
}

pub fn Schedule.new(take contract: Contract, take tariffs: List<Tariff>) -> Schedule
    fails ContractError {
  claim if succeeds {
    result.contract == old contract and result.tariffs == old tariffs
  }

  contract.check()
  nights = contract.nights()
  mixes = cheapest_mixes(tariffs, nights)
  Schedule { contract, tariffs, nights, mixes }
}

pub fn Schedule.quote(self, leaving: Date) -> Quote fails Refusal {
  spec held = time.days_between(@contract.starts, leaving)

  // A date is refused only if it's outside the year, or a night that was held has no tariff.
  claim succeeds
    == (@contract.starts <= leaving < @contract.ends() and every night in 0..held {
      any tariff in @tariffs { is_permitted_on(tariff, @nights[night]) }
    })

  claim if succeeds { result.leaving == leaving and result.nights_held == held }

  // Every night that was held is paid for once, by the cheapest mix of permitted stays.
  claim if succeeds { pays_for(result.mix, held, @tariffs, @nights) }
  claim if succeeds { is_cheapest(result.mix, held, @tariffs, @nights) }

  // The marina never keeps more than the annual price, and refunds the rest of it.
  claim if succeeds { 0 <= result.retained <= @contract.annual_price }
  claim if succeeds { result.retained + result.refund == @contract.annual_price }

  if leaving < @contract.starts { fail :before_start(@contract.starts) }
  if leaving >= @contract.ends() { fail :not_early(@contract.ends()) }
  nights_held = Size(time.days_between(@contract.starts, leaving))
  mix = @mixes.get(nights_held) else fail :no_tariff(@nights[@mixes.size - 1])

  retained = min(mix.cost, @contract.annual_price)
  Quote { leaving, nights_held, mix, retained, refund: @contract.annual_price - retained }
}

// Leaving later never produces a larger refund.
pub proof fn later_never_refunds_more(schedule: Schedule, earlier: Date, later: Date) {
  require earlier <= later
  claim if schedule.quote(earlier) returns first and schedule.quote(later) returns second {
    second.refund <= first.refund
  }
}
