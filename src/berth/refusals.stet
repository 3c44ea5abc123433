// Why a leaving date may have no quote.

part of berth

// Why a leaving date has no quote. The cases hold the contract's start, its end, and the first
// night that can't be priced.
pub type Refusal = before_start(Date) | not_early(Date) | no_tariff(Night)

Refusal is Shown {
  fn text(self) -> Text {
    match self {
      :before_start(starts) => "the contract doesn't start until {starts}"
      :not_early(ends) => "the contract runs its full year on {ends}"
      :no_tariff(night) => {
        boat = "a {night.boat_length} m boat in berth {night.berth}"
        "no tariff covers the night of {night.date} for {boat}"
      }
    }
  }
}

// A refusal names the end of the contract that the date is beyond, or else the first night that was
// held and has no tariff.
pub spec fn Schedule.is_reason_to_refuse(self, leaving: Date, refusal: Refusal) -> Bool {
  match refusal {
    :before_start(starts) => starts == @contract.starts and leaving < starts
    :not_early(ends) => ends == @contract.ends() and leaving >= ends
    :no_tariff(night) => {
      index = time.days_between(@contract.starts, night.date)
      night.date < leaving < @contract.ends()
        and @nights.get(index) == night
        and @is_first_unpriced(night.date)
    }
  }
}
