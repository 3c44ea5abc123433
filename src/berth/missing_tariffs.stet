// A waiver only looks at the dates that can be priced. This finds out when tariffs for the others
// could have made a refund larger.

part of berth

// The date is that of the contract's first night on which no tariff is permitted.
pub spec fn Schedule.is_first_unpriced(self, date: Date) -> Bool {
  index = time.days_between(@contract.starts, date)
  night = @nights.get(index) else return false
  (every tariff in @tariffs { not is_permitted_on(tariff, night) }) and every earlier in 0..index {
    any tariff in @tariffs { is_permitted_on(tariff, @nights[earlier]) }
  }
}

// If the first night with no tariff and all those after it were free, an owner who has held `held`
// nights could stay on into them for less than `retained`.
pub spec fn Schedule.is_lower_if_free(self, held: Int, retained: Money) -> Bool {
  priced = @mixes.size - 1
  0 <= held <= priced and any later in priced..@nights.size {
    @mixes[priced].cost + still_owed_for(@contract.perks, @nights[held].date, @nights[later].date)
      < retained
  }
}

fn Schedule.missing_tariffs_from(self, held: Size, retained: Money) -> Date? {
  require held < @mixes.size and held < @nights.size
  claim (result is not none) == @is_lower_if_free(held, retained)
  claim if result is some(date) { @is_first_unpriced(date) }

  priced = @mixes.size - 1
  unpriced = try @nights.get(priced)
  proof paid_nights_have_tariffs(@mixes[priced], priced, @tariffs, @nights)

  // With the nights free, it's cheapest to stay until the last date, and earn all that can be.
  last_date = @nights[@nights.size - 1].date
  perks_left = perk_charges_left(@nights[held].date, last_date, @contract.perks)
  if @mixes[priced].cost + perks_left < retained { unpriced.date } else { none }
}
