// The marina's short-stay tariffs, and what each of them may be used for.

part of berth

// What one payment buys. A month is also limited by the calendar, and a season by its own dates.
pub table Term | max_nights: Size {
  nightly      | 1
  weekly       | 7
  monthly      | 31
  seasonal     | 366
}

pub data Season { first_night: Date, last_night: Date }
  where first_night <= last_night, "the season ends before it begins"

// Both limits on a boat's length are inclusive. A tariff that lists no berths is for all of them.
pub data Tariff {
  name: Text,
  term: Term,
  price: Price? = none,
  price_per_meter: Price? = none,
  round_up_to: LengthStep? = none,
  min_charged_length: LengthLimit? = none,
  season: Season,
  min_length: LengthLimit = 0,
  max_length: LengthLimit? = none,
  berths: List<Text> = [],
}
  where min_length <= (max_length else min_length), "min_length is above max_length",
    (price is none) != (price_per_meter is none), "give just one of price and price_per_meter",
    price is none or round_up_to is none, "round_up_to needs a price_per_meter",
    price is none or min_charged_length is none, "min_charged_length needs a price_per_meter"

pub Tariff is Json

pub fn Tariff.rate(self) -> Rate {
  claim is_as_entered(result, @price, @price_per_meter, @round_up_to, @min_charged_length)

  rate_of(@price, @price_per_meter, @round_up_to, @min_charged_length)
}

// The night is in the tariff's season, and the boat and the berth are ones that it's for.
pub spec fn is_permitted_on(tariff: Tariff, night: Night) -> Bool {
  tariff.season.first_night <= night.date <= tariff.season.last_night
    and tariff.min_length <= night.boat_length
    and (if tariff.max_length is some(longest) { night.boat_length <= longest })
    and (tariff.berths.is_empty()
      or any berth in tariff.berths { is_same_berth(berth, night.berth) })
}

// The names differ at most in the case of the letters A to Z.
pub spec fn is_same_berth(name: Str, other: Str) -> Bool {
  name.size == other.size
    and every at in 0..name.size { name[at].lower_ascii() == other[at].lower_ascii() }
}

fn Tariff.permits(self, night: Night) -> Bool {
  claim result == is_permitted_on(self, night)

  if night.date < @season.first_night or night.date > @season.last_night { return false }
  if night.boat_length < @min_length { return false }
  if @max_length is some(longest) and night.boat_length > longest { return false }

  // Most names are typed alike, and an exact search finds those faster.
  if @berths.is_empty() or @berths.has(night.berth) { return true }
  @berths.any(berth => berth.equals_no_case_ascii(night.berth))
}

// One payment lasts from the first night to the last. This leaves out `max_nights`, so that a slip
// in that table fails a proof. Only its season limits a seasonal stay.
pub spec fn is_within_term(term: Term, first_night: Date, last_night: Date) -> Bool {
  match term {
    :nightly => last_night <= first_night
    :weekly => time.days_between(first_night, last_night) < 7
    :monthly => is_within_a_month(first_night, last_night)
    :seasonal => true
  }
}

// A month ends on the morning of the same day of the next month, or of that month's last day if it
// has no such day. One that begins on a month's last day ends on the next month's last day.
pub spec fn is_within_a_month(first_night: Date, last_night: Date) -> Bool {
  months = (last_night.year - first_night.year) * 12 + last_night.month - first_night.month
  days_in_last_month = time.days_in_month(last_night.year, last_night.month)
  is_from_last_day = first_night.day == time.days_in_month(first_night.year, first_night.month)
  months <= 0
    or (months == 1
      and last_night.day < days_in_last_month
      and (is_from_last_day or last_night.day < first_night.day))
}

fn fits_in_a_month(first_night: Date, last_night: Date) -> Bool {
  claim result == is_within_a_month(first_night, last_night)

  // In the calendar's last month, no date is a month away.
  month_later = first_night.plus_months(1) else return true
  if first_night == month_end(first_night) { return last_night < month_end(month_later) }
  last_night < month_later
}

fn month_end(date: Date) -> Date {
  Date { ..date, day: time.days_in_month(date.year, date.month) }
}

// Months in a row never fall behind the calendar. If a month from each of these dates is over by
// the next, then the last date is at least that many calendar months after the first.
pub proof fn months_in_a_row_keep_up(dates: [Date]) {
  require dates.size > 0
  require every next in 1..dates.size { not is_within_term(:monthly, dates[next - 1], dates[next]) }
  claim if dates[0].plus_months(dates.size - 1) is some(due) { dates[dates.size - 1] >= due }
  decreases dates.size

  if dates.size > 1 { months_in_a_row_keep_up(dates[..dates.size - 1]) }
}
