// Shows how the refund would differ for other leaving dates.

part of berth

// Returns every date on which the owner could leave early, in order.
pub fn Schedule.leaving_dates(self) -> List<Date> {
  claim result.size == time.days_between(@contract.starts, @contract.ends())
  claim every index, date in result { time.days_between(@contract.starts, date) == index }

  @nights.map(night => night.date)
}

// Returns the first leaving date on which nothing is refunded, if any that can be priced is.
pub fn Schedule.refund_runs_out(self) -> Date? {
  claim if result is some(date) { @quote(date) returns quote and quote.refund == 0 }
  claim every date: Date {
    if @quote(date) returns quote {
      (quote.refund == 0) == (result is some(first) and first <= date)
    }
  }

  for night in @nights {
    quote = @quote(night.date) catch refusal {
      if refusal is :no_tariff(_) { return none }
      panic("each of the contract's nights is a leaving date")
    }

    if quote.refund == 0 { return night.date }
  }

  none
}

// Returns the dates that an owner is likely to ask about: a day, a week and a month either side of
// `leaving`, as far as the contract goes, and the date on which the refund runs out.
pub fn Schedule.dates_around(self, leaving: Date) -> List<Date> {
  candidates = [
    leaving.plus_months(-1),
    leaving.plus_days(-7),
    leaving.plus_days(-1),
    leaving.plus_days(1),
    leaving.plus_days(7),
    leaving.plus_months(1),
    @refund_runs_out(),
  ]
  candidates.filter_map(date => date).filter(date => @contract.has_night(date))
}

// Returns a table of the refunds on `leaving` and on the other dates, in date order. Only `leaving`
// has to have a quote. For another date that has none, the table says why.
pub fn Schedule.comparison(self, leaving: Date, others: [Date]) -> Text fails Refusal {
  actual = @quote(leaving)
  var dates = (others + [leaving]).sorted()
  dates.dedup()

  var rows: List<List<Text>> = [["Leaving on", "Refund", "Difference"]]
  for date in dates {
    if date == leaving {
      rows.push(["{date}", amount(actual.refund), "", "the date given"])
      continue
    }

    other = @quote(date) catch refusal {
      rows.push(["{date}", "", "", "{refusal}"])
      continue
    }

    rows.push(["{date}", amount(other.refund), signed_amount(other.refund - actual.refund)])
  }

  unicode.format_table(rows, [:left, :right, :right])
}

fn signed_amount(money: Money) -> Text {
  if money > 0 { "+{amount(money)}" } else { amount(money) }
}
