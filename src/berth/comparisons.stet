// Shows how the refund would differ for other leaving dates.

part of berth

// Returns every date on which the owner could leave early, in order.
pub fn Schedule.leaving_dates(self) -> List<Date> {
  claim never panics
  claim result.size == time.days_between(@contract.starts, @contract.ends())
  claim every index, date in result { time.days_between(@contract.starts, date) == index }

  @nights.map(night => night.date)
}

// Returns the first leaving date on which nothing is refunded, if any that can be priced is.
pub fn Schedule.refund_runs_out(self) -> Date? {
  claim never panics
  claim if result is some(date) { @quote(date) returns quote and quote.refund == 0 }
  claim every date: Date {
    if @quote(date) returns quote {
      (quote.refund == 0) == (result is some(first) and first <= date)
    }
  }

  for night in @nights {
    quote = @quote(night.date) catch refusal {
      if refusal is :no_tariff(_) { return none }
      panic("each of the contract's nights is a leaving date")
    }

    if quote.refund == 0 {
      prove every date: Date {
        if night.date <= date and @quote(date) returns later { later.refund == 0 }
      } by {
        if night.date <= date { later_never_refunds_more(self, night.date, date) }
      }

      return night.date
    }
  }

  none
}

// Returns the dates that an owner is likely to ask about: a day, a week and a month either side of
// `leaving`, as far as the contract goes, and the date on which the refund runs out.
pub fn Schedule.dates_around(self, leaving: Date) -> List<Date> {
  claim never panics

  candidates = [
    leaving.plus_months(-1),
    leaving.plus_days(-7),
    leaving.plus_days(-1),
    leaving.plus_days(1),
    leaving.plus_days(7),
    leaving.plus_months(1),
    @refund_runs_out(),
  ]
  candidates.filter_map(date => date).filter(date => @contract.has_night(date))
}

// What leaving on another date would come to. `difference` is how much more would be refunded.
type Outcome =
  | quoted(refund: Money, difference: Money, missing_tariffs_from: Date?)
  | refused(Refusal)

data Compared { date: Date, outcome: Outcome }

fn Schedule.compare(self, leaving: Date, others: [Date]) -> List<Compared> fails Refusal {
  claim succeeds == (@quote(leaving) succeeds)

  // The leaving date and each of the others is there once, in order, and no other date is.
  claim if succeeds {
    every date: Date {
      result.any(line => line.date == date) == (date == leaving or others.has(date))
    }
  }

  claim if succeeds {
    every index, line in result {
      every earlier in result[..index] { earlier.date < line.date }
    }
  }

  // Each has its own refund, how that differs from the leaving date's and its own note about
  // missing tariffs, or else its own refusal.
  claim if succeeds and @quote(leaving) returns actual {
    every line in result {
      match line.outcome {
        :quoted(refund, difference, missing_tariffs_from) => {
          @quote(line.date) returns quote
            and refund == quote.refund
            and actual.refund + difference == refund
            and missing_tariffs_from == quote.missing_tariffs_from
        }
        :refused(refusal) => @quote(line.date) fails reason and reason == refusal
      }
    }
  }

  actual = @quote(leaving)
  dates = in_order(others + [leaving])
  dates.map(date => {
    other = @quote(date) catch refusal { return Compared { date, outcome: :refused(refusal) } }
    difference = other.refund - actual.refund
    Compared { date, outcome: :quoted(other.refund, difference, other.missing_tariffs_from) }
  })
}

// Returns each of the dates once, earliest first.
fn in_order(dates: [Date]) -> List<Date> {
  claim every date: Date { result.has(date) == dates.has(date) }
  claim every index, date in result {
    every earlier in result[..index] { earlier < date }
  }

  var distinct = dates.sorted()
  distinct.dedup()
  distinct
}

// Returns a table of the refunds on `leaving` and on the other dates, in date order. Only `leaving`
// has to have a quote. For another date that has none, the table says why, and one whose own
// statement has the note about missing tariffs is marked.
pub fn Schedule.comparison(self, leaving: Date, others: [Date]) -> Text fails Refusal {
  claim never panics

  var rows: List<List<Text>> = [["Leaving on", "Refund", "Difference"]]
  for line in @compare(leaving, others) {
    date = "{line.date}"
    rows.push(match line.outcome {
      :quoted(refund, _, _) if line.date == leaving => [date, amount(refund), "", "the date given"]
      :quoted(refund, difference, none) => [date, amount(refund), signed_amount(difference)]
      :quoted(refund, difference, some(night)) => {
        mark = "could be larger with tariffs from {night}"
        [date, amount(refund), signed_amount(difference), mark]
      }
      :refused(refusal) => [date, "", "", "{refusal}"]
    })
  }

  unicode.format_table(rows, [:left, :right, :right])
}

fn signed_amount(money: Money) -> Text {
  if money > 0 { "+{amount(money)}" } else { amount(money) }
}
