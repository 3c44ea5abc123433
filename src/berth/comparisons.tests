import ./marinas { Marina, When, months_from }
import ./printed { money, rows, signed_money }
import ./samples { contract, date, lift, nights_at_10, schedule_for, season, tariff }

// A contract for 2026, with nights at 10 until the end of June.
fn at_price(annual_price: Price) -> Schedule {
  nightly = Tariff { ..tariff(:nightly, 10), season: season("2026-01-01", "2026-06-30") }
  Schedule(contract("2026-01-01", annual_price), [nightly])
}

fn texts(dates: [Date]) -> List<Text> { dates.map(each_date => "{each_date}") }

test "the refund runs out when the stays reach the annual price" {
  expect at_price(1000).refund_runs_out() == date("2026-04-11")
  expect at_price(1000.01).refund_runs_out() == date("2026-04-12")
  expect at_price(0).refund_runs_out() == date("2026-01-01")
  expect at_price(5000).refund_runs_out() is none
}

test "the dates around a leaving date stay inside the contract" {
  expect texts(at_price(1000).dates_around(date("2026-01-03")))
    == ["2026-01-02", "2026-01-04", "2026-01-10", "2026-02-03", "2026-04-11"]
  expect texts(at_price(5000).dates_around(date("2026-12-31")))
    == ["2026-11-30", "2026-12-24", "2026-12-30"]
}

test "a comparison has each date once, in order, and says why one has no refund" {
  others = ["2026-07-02", "2026-01-12", "2025-12-31", "2026-01-01", "2026-01-12", "2027-01-01"]
  expect at_price(5000).comparison(date("2026-01-11"), others.map(text => date(text))) == """
    Leaving on    Refund  Difference
    2025-12-31                        the contract doesn't start until 2026-01-01
    2026-01-01  5,000.00     +100.00
    2026-01-11  4,900.00              the date given
    2026-01-12  4,890.00      -10.00
    2026-07-02                        no tariff covers the night of 2026-07-01 for a 10.00 m boat in berth A1
    2027-01-01                        the contract runs its full year on 2027-01-01

    """
}

test "there's nothing to compare with a date that has no quote" {
  expect at_price(5000).comparison(date("2026-08-01"), []) fails :no_tariff(_)
}

test "the refund can run out on the last date that can be priced" {
  expect at_price(1810).refund_runs_out() == date("2026-07-01")
  expect at_price(1810.01).refund_runs_out() is none

  whole_year = Schedule(contract("2026-01-01", 3640), nights_at_10)
  expect whole_year.refund_runs_out() == date("2026-12-31")
}

test "the refund hasn't run out while a perk can still be earned" {
  schedule = schedule_for(nights_at_10, [lift(5000, "2026-01-01", "2026-02-01")])
  expect schedule.refund_runs_out() == date("2026-04-11")
}

fn expect_own_refunds(schedule: Schedule, leaving: Date, others: [Date]) {
  actual = schedule.quote(leaving) catch refusal {
    expect schedule.comparison(leaving, others) fails reason and reason == refusal
    return
  }

  lines = rows(schedule.comparison(leaving, others))
  expect lines[0] == ["Leaving on", "Refund", "Difference"]
  expect lines[1..].map(line => date(line[0])) == Set.of(others + [leaving]).keys().sorted()
  for line in lines[1..] {
    quote = schedule.quote(date(line[0])) catch refusal {
      expect line[1..] == ["{refusal}"]
      continue
    }

    expect money(line[1]) == quote.refund
    if quote.leaving == leaving {
      expect line[2..] == ["the date given"]
    } else {
      expect signed_money(line[2]) == quote.refund - actual.refund
      expect line[3..] == match quote.missing_tariffs_from {
        some(night) => ["could be larger with tariffs from {night}"]
        none => []
      }
    }
  }
}

test "each printed refund, difference and mark is its own date's" (
  marina: Marina,
  when: When,
  others: List<When>,
) {
  schedule = marina.schedule()
  leaving = marina.night(when)
  expect_own_refunds(schedule, leaving, others.map(other => marina.date(other)))
  expect_own_refunds(schedule, leaving, schedule.leaving_dates())
}

test "the dates around are a day, a week and a month either side" (marina: Marina, when: When) {
  schedule = marina.schedule()
  leaving = marina.night(when)
  runs_out = schedule.refund_runs_out()
  expected = schedule.leaving_dates().filter(night => {
    time.days_between(leaving, night).abs() is 1 | 7
      or night == months_from(leaving, -1)
      or night == months_from(leaving, 1)
      or night == runs_out
  })

  expect Set.of(schedule.dates_around(leaving)) == Set.of(expected)
}
