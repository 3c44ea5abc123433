# Leaving a Berth Early

A library, and a small command, that refund an abandoned annual marina contract. The nights that were held are repriced as the cheapest permitted mix of seasonal, monthly, weekly and nightly stays, perks that weren't earned and any fee for leaving are charged, and the rest of the annual price goes back to the owner.

## The command
Build it with `stet build`, and then run:

    tmp/main examples/contract.json examples/tariffs.json --leaving 2026-08-14

It lists the stays and the perks, and ends with:

    Stays     3,160.00
    Perks       260.00
    Retained  3,420.00
    Prepaid   4,800.00
    Refund    1,380.00

    Leaving on    Refund  Difference
    2026-07-14  2,100.00     +720.00
    2026-08-07  1,514.00     +134.00
    2026-08-13  1,380.00        0.00
    2026-08-14  1,380.00              the date given
    2026-08-15  1,380.00        0.00
    2026-08-21  1,338.00      -42.00
    2026-09-14    890.00     -490.00
    2026-12-11      0.00   -1,380.00

Those dates are a day, a week and a month either side, and the day that the refund runs out. To choose your own, add `--compare DATE` for each, or `--all-dates`. The command exits with 1 if the leaving date can't be priced, 2 for a mistake in the options or the files, and 3 if its output was lost, or the usual 141 if it was piped to a program that stopped reading.

An owner pays no more than they would for staying on, to earn a perk or to lower a leaving fee. Working that out takes tariffs for those later nights. If the lack of them could have lowered the refund, the totals are followed by:

    Note: the refund could be larger if the nights from 2026-10-01 had tariffs.

Another date's line in the comparison is marked exactly when that date's own statement has this note, with the same night:

    2026-09-28    940.00     -540.00  could be larger with tariffs from 2026-10-01

Staying on is also priced by the changes that are listed, even if they never happened. If there's a change on or after the leaving date, and the statement has a perk that's "not earned" or a leaving fee above 0.00, a last note gives the date of the earliest such change. It marks no line of the comparison, and neither note changes a figure or the exit code.

    Note: changes listed from 2026-06-10 on can alter the refund.

### The files
Both are JSON, as in examples/. Dates are written as 2026-08-14. Prices and lengths in meters have at most two decimal places. An unknown field is refused.

| Record | Fields | Optional fields |
|-|-|-|
| The contract | `starts`, `annual_price`, `berth`, `boat_length` | `changes`, `perks`, `leaving_fee_percent` |
| A change | `on`, and the `berth` and `boat_length` from that night | |
| A perk | `name`, `price` or `price_per_meter`, `used_on` | `earned_on`, the first leaving date on which it's free. Without it, any early leaver pays |
| A tariff | `name`, `price` or `price_per_meter`, `term` (`nightly`, `weekly`, `monthly` or `seasonal`), `season` (`first_night` and `last_night`) | `min_length` and `max_length`, both inclusive and at least 0, and `berths`, if it's only for some |

These slips are refused, whether or not they'd change a figure:
- A berth's name that begins or ends with any Unicode white space, in the contract, a change or a tariff. Spaces inside a name are allowed.
- A seasonal tariff whose season has more than 366 nights, counting its first and last. The other terms may have a season of any length.
- An `earned_on` before the contract's first night. Any other date is allowed, even one before the perk's use.

These slips aren't refused, and each can change the refund:
- "c2" and "C2" are the same berth, but a misspelling such as "C 2" or "C02" goes unnoticed, and loses the tariffs that list the real one.
- An empty list of `berths` means all of them.
- A lift that's taken on the way out must be dated no later than the leaving date to be charged.
- A season that still has last year's dates doesn't repeat, so its tariff is lost for this year's nights.
- Where tariffs overlap by mistake, as when a `max_length` is left off or an old price is still in season, the cheaper one wins.
- A perk that's entered twice is charged twice.

### Prices by the meter
A tariff or a perk may give `price_per_meter` in place of `price`, and the two kinds may be mixed. With it, these may be given too:
- `round_up_to`, above 0. The boat's length is rounded up to a multiple of this.
- `min_charged_length`, at least 0. A length that's still shorter after rounding is charged as this.

One payment is the price per meter times that charged length, to the nearest cent, with half a cent going up. This price list is examples/tariffs_by_the_meter.json:

    [
      {
        "name": "Night", "term": "nightly", "price_per_meter": 3.55,
        "season": { "first_night": "2026-04-01", "last_night": "2027-03-31" }
      },
      {
        "name": "Week", "term": "weekly", "price": 185.00,
        "season": { "first_night": "2026-04-01", "last_night": "2027-03-31" },
        "max_length": 10
      },
      {
        "name": "Month", "term": "monthly", "price_per_meter": 62.00,
        "round_up_to": 0.5, "min_charged_length": 8,
        "season": { "first_night": "2026-04-01", "last_night": "2027-03-31" }
      }
    ]

The example contract changes from a 9.5 m boat to an 11.2 m one on 20 June. Run:

    tmp/main examples/contract.json examples/tariffs_by_the_meter.json --leaving 2026-07-22

It lists these stays:

    Tariff  First night  Last night  Nights       Price    Charge  By the meter
    Month   2026-04-01   2026-05-31      61  2 x 589.00  1,178.00  9.50 m at 62.00
    Week    2026-06-01   2026-06-14      14  2 x 185.00    370.00
    Night   2026-06-15   2026-06-19       5   5 x 33.73    168.65  9.50 m at 3.55
    Month   2026-06-20   2026-07-19      30  1 x 713.00    713.00  11.50 m at 62.00
    Night   2026-07-20   2026-07-21       2   2 x 39.76     79.52  11.20 m at 3.55

A stay is charged on the longest boat of the nights that it's used for, while `min_length` and `max_length` go by the boat's real length. A perk is charged on the boat for the night of its `used_on`, counting a change on that date. So lifting out the old boat on the day of a change needs a flat `price`.

No payment may be above 1,000,000,000,000.00. Each tariff is checked for the longest boat of the contract's nights, even if it would never be used.

### A fee for leaving early
A contract may give `leaving_fee_percent`, from 0 to 100, with at most two decimal places. The fee is that percentage of the annual price, times the nights left, divided by the 365 or 366 nights of the contract's year. The nights left run from the leaving date's own to the contract's last. It's rounded once, to the nearest cent, with half a cent going up.

The fee is charged beside the stays and the perks, on every date, and the marina still keeps no more than the annual price. Whenever the field is given, even as 0, the totals have a line for it. With `"leaving_fee_percent": 10` in the example contract, leaving on 2026-08-14 gives:

    Stays                                    3,160.00
    Perks                                      260.00
    Leaving fee, 10.00% for 230 nights left    302.47
    Waived, to match leaving on 2026-08-20      -7.89
    Retained                                 3,714.58
    Prepaid                                  4,800.00
    Refund                                   1,085.42

The fee falls each night, and this owner's last month is paid for until 20 August. Leaving later must never refund more, so what they'd save by staying until then is waived. On a seasonal tariff, that can be most of the fee.

[NOTES.md](NOTES.md) has the finer rules.

## The library
It's the package in src/berth, which only computes on what it's given. To use it in another project, run `stet add PATH/src/berth marina/berth` there, and write `import marina/berth`. [demo/main.stet](demo/main.stet) is a short program to start from.

| Call | What it does |
|-|-|
| `Schedule(contract, tariffs)` | Reprices the whole year once, or fails with a `ContractError` |
| `schedule.quote(leaving)` | Returns the stays, the perk charges, the leaving fee and the refund, or fails with a `Refusal` |
| `quote.missing_tariffs_from`, `quote.later_changes_from` | The dates in the statement's notes about missing tariffs and about changes. Each is none if there's no such note |
| `quote.leaving_fee`, `quote.nights_left` | The whole fee, before any waiver, and the nights that it's for. It's 0 if the contract gives no percentage |
| `quote.mix.stays`, `schedule.perks` | Each stay and each perk has its `price`, which is one payment, and its `charged_length`, which is none for a flat price. The perks are in the contract's order, whatever their standing |
| `schedule.statement(leaving)` | Writes that quote out as text |
| `schedule.comparison(leaving, dates)` | Writes a table of the refunds for other dates |
| `schedule.dates_around(leaving)`, `schedule.leaving_dates()` | Return dates to compare with. Those from `dates_around` aren't sorted, and may repeat or include `leaving` |
| `schedule.refund_runs_out()` | Returns the first date on which nothing is refunded |

## What's proved
These hold for every contract, list of tariffs and leaving date. They're about the figures that the library works out. Reading the files and printing those figures are only tested, and the calendar is taken on trust from Stet's `time` module.

The stays:
- Each night that was held is paid for by exactly one stay, and no other night is. The stays are in date order.
- On each night of a stay, its tariff is in season, and is for that night's boat and berth, as the latest change gave them. Berths are matched without regard to the case of the letters A to Z.
- A stay lasts no longer than its term: one night, seven nights, a month or its season. A month may start on any date. One that starts on the last day of a calendar month ends on the morning of the next month's last day.
- Months in a row never fall short. From any date, they reach at least the same day that many months on, or that month's last day if it has no such day.
- No permitted stays within the contract's year cover the nights for less, even if they overlap or run past the leaving date. A stay is an unbroken run of nights, so the cheapest mix can pay for a season twice if the boat spent a night in a berth that the season isn't for.

The prices:
- A stay costs its tariff's flat price, or else its price by the meter for the longest boat of the nights that it's used for. A perk by the meter is priced for the boat on the night of its `used_on`.
- Charged lengths and payments by the meter are as described above, to the cent. A charged length is never below the boat's length or the minimum. Unless it's the minimum, it's less than one `round_up_to` above the boat's length. For one tariff or perk, a shorter boat never has a higher payment.
- If the boat's length is the same all year, entering each payment as a flat price changes no date's refund, nor which dates can be priced.
- The perks that are charged are just those that had been used and not earned.
- The leaving fee is as described above, to the cent, for every annual price and percentage that's accepted. It's 0 without a percentage, never above the annual price, and never higher for a later date.
- Those are the charges before any waiver, so an owner may pay less than the whole of the perks and the fee.

The refund:
- The marina retains the lowest of three amounts: the annual price; this date's stays, perks and leaving fee; and the least that it would cost to stay on until a later date that can be priced. Staying on costs that later date's stays and leaving fee, and the perks already used that still wouldn't be earned.
- What's retained is never negative or above the annual price, and the refund is exactly the rest. It's at least the cost of the stays, unless they cost more than the annual price.
- Leaving later never gives a larger refund. That's for the same contract and tariffs. Listing another change or tariff can alter a refund, even if it's dated after the leaving date.
- A waiver names the annual price if that's what is retained. Otherwise it names the first later date until which staying on would cost what is retained. Unless another perk is used by then, leaving on that date has the same refund with nothing waived, since less is owed for perks or the fee is lower.
- `missing_tariffs_from`, the date in the note about missing tariffs, is the contract's first night that has no tariff. It's given exactly when staying on would cost less than what is retained, if that night and all those after it were free. If it isn't given, adding tariffs that start on or after that night can't raise the refund.
- `later_changes_from`, the date in the note about changes, is that of the earliest change on or after the leaving date. It's given exactly when there's such a change, and a perk has been used and not earned or the leaving fee is above 0.00. If it isn't given, the contract without its changes from that leaving date on has the same refund, so long as it's still within the limits on prices and lengths.
- A date is refused exactly when it's outside the contract's year, or a night that was held has no tariff. The refusal says which, and names the first such night.

Statements and comparisons:
- A statement's lines of stays have each held night once, in order, under the tariff that pays for it. Stays that follow each other share a line just when they have the same tariff and charged length. Each line charges one payment for each of its stays, and the lines add up to the cost of the stays.
- A waiver reads "Waived, to match leaving on" a date, with nothing added, exactly when that date has the same refund.
- A comparison has the leaving date and each date that was asked for once, in order, and no others. Each has its own refund and the difference from the leaving date's, or else its own refusal.
- Each line that's priced has its own date's `missing_tariffs_from`. If it has none, adding tariffs that start on or after the first unpriced night can't raise its refund. Printing that as a mark is only tested.

The library's other calls:
- `Schedule(contract, tariffs)` accepts its input exactly when all of these hold, and an error names a mistake that's really there:
  - Changes and the uses of perks are dated within the contract's year, no two changes share a date, and no perk's `earned_on` is before the first night.
  - No berth's name begins or ends with white space, in the contract, a change or a tariff. Which characters count as that is only tested.
  - No seasonal tariff has a season of more than 366 nights.
  - The limit on a price isn't passed by a perk's payment, by the perks owed on any one date, or by a tariff's payment for the boat of any night.
  - The charged lengths for those payments fit in 64 bits of centimeters.
- Among the dates that can be priced, something is refunded before the date from `refund_runs_out`, and nothing from then on. If it returns no date, something is refunded on all of them.
- `leaving_dates` returns each date of the contract's year once, in order.
- None of the calls in the table above panics, short of running out of memory.

## What's checked at run time
As each record is read or built: that prices are from 0 to the limit, that `leaving_fee_percent` is from 0 to 100, that a tariff or a perk has just one kind of price, and only has `round_up_to` or `min_charged_length` if that's by the meter, that a boat's length and `round_up_to` are above 0, that `min_charged_length` and a tariff's limits on length aren't negative, that a season's dates and a tariff's lengths are in order, and that a contract starts before the year 9999. Reading a record that breaks one of these fails, but building one in code panics, so check your own users' input first.

## What's only tested
- The printed text, apart from a waiver's words. That includes its figures, each perk's line, the leaving fee's line and the column "By the meter". Statements and comparisons for generated marinas are read back, to check that they list each held night once, show the payments, charged lengths and leaving fee that are worked out by hand, add up to their totals, end with the right notes, word a waiver truly, with "without later perks" where its date's own refund differs, and show each date's own refund, difference and mark. The layout and the wording of errors are only checked on fixed examples.
- That the claims mean what NOTES.md says. A separate, slow model checks the charges, refund, waiver and refusal for every date of a generated marina's year, and the date on which the refund runs out. Those years include plain and leap Februaries, seasons and perks that reach outside the contract, both kinds of price, and contracts with and without a leaving fee.
- That a statement has its note about missing tariffs, and another date's line its mark, exactly when a free tariff from that night on really gives a larger refund, on generated marinas.
- That listing one more perk changes no quote for a date before it was used, on generated marinas.
- That a leaving fee never raises a refund, or lowers it by more than the fee, on generated marinas.
- That the white space that's refused around a berth's name is Unicode's, by trying every character.
- Which dates `dates_around` picks, on generated marinas.
- On fixed examples: which mix is shown when several cost the same, the price list and the leaving fee that are shown above, that a contract without a fee prints what it did before there were fees, reading the options and the files, and the exit codes 1, 2 and 3.
