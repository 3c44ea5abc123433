# Leaving a Berth Early

A boat owner who prepaid for a year at a marina sells up in August, and asks for the rest back. This library, and the small command that drives it, work out that refund. The nights that were held are repriced as the cheapest permitted mix of seasonal, monthly, weekly and nightly stays. The marina also charges for perks that weren't earned and any fee for leaving, and the rest of the annual price goes back to the owner.

## An example
This contract is examples/contract.json. Its owner had two free perks in May, and moved to another berth with a longer boat in June.

    {
      "starts": "2026-04-01",
      "annual_price": 4800.00,
      "berth": "A7",
      "boat_length": 9.5,
      "changes": [
        { "on": "2026-06-20", "berth": "C2", "boat_length": 11.2 }
      ],
      "perks": [
        { "name": "Lift ashore", "price": 260.00, "used_on": "2026-05-09" },
        { "name": "Hull wash", "price": 85.00, "used_on": "2026-05-10", "earned_on": "2026-07-01" }
      ]
    }

The marina's short-stay prices are the ten tariffs in [examples/tariffs.json](examples/tariffs.json). This is the first:

    {
      "name": "Summer night, to 10 m", "term": "nightly", "price": 34.00,
      "season": { "first_night": "2026-04-01", "last_night": "2026-09-30" },
      "max_length": 10
    }

To see the refund for leaving on 14 August, build the command and run it from the top of the project:

    stet build
    tmp/main examples/contract.json examples/tariffs.json --leaving 2026-08-14

It prints a statement, and then a comparison with other leaving dates:

    Contract from 2026-04-01, leaving on 2026-08-14 after 135 nights

    Tariff                 First night  Last night  Nights       Price    Charge
    Summer month, to 10 m  2026-04-01   2026-05-31      61  2 x 590.00  1,180.00
    Summer week, to 10 m   2026-06-01   2026-06-14      14  2 x 185.00    370.00
    Summer night, to 10 m  2026-06-15   2026-06-19       5   5 x 34.00    170.00
    Summer month, to 13 m  2026-06-20   2026-08-13      55  2 x 720.00  1,440.00

    Perk         Used on     Standing    Charge
    Lift ashore  2026-05-09  not earned  260.00
    Hull wash    2026-05-10  earned        0.00

    Stays     3,160.00
    Perks       260.00
    Retained  3,420.00
    Prepaid   4,800.00
    Refund    1,380.00

    Leaving on    Refund  Difference
    2026-07-14  2,100.00     +720.00
    2026-08-07  1,514.00     +134.00
    2026-08-13  1,380.00        0.00
    2026-08-14  1,380.00              the date given
    2026-08-15  1,380.00        0.00
    2026-08-21  1,338.00      -42.00
    2026-09-14    890.00     -490.00
    2026-12-11      0.00   -1,380.00

Those dates are a day, a week and a month either side, and the day that the refund runs out. To choose your own, add `--compare DATE` for each, or `--all-dates`.

The command exits with 1 if the leaving date can't be priced, and with 2 for a mistake in the options or the files. It exits with 3 if its output was lost, or with the usual 141 if it was piped to a program that stopped reading.

## How a refund is worked out
These are the main rules, and [NOTES.md](NOTES.md) has the finer ones.

### Stays
The owner pays for each night from the start of the contract, up to but not including the night of the leaving date. A stay is one payment of a tariff, for an unbroken run of nights. It lasts at most one night, seven nights, a month or the tariff's season, and it may start on any date. On each of its nights, the tariff has to be in season, and be for that night's boat and berth.

A leaving date can't be priced if it's outside the contract's year, or if a night that was held has no tariff. The refusal says which, and names the first such night.

### Perks
A perk is something that came free with the contract, such as a lift ashore. It's charged if it was used on or before the leaving date, unless the owner earned it by leaving on or after its `earned_on`.

### Prices by the meter
A tariff or a perk may give `price_per_meter` in place of `price`, and the two kinds may be mixed. With it, these may be given too:
- `round_up_to`, above 0. The boat's length is rounded up to a multiple of this.
- `min_charged_length`, at least 0. A length that's still shorter after rounding is charged as this.

One payment is the price per meter times that charged length, to the nearest cent, with half a cent going up. This price list is examples/tariffs_by_the_meter.json:

    [
      {
        "name": "Night", "term": "nightly", "price_per_meter": 3.55,
        "season": { "first_night": "2026-04-01", "last_night": "2027-03-31" }
      },
      {
        "name": "Week", "term": "weekly", "price": 185.00,
        "season": { "first_night": "2026-04-01", "last_night": "2027-03-31" },
        "max_length": 10
      },
      {
        "name": "Month", "term": "monthly", "price_per_meter": 62.00,
        "round_up_to": 0.5, "min_charged_length": 8,
        "season": { "first_night": "2026-04-01", "last_night": "2027-03-31" }
      }
    ]

The example contract changes from a 9.5 m boat to an 11.2 m one on 20 June. Run:

    tmp/main examples/contract.json examples/tariffs_by_the_meter.json --leaving 2026-07-22

It lists these stays:

    Tariff  First night  Last night  Nights       Price    Charge  By the meter
    Month   2026-04-01   2026-05-31      61  2 x 589.00  1,178.00  9.50 m at 62.00
    Week    2026-06-01   2026-06-14      14  2 x 185.00    370.00
    Night   2026-06-15   2026-06-19       5   5 x 33.73    168.65  9.50 m at 3.55
    Month   2026-06-20   2026-07-19      30  1 x 713.00    713.00  11.50 m at 62.00
    Night   2026-07-20   2026-07-21       2   2 x 39.76     79.52  11.20 m at 3.55

A stay is charged on the longest boat of the nights that it's used for, while `min_length` and `max_length` go by the boat's real length. A perk is charged on the boat for the night of its `used_on`, counting a change on that date. So lifting out the old boat on the day of a change needs a flat `price`.

### A fee for leaving early
A contract may give `leaving_fee_percent`, from 0 to 100, with at most two decimal places. The fee is that percentage of the annual price, times the nights left, divided by the 365 or 366 nights of the contract's year. The nights left run from the leaving date's own to the contract's last. It's rounded once, to the nearest cent, with half a cent going up.

The fee is charged beside the stays and the perks. Whenever the field is given, even as 0, the totals have a line for it. This runs the example contract with a fee of 10%:

    tmp/main examples/contract_with_fee.json examples/tariffs.json --leaving 2026-08-14

Its totals are:

    Stays                                    3,160.00
    Perks                                      260.00
    Leaving fee, 10.00% for 230 nights left    302.47
    Waived, to match leaving on 2026-08-20      -7.89
    Retained                                 3,714.58
    Prepaid                                  4,800.00
    Refund                                   1,085.42

### Waivers
Leaving later must never give a larger refund. But the fee falls each night, and a perk's charge vanishes on the day that it's earned, so staying on can cost less than leaving. The marina therefore retains the lowest of these three amounts, and waives the rest of its charges:
- The stays, perks and fee for the leaving date.
- The annual price.
- The least that it would cost to stay on until a later date that can be priced. That's the later date's stays and fee, and the perks already used that still wouldn't be earned.

In the totals above, the owner's last month is paid for until 20 August, when the fee would be 7.89 lower. So that much is waived.

### Notes on a statement
A waiver depends on the tariffs and changes that are listed for nights that were never held. A statement has a note under its totals when either of those could matter.

The note about missing tariffs names the contract's first night that has no tariff. It's given exactly when the refund would be larger if that night and all those after it were free:

    Note: the refund could be larger if the nights from 2026-10-01 had tariffs.

Another date's line in the comparison is marked exactly when that date's own statement has this note:

    2026-09-28    940.00     -540.00  could be larger with tariffs from 2026-10-01

The note about changes names the earliest change on or after the leaving date. It's given exactly when there is such a change, and the statement has a perk that's "not earned" or a leaving fee above 0.00. It marks no line of the comparison.

    Note: changes listed from 2026-06-10 on can alter the refund.

## The files
Both files are JSON. Dates are written as 2026-08-14. Prices, and lengths in meters, have at most two decimal places.

| Record | Fields | Optional fields |
|-|-|-|
| The contract | `starts`, `annual_price`, `berth`, `boat_length` | `changes`, `perks`, `leaving_fee_percent` |
| A change | `on`, and the `berth` and `boat_length` from that night | |
| A perk | `name`, `price` or `price_per_meter`, `used_on` | `earned_on`, the first leaving date on which it's free. Without it, any early leaver pays |
| A tariff | `name`, `price` or `price_per_meter`, `term` (`nightly`, `weekly`, `monthly` or `seasonal`), `season` (`first_night` and `last_night`) | `min_length` and `max_length`, both inclusive and at least 0, and `berths`, if it's only for some |

### Mistakes that are refused
Each record is checked as it's read. It's refused if:
- It has an unknown field.
- A price isn't from 0 to 1,000,000,000,000.00, or another number is outside the range that's given above. A boat's length has to be above 0.
- A tariff or a perk doesn't have just one kind of price, or gives `round_up_to` or `min_charged_length` with a flat one.
- A season ends before it begins, or `min_length` is above `max_length`.
- The contract starts in the year 9999.

The contract and the tariffs are then checked as a whole. Whether or not it would change a figure, they're refused if:
- A change or a perk's use is dated outside the contract's year, or two changes share a date.
- An `earned_on` is before the contract's first night.
- A berth's name begins or ends with white space, in the contract, a change or a tariff.
- A seasonal tariff's season has more than 366 nights, counting its first and last. The other terms may have a season of any length.
- The limit on a price is passed by a perk's payment, by the perks that are owed on any one date, or by a tariff's payment for the longest boat of the contract's nights.
- The charged length for one of those payments doesn't fit in 64 bits of centimeters.

### Mistakes that go unnoticed
Each of these can change the refund:
- A misspelled berth loses the tariffs that list the real one. Only the case of the letters A to Z is ignored, so "c2" is "C2", but "C 2" and "C02" aren't, and "ö7" isn't "Ö7".
- An empty list of `berths` means all of them.
- A lift that's taken on the way out must be dated no later than the leaving date to be charged.
- A season that still has last year's dates doesn't repeat, so its tariff is lost for this year's nights.
- Where tariffs overlap by mistake, as when a `max_length` is left off or an old price is still in season, the cheaper one wins.
- A perk that's entered twice is charged twice.
- A perk's `earned_on` may be before its `used_on`, which makes it free.

## Limits
- A month can't run from one tariff into the next, even at the same price. So listing one monthly price as a summer tariff and a winter one can lower a refund.
- Months in a row through 28 February can gain nights, since a month that starts on a calendar month's last day runs to the next one's last day. Two months from 28 January 2026 reach 31 March.
- One night in a berth that a seasonal tariff isn't for breaks the stay. That can lose the seasonal price, or charge it twice.
- One night with a longer boat raises the price of a whole stay by the meter, even if that's a season.
- A change of boat or berth doesn't change the annual price. There's no field for a top-up that was paid for it, so that isn't refunded.
- A perk that wasn't earned can be waived in full, as when a season that's already charged runs until it's earned. So can most of a leaving fee.
- A comparison keeps each perk's date. So it doesn't charge an earlier leaving date for the lift on the way out, though that owner would need one too.
- Very long lists of berths slow down seasonal tariffs. A hundred year-long seasons that are all for one boat, and that each list 2,000 berths, take about 20 seconds, or five times that if the contract types its berth in another case.

## The library
The library is the package in src/berth, which only computes on what it's given. To use it in another project, run `stet add PATH/src/berth marina/berth` there. This returns a statement, given the text of the two files:

    import json
    import marina/berth { Contract, Schedule, Tariff }
    import time { Date }

    fn statement(contract_json: Str, tariffs_json: Str, leaving: Date) -> Text {
      contract = json.decode_strict<Contract>(contract_json)
      tariffs = json.decode_strict<List<Tariff>>(tariffs_json)
      Schedule(contract, tariffs).statement(leaving)
    }

Always read JSON with `json.decode_strict`. Plain `json.decode` skips a misspelled field, such as `leaving_fee_percentage`, and the refund changes with no error.

You can also build the records in code, as [demo/main.stet](demo/main.stet) does. Building one that would be refused as it's read panics, so check your own users' input first.

| Call | What it does |
|-|-|
| `Schedule(contract, tariffs)` | Reprices the whole year once, or fails with a `ContractError` |
| `error.input()` | Says whether that error's mistake is in the `:contract` or the `:tariffs` |
| `schedule.quote(leaving)` | Returns the stays, the perk charges, the leaving fee and the refund, or fails with a `Refusal` |
| `quote.missing_tariffs_from`, `quote.later_changes_from` | The dates in the statement's notes about missing tariffs and about changes. Each is none if there's no such note |
| `quote.leaving_fee`, `quote.nights_left` | The whole fee, before any waiver, and the nights that it's for. It's 0 if the contract gives no percentage |
| `quote.mix.stays`, `schedule.perks` | Each stay and each perk has its `price`, which is one payment, and its `charged_length`, which is none for a flat price. The perks are in the contract's order, whatever their standing |
| `schedule.statement(leaving)` | Writes that quote out as text |
| `schedule.comparison(leaving, dates)` | Writes a table of the refunds for other dates |
| `schedule.dates_around(leaving)`, `schedule.leaving_dates()` | Return dates to compare with. Those from `dates_around` aren't sorted, and may repeat or include `leaving` |
| `schedule.refund_runs_out()` | Returns the first date on which nothing is refunded |

## What's proved
`stet prove` proves these for every contract, list of tariffs and leaving date. They're about the figures that the library works out, and they take the calendar on trust from Stet's `time` module.

The main promises are:
1. Each night that was held is paid for by exactly one stay, and no other night is.
2. Each stay keeps to its tariff's season, boat lengths, berths and term.
3. No permitted stays within the contract's year cover those nights for less, even if they overlap or run past the leaving date.
4. The marina never retains more than the annual price, and it refunds exactly the rest.
5. Leaving later never gives a larger refund, for the same contract and tariffs.

The charges follow the rules above:
- Each payment by the meter is for the right boat and charged length. It's right to the cent, and so is the leaving fee.
- A shorter boat never has a higher payment, and a later date never has a higher fee.
- If the boat's length is the same all year, entering each payment as a flat price changes no refund.
- Months in a row never fall short of the calendar.
- The perks that are charged are just those that had been used and not earned.
- The marina retains the lowest of the three amounts under "Waivers". That's at least the cost of the stays, unless they cost more than the annual price.

An owner can rely on what they're told:
- A statement's lines of stays have each held night once, in order, and add up to the cost of the stays.
- A waiver reads "Waived, to match leaving on" a date, with nothing added, exactly when that date has the same refund.
- A comparison has the leaving date and each date that was asked for once, in order. Each has its own refund, difference and date of missing tariffs, or else its own refusal.
- A quote has the date for each note exactly when the rules above call for it.
- If a refund has no note or mark about missing tariffs, adding tariffs that start on or after the first night without one can't raise it.
- If it has no note about changes, it's the same without the changes from the leaving date on, so long as the contract is still within the limits on prices and lengths.

A caller can rely on the library:
- `Schedule` fails exactly when its input has a mistake from the second list under "Mistakes that are refused". Its error names one that's really there, and the input that has it.
- A leaving date is refused exactly when it can't be priced, and for the true reason.
- Among the dates that can be priced, something is refunded before the date from `refund_runs_out`, and nothing from then on.
- `leaving_dates` returns each date of the contract's year once, in order.
- None of the calls in the table above panics, short of running out of memory.

The rules for a single record aren't proved. They're checked at run time, whenever one is read or built.

## What's only tested
`stet test --scripts` runs the tests. These use generated marinas:
- The printed text is only tested, apart from a waiver's words. Statements and comparisons are read back, to check their nights, payments, fees, totals, notes and marks.
- A separate, slow model checks that the claims mean what these pages say. It works out the charges, refund, waiver and refusal for every date of the year.
- The note about missing tariffs is given exactly when a free tariff really does raise the refund.
- Listing one more perk changes no quote for a date before it was used.
- A leaving fee never raises a refund, or lowers it by more than the fee.
- `dates_around` picks the dates that are described above.

Fixed examples check reading the options and the files, the exit codes 1, 2 and 3, the layout, the wording of errors and the commands on this page. They also check which mix is shown when several cost the same, and which of several mistakes is named. Which characters count as white space is tested by trying them all.
