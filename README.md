# Leaving a Berth Early

A library, and a small command, that refund an abandoned annual marina contract. The nights that were held are repriced as the cheapest permitted mix of seasonal, monthly, weekly and nightly stays, perks that weren't earned are charged, and the rest of the annual price goes back to the owner.

## The command
Build it with `stet build`, and then run:

    tmp/main examples/contract.json examples/tariffs.json --leaving 2026-08-14

It lists the stays and the perks, and ends with:

    Stays     3,160.00
    Perks       260.00
    Retained  3,420.00
    Prepaid   4,800.00
    Refund    1,380.00

    Leaving on    Refund  Difference
    2026-07-14  2,100.00     +720.00
    2026-08-07  1,514.00     +134.00
    2026-08-13  1,380.00        0.00
    2026-08-14  1,380.00              the date given
    2026-08-15  1,380.00        0.00
    2026-08-21  1,338.00      -42.00
    2026-09-14    890.00     -490.00
    2026-12-11      0.00   -1,380.00

Those dates are a day, a week and a month either side, and the day that the refund runs out. To choose your own, add `--compare DATE` for each, or `--all-dates`. The command exits with 1 if the leaving date can't be priced, 2 for a mistake in the options or the files, and 3 if its output was lost.

### The files
Both are JSON, as in examples/. Dates are written as 2026-08-14. Prices and lengths in meters have at most two decimal places. An unknown field is refused.

| Record | Fields | Optional fields |
|-|-|-|
| The contract | `starts`, `annual_price`, `berth`, `boat_length` | `changes`, `perks` |
| A change | `on`, and the `berth` and `boat_length` from that night | |
| A perk | `name`, `price`, `used_on` | `earned_on`, the first leaving date on which it's free. Without it, any early leaver pays |
| A tariff | `name`, `price`, `term` (`nightly`, `weekly`, `monthly` or `seasonal`), `season` (`first_night` and `last_night`) | `min_length` and `max_length`, both inclusive, and `berths`, if it's only for some |

[NOTES.md](NOTES.md) has the finer rules, and the questions that the spec left open.

## The library
It's the package in src/berth, which only computes on what it's given. To use it in another project, run `stet add PATH/src/berth marina/berth` there, and write `import marina/berth`. [demo/main.stet](demo/main.stet) is a short program to start from.

| Call | What it does |
|-|-|
| `Schedule(contract, tariffs)` | Reprices the whole year once, or fails with a `ContractError` |
| `schedule.quote(leaving)` | Returns the stays, the perk charges and the refund, or fails with a `Refusal` |
| `schedule.statement(leaving)` | Writes that quote out as text |
| `schedule.comparison(leaving, dates)` | Writes a table of the refunds for other dates |
| `schedule.dates_around(leaving)`, `schedule.leaving_dates()` | Return dates to compare with |
| `schedule.refund_runs_out()` | Returns the first date on which nothing is refunded |

## What's proved
For every contract, list of tariffs and leaving date, these hold of the quote:
- Each night that was held is paid for by exactly one stay, and no stay is used for any other night.
- Each stay is at its tariff's price and within its term. On each of its nights, the tariff is in season, and is for the boat and the berth that the latest change gave.
- No permitted stays cover those nights for less, even if they overlap or run past the leaving date.
- The perk charges are the prices of just the perks that had been used and not earned.
- The marina retains the lowest of the annual price, the stays and perks for this date, and the stays and perks for any later date that can be priced. That's at least the cost of the stays, unless they cost more than the annual price.
- The total retained is never negative or above the annual price, and the refund is exactly the rest.
- Leaving later never produces a larger refund.
- A date is refused only if it's outside the contract's year, or a night that was held has no tariff. A contract is accepted if it meets the conditions in NOTES.md.

## What's only tested
- The table of terms that the proofs rely on, such as that a week is seven nights. Refunds are compared with a separate, slow model on generated marinas.
- Reading the files, refusing a contract that has a mistake, the reason given for a refusal or a waiver, and all of the printed text, including its figures.
- Which dates are compared, and which mix is shown when several cost the same.
