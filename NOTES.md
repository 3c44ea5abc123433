# Notes

## Rules that must always hold
1. Every night that I held the berth is paid for, once, and no other night is.
2. A tariff is only used in its season, for its boat lengths and berths, and for no longer than its term.
3. Each of my stays by the meter pays for the longest boat that it covers.
4. No permitted mix of stays would have been cheaper than the one that I'm charged.
5. The marina never keeps more than the annual price, and what it keeps and what it refunds add up to that price, to the cent.
6. Leaving later never gets me a larger refund, under one contract and one list of tariffs.
7. I'm only charged for perks that I used and hadn't earned.
8. From any date, a number of monthly payments in a row reaches at least the same day that many months on, or that month's last day if it has no such day.
9. With one boat all year, every refund is what it would be if each payment had been worked out by hand and entered as a flat price.
10. The leaving fee on my statement is right to the cent, whatever the annual price.
11. If my statement says only that it matches leaving on another date, that date's refund is the same.
12. If my statement has no note about missing tariffs, or another date's line in my comparison has no mark, adding tariffs that start on or after the first unpriced night can't raise that refund.
13. If my statement has no note about changes, taking out those dated on or after leaving can't change its refund.

## Other rules
These are the ones that neither SPEC.md nor README.md gives.

### Dates and stays
- A contract ends on the same date of the next year, or on 28 February if it began on the 29th. Leaving on or after that date isn't early, and is refused.
- A week or a month may be cut short. It's charged in full, and only the nights that it's used for have to be in its season and for its boat lengths and berths.
- A month ends on the morning of the same day of the next month, or of that month's last day if it has no such day. README.md has the exception for one that starts on a month's last day.
- A stay may run on through a change of boat or berth if its tariff is for both. The cheapest mix weighs that against ending it at the change.

### Statements and comparisons
- Stays that follow each other share a line just when they have the same tariff and the same charged length, if any.
- A waiver names the annual price if that's what is retained. Otherwise it names the first later date until which staying on would cost what is retained.
- A perk that's dated after the leaving date is shown as not used by then, and makes no difference to the refund. So a waiver matches leaving on a later date without any perk that's used meanwhile, and that date's own refund may be smaller. Just where it differs, the waiver's line ends "without later perks".
- The leaving fee's line always has the whole fee for the leaving date, and any waiver comes on the next line.
- A table has the column "By the meter" just when one of its own lines is priced that way, and a perk fills it whatever its standing.
- Berths' names are printed as they were typed.
- Staying on through free nights lowers the leaving fee, so a contract with no perks can get the note about missing tariffs.
- The note about changes doesn't mean that they did alter the refund. A perk that's "not earned" brings it on even at a price of 0.
- Another date in a comparison that can't be priced is listed with the reason, and doesn't stop the refund.

### Input
- If `--leaving` is given twice, the last one counts.
- White space around a berth's name means Unicode's White_Space characters, which include the no-break space but not the zero-width ones, such as U+200B. An empty name is allowed.
- If a perk's `earned_on` is after the contract's last night, no early leaver earns the perk.
- A `leaving_fee_percent` of null is the same as leaving it out.
- The limit on a price is on each perk's payment even if it's never owed. A boat that's replaced on the first night doesn't count toward the limit on a tariff's payment.
- A charged length that's rounded up past 64 bits of centimeters is refused even at a price of 0.
