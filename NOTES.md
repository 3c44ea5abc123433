# Notes

## Open questions about the spec
None.

## Rules that must always hold
1. Every night that I held the berth is paid for, once, and no other night is.
2. A tariff is only used in its season, for its boat lengths and berths, and for no longer than its term.
3. No permitted mix of stays would have been cheaper than the one that I'm charged.
4. The marina never keeps more than the annual price, and what it keeps and what it refunds add up to that price, to the cent.
5. Leaving later never gets me a larger refund, under one contract and one list of tariffs.
6. I'm only charged for perks that I used and hadn't earned.
7. From any date, a number of monthly payments in a row reaches at least the same day that many months on, or that month's last day if it has no such day.
8. If my statement has no note about missing tariffs, adding tariffs that start on or after the first unpriced night can't raise its refund.
9. If my statement says only that it matches leaving on another date, that date's refund is the same.
10. Each of my stays by the meter pays for the longest boat that it covers, and rule 3 holds at those prices.
11. With one boat all year, every refund is what it would be if each payment had been worked out by hand and entered as a flat price.
12. The leaving fee on my statement is right to the cent, whatever the annual price.
13. If another date's line in my comparison has an unmarked refund, adding tariffs that start on or after the first unpriced night can't raise it.
14. If my statement has no note about changes, taking out those dated on or after leaving can't change its refund.

## Other rules
- The night of the leaving date isn't held, so leaving on the first day costs no nights.
- A contract ends on the same date of the next year, or on 28 February if it began on the 29th. Leaving on or after that date isn't early, and is refused.
- If no tariff is permitted for a night that was held, the refund is refused, and the first such night is named.
- A week or a month may be cut short. It's charged in full, and only the nights that it's used for have to be in its season and for its boat lengths and berths.
- A month may start on any date, and ends on the morning of the same day of the next month, or of that month's last day if it has no such day. A month whose first night is the last day of a calendar month ends on the morning of the next month's last day, so one from 30 November runs to 31 December.
- A seasonal stay is one unbroken run of nights in its season. So one night in a berth that it isn't for can lose the seasonal price, or charge it twice.
- A season has years in its dates, so it doesn't repeat.
- A change of boat or berth changes which tariffs are permitted, and a change of boat changes the payments by the meter. Neither changes the annual price. Top-up payments aren't modeled.
- A stay may run on through a change of boat or berth if its tariff is for both. The cheapest mix weighs that against ending it at the change.
- A charged length is the boat's length, rounded up to a multiple of any `round_up_to`, and then raised to any `min_charged_length`, which isn't itself rounded. Each payment is rounded alone, to the nearest cent, with half a cent going up.
- A stay by the meter is charged on the longest boat of the nights that it's used for, so a boat that comes on or after the leaving date doesn't count. A tariff's `min_length` and `max_length` go by the real length.
- A perk by the meter is charged on the boat for the night of its `used_on`, counting a change on that date.
- Stays that follow each other share a line just when they have the same tariff and the same charged length, if any. A table has the column "By the meter" just when one of its own lines is priced that way, and a perk fills it whatever its standing.
- Berth names that differ only in the case of the letters A to Z are the same berth, in the contract, its changes and the tariffs. Any other difference makes another berth. Names are printed as they were typed.
- White space at either end of a berth's name is refused even if that berth is never held, or its tariff is never used. It means Unicode's White_Space characters, which include the no-break space but not the zero-width ones, such as U+200B. An empty name is allowed.
- The leaving fee is a charge beside the stays and the perks, so the annual price caps all three together. Its line always has the whole fee for the leaving date, and any waiver comes on the next line.
- Part of a leaving fee may be waived. It falls each night, while a week, a month or a season that's been begun costs no more, so charging it in full would break rule 5.
- A perk's charge vanishes on the day that it's earned, and the leaving fee falls each night. So an owner is never charged more than they would be for staying on until any later date that can be priced, with that date's fee, and the difference is waived.
- Staying on is priced by the tariffs and changes that are listed, even for nights that were never held. So leaving out a later tariff can lose a waiver, and a change that's dated after leaving can raise or lower the refund.
- A statement has the note about missing tariffs exactly when its refund would be larger if the contract's first night that has no tariff, and all those after it, were free. Staying on through free nights lowers the leaving fee too, so a contract with no perks can get one. The note names that night. It changes no figure and no exit code.
- The note about changes doesn't mean that they did alter the refund. A perk that's "not earned" brings it on even at a price of 0, and a leaving fee that rounds to 0.00 doesn't.
- A perk is charged if it was used on or before the leaving date. One that's dated later is shown as not used by then, and makes no difference to the refund. So a waiver matches leaving on a later date without any perk that's used meanwhile, and that date's own refund may be smaller. Just where it differs, the waiver's line ends "without later perks".
- If a perk's `earned_on` is after the contract's last night, no early leaver earns the perk.
- A `leaving_fee_percent` of null is the same as leaving it out.
- Changes and the uses of perks have to be dated within the contract's year, and no two changes may share a date.
- No price may be above 1,000,000,000,000.00, and nor may the perks that are owed on any one date, so that totals can't overflow.
- That limit is also on each perk's payment, even if it's never owed, and on each tariff's for the longest boat of the contract's nights, even if it's never used. A boat that's replaced on the first night isn't one of those.
- A charged length has to fit in 64 bits of centimeters, as every length does. One that's rounded up past that is refused in the same way, even at a price of 0.
- Another date in a comparison that can't be priced is listed with the reason, and doesn't stop the refund.
