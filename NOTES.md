# Notes

## Open questions about the spec
SPEC.md is silent on these. Each says what the program does until the owner decides otherwise.

1. **Can a perk be earned part-way through the year?** If so, its charge vanishes overnight, and leaving a day later would pay a larger refund, which the spec forbids. A perk may have a date on which it's earned, and an owner is never charged more than they would be for leaving on any later date that can be priced. Without such a date, only the whole year earns it.
2. **What if no tariff is permitted for a night that was held?** The refund is refused, and the night is named. Keeping the annual price instead would make the owner pay for a hole in the tariffs.
3. **May a week or a month be cut short?** Yes. It's charged in full, and only the nights that it's used for have to be in its season and for its boat lengths and berths.
4. **Does a change of boat or berth change the annual price?** No. It only changes which tariffs are permitted. Top-up payments aren't modeled.
5. **Should a waiver depend on nights that were never held?** It does, because staying on is priced by the tariffs and changes that are listed. If the winter tariffs are left out, someone who leaves just before earning a perk in October gets no waiver, and the statement doesn't say so. A change that's dated after leaving can raise or lower the refund, and someone who stays on and moves to a cheaper boat can get more than was quoted before that change was listed. The alternative is that only the whole year earns a perk, which needs no waivers.
6. **Should months in a row keep their day of the month?** They don't, since each is measured from its own first night. So two months from 31 January end on 28 March, and leaving on 31 March costs one more night, or a third month if nothing shorter is offered. The alternative is to count them all from the first one's date.
7. **Should a season be paid for once, even if the boat is away from its berths for a while?** It isn't. A seasonal stay is unbroken, so one night in a berth that it isn't for can lose the seasonal price, or charge it twice. The alternative is one payment for all of its permitted nights.
8. **Should a likely slip in the files be refused?** These aren't, and each can change the refund. A misspelled berth loses the tariffs that list the real one. An empty list of `berths` means all of them. A lift that's dated the day after leaving is free.

## Rules that must always hold
1. Every night that I held the berth is paid for, once, and no other night is.
2. A tariff is only used in its season, for its boat lengths and berths, and for no longer than its term.
3. No permitted mix of stays would have been cheaper than the one that I'm charged.
4. The marina never keeps more than the annual price, and what it keeps and what it refunds add up to that price, to the cent.
5. Leaving later never gets me a larger refund.
6. I'm only charged for perks that I used and hadn't earned.

## Other rules
- The night of the leaving date isn't held, so leaving on the first day costs no nights.
- A contract ends on the same date of the next year, or on 28 February if it began on the 29th. Leaving on or after that date isn't early, and is refused.
- A month may start on any date, and ends on the morning of the same day of the next month, or of that month's last day if it has no such day.
- A seasonal stay is one unbroken run of nights in its season. A season has years in its dates, so it doesn't repeat.
- A stay runs on through a change of boat or berth if its tariff is for both.
- Berth names are matched exactly, so "c2" isn't "C2".
- A perk is charged if it was used on or before the leaving date. One that's dated later is shown as not used by then, and makes no difference to the refund. So a waiver matches leaving on a later date without any perk that's used meanwhile, and that date's own refund may be smaller.
- A perk's `earned_on` may be any date. If it's after the contract's last night, no early leaver earns the perk.
- Changes and the uses of perks have to be dated within the contract's year, and no two changes may share a date.
- No price may be above 1,000,000,000,000.00, and nor may the perks that are owed on any one date, so that totals can't overflow.
- Another date in a comparison that can't be priced is listed with the reason, and doesn't stop the refund.
