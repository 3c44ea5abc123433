# Reviews

## 2027-01-07, after the leaving fee
No bug was found.

### What was tried
- 2,000 random marinas through the built command, against a model that was written for this review from README.md and NOTES.md. They had leap years, changes, both kinds of price, perks, fees and gaps in the tariffs. Every date's refund matched. So did the stays' cost, the fee's line, the totals and the note, on three statements for each.
- 40 spellings of `leaving_fee_percent`, such as 100.01, 10.005, -0, 1e1 and 1e400, and annual prices from 0 to past the limit. Each was read exactly, or exited with 2 and named the field, unless it wasn't JSON.
- Files that were empty, cut short, doubled, in UTF-16, swapped, linked or piped, and fields that were repeated, unknown or null. Names with line breaks and escape codes, dates at the edges of the year and the calendar, and a closed output.
- The inputs of test/large.sh, where the one with a fee takes about 4 s, and the fee from a caller in another project.

### For the owner to decide
README.md or NOTES.md describes each of these, so none is counted as a bug. But each moves real money. Unless it says otherwise, a case has a contract of 4,800.00 from 2026-04-01 for a 9.5 m boat in berth A7, nights at 34.00 all year, and a season at 2,000.00 from 1 April to 30 September that's only for A7. Leaving on 30 September then refunds 2,800.00.

1. **Part of the leaving fee is waived.** With a fee of 10%, leaving on 1 June shows a fee of 399.78, waives 160.44 and refunds 2,560.66. A harbormaster who takes the whole fee off by hand gets 2,400.22. The waiver is what keeps SPEC.md's rule that leaving later never refunds more. This is the open question in NOTES.md.
2. **A change that never happened alters the refund.** In case 1, list a move to B1 on 10 June, nine days after the owner left. The refund falls by 148.61 to 2,412.05, and the statement doesn't mention the move. With a fee, this no longer takes a perk. Should changes after the leaving date be ignored, or pointed out?
3. **One night in another berth charges the season twice.** Move to B1 on 1 July and back on 2 July. Leaving on 30 September costs two summer seasons and a night, and refunds 766.00. With the season paid once, it would be 2,766.00. Should one payment cover all of a season's permitted nights?
4. **A slip in a berth's name or a season's year loses the tariff, with no warning.** With the berth typed as "A7 " or "A07", leaving on 30 September refunds 0.00. So does "ö7" where the tariff lists "Ö7", or a season that still has last year's dates.
5. **An empty list of `berths` means every berth.** Empty the season's list, as if to withdraw it, and a boat in B1 gets the season.
6. **A perk near the leaving date depends on how it's dated.** With examples/tariffs.json and the example contract, make the only perk a lift at 260.00, and leave on 14 August. Dated the 15th, the lift is free. Dated the 14th, it's charged, but the comparison shows 260.00 more for leaving on the 13th, though that owner would need the lift too.
7. **A perk can be earned before it's used, or before the contract starts.** Date that lift 2026-05-09, and mistype its `earned_on` of 2027-01-01 as 2026-01-01. It's accepted, and the refund rises by 260.00.
8. **A perk that wasn't earned can be waived in full.** With a lift at 260.00 that's used on 9 May and earned on 30 September, leaving on 1 June pays nothing for it, since the season is already paid for.
9. **A price by the meter can be for a boat that was hardly there.** At 200.00 a meter, one night with a 13 m boat on 1 July raises the season from 1,900.00 to 2,600.00. And lifting out the old boat on the day of a change is charged on the new one: in the example contract, 280.00 in place of 237.50 at 25.00 a meter.
10. **Months through 28 February gain nights.** With months at 590.00, a contract from 2026-01-28 that's left on 31 March pays for two months, and nothing for the three nights beyond 28 March.

## 2027-01-07, a second look, where the first didn't
No bug was found.

### What was tried
- The calendar, which the proofs take on trust. For 2,461 start dates, in 2026 to 2029 and around the years 2000 and 2100, every date's refund with months and a fee matched a model that uses Python's dates.
- 400 marinas with many ties, changing one thing at a time. Shuffled lists, doubled tariffs and a change on every night that changes nothing altered no refund, and a dearer tariff never raised one.
- 2,023 pairs of files with one value replaced by an odd one, or removed. None panicked, and each mistake exited with 2 and no statement. Also a byte-order mark, Latin-1, and nesting a million deep.
- The options: repeated, reordered, misspelled, and with 13 wrong ways to write a date. If `--leaving` is given twice, the last one counts.
- Names with accents, wide letters, emoji or right-to-left text, and one that looks like a line of the totals.
- The library from another project: JSON written and read back, and dates far outside the contract. Its 119 claims prove there too.
- Sizes that test/large.sh leaves out. 36,500 one-night tariffs, or 20,000 dates to compare, take under a second. For long lists of berths, see case 18.

### For the owner to decide
None of these breaks a rule in SPEC.md, README.md or NOTES.md. The numbers go on from the first review's, and a case has the same contract and nights at 34.00, unless it says otherwise.

11. **A month can't run from one tariff into the next, even at the same price.** Start on 15 April and leave on 15 October. With months at 590.00 all year, the refund is 1,260.00. List that price as a summer tariff to 30 September and a winter one from 1 October, and it's 830.00, since the last month is charged as 30 nights. Should a month that's begun in season be allowed to finish?
12. **A top-up for a larger boat isn't refunded.** In the example contract, leaving on 14 August, the larger boat lowers the refund from 1,810.00 to 1,380.00. If the owner also paid 700.00 more for it, there's no field for that. Adding it to `annual_price` by hand gives 2,080.00, and would raise any leaving fee too.
13. **A season can be longer than a year.** With the season at 2,000.00, leaving on 1 December refunds 726.00. Mistype its last night as 2027-09-30, and the one payment covers the autumn too, so 2,800.00 is refunded.
14. **Where tariffs overlap by mistake, the cheaper one wins with no warning.** Leave `max_length` off "Summer month, to 10 m" in examples/tariffs.json, and a 12.5 m boat that leaves on 1 August gets 2,440.00 in place of 1,920.00. An old price that's still in season does the same.
15. **A perk that's entered twice is charged twice.** Repeat the example contract's lift, with the same name and date, and leaving on 14 August refunds 1,120.00 in place of 1,380.00. The statement does list both.
16. **A comparison can show too low a refund with no note.** Take only nights at 20.00 to 30 September, and a lift at 260.00 that's used on 20 September and earned on 2 October. The statement for 14 September has no note, and compares 28 September at 940.00. That date's own statement has the note, and with October's nights listed it refunds 1,120.00.
17. **A program that uses the library can lose a misspelled field.** The command refuses one, but a caller has to use `json.decode_strict` for that, which README.md doesn't say. With `json.decode`, `"leaving_fee_percentage": 10` is skipped. At 590.00 a month, leaving on 1 August then refunds 2,440.00 in place of 2,120.44.
18. **Long lists of berths slow down seasonal tariffs.** Three year-long seasons that each list 1,000 berths take 0.4 s, or 1.3 s if the contract types its berth in another case. A hundred that each list 2,000 take 19 s, or 98 s. That needs all hundred to be permitted for one boat, which is unlikely in a real marina.

## 2027-01-07, the owner's answers
- Case 1: part of a leaving fee may be waived.
- Cases 2 and 16: the figures stay, and the statement now has a note, or the comparison's line a mark.
- Cases 4, 7 and 13: white space at either end of a berth's name, an `earned_on` before the contract starts and a seasonal tariff of more than 366 nights are now refused.
- The other cases, and the rest of 4 and 7, stand as they're answered above.
