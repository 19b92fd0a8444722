# Reviews

## 2027-01-09, of bbd5ad1

**Tried,** all through the built program:
- Files with a byte-order mark, UTF-16, bare CRs, stray quotes, a last row cut short, a repeated header and forged report lines. Also pipes, `-`, a full disk, and the extremes of dates, amounts and the window.
- About 100 pairs of spellings of suppliers, projects and descriptions, and standing orders with holidays, price rises, lateness and changes of pace.
- 2,500 random offices with contracts and delegations, against a separate check of totals, disjoint groups, flagged groups' authority, and what's honored and covered. Shuffling the orders and contracts changed no report. None failed.
- A million orders (5 s), 50,000 contracts with one supplier (9 s), and 200,000 orders from 20,000 related suppliers (19 s).

Below, Ann's limit is 5,000 and Bea's is 50,000. Orders have the same supplier, project and description, and Ann approved them, unless it says otherwise.

### Bugs
1. **A standing order that goes from fortnightly to weekly is flagged as a split.**
   - Input: 13 orders of 3,000, every 14 days from 2026-01-05 to 2026-06-22, and then 26 more, every 7 days from 2026-07-06 to 2026-12-28.
   - Right answer: two recurring patterns, and exit code 0. SPEC.md sets established patterns aside, and each run is one by README.md's step 2. The program agrees if it's given either run alone, or the weekly run first. NOTES.md flags two regular orders only if they aren't evenly spaced, and these are.
   - It did: three FLAGGED groups (07-13 with 07-27, 08-10 with 08-24, 09-07 with 09-21), a LEFTOVER that needed higher approval (10-05), and exit code 1. It also says that the orders came "About every 14 days" until 2026-10-12, though they had been weekly since July.
   - Likewise, two fortnightly years and then 26 weekly orders give six flagged groups. A year of Mondays and then 26 weeks of Mondays and Thursdays gives nine, though Mondays and Thursdays alone are a pattern.
2. **A Turkish name in capitals is another project or person.**
   - Input: 4,900 on 2026-01-05 for project `İzmir`, and 4,900 the next day for `İZMİR`.
   - Right answer: flagged, since NOTES.md says that people and projects are compared without regard to case. As suppliers or descriptions, these spellings do match.
   - It did: no group, and exit code 0. Also, with a limit of 5,000 for `Işık`, two orders of 100 that `IŞIK` approved are flagged, with "had no limit in force".
3. **One blank character still hides a split.**
   - Input: the same two orders, for project `Refit`, and for `Refit` followed by U+2800, the blank Braille cell.
   - Right answer: flagged, as it is with a zero-width space. NOTES.md says that characters that can't be seen are ignored.
   - It did: no group, and exit code 0.

### Gaps for the owner to decide
These follow the written rules, but could hurt an auditor. Each was seen.

**An order is in no section, and the exit code is 0:**
1. **Beside several small orders that were set aside.** Ann signs a contract for 5,000, and on that day places five orders of 1,000 under it and one of 4,000 outside it. She has bought 9,000, but the 4,000 isn't mentioned, since it's added to just one partner. The same goes for 4,000 beside a daily pattern of 1,000.
2. **Beside a cleared group.** There's 200 on day 0, 4,900 and Bea's 1.00 on day 14, and 4,900 on day 15. The first three are listed as cleared, for 5,101, and the second 4,900 isn't mentioned.
3. **A project's punctuation or accents differ,** as in `O'Neil` and `O’Neil`, or `P-100` with a hyphen and with an en dash. Two orders of 4,900 then aren't grouped.
4. **Two stray quotes join two rows.** With a ditto mark (`"`) as the description of two orders of 4,900, the file is valid CSV for one order. The only sign is "Checked 1 order."
5. **A lone order is far above its approver's limit,** such as Ann's 900,000.

**A split is set aside, and the exit code is 0:**

6. **Two contracts signed 15 days apart.** Ann signs both, with no ceiling, and orders 4,900 under each on one day. Both are covered.
7. **A senior's contract for 0.00.** Ann's two contracts for 5,000, signed on one day, are both honored if Bea signs one for 0.00 beside them.
8. **A one-day delegation.** Ann signs a contract with no ceiling and no end on the one day that she holds Bea's authority. Ten months later it covers her ten orders of 4,900 on one day.
9. **One half is recurring and the other is covered.** Ann's weekly 4,900 and a 4,900 on the same day under her own contract are listed apart, and never added up.

**Honest orders make the exit code 1:**

10. **A contract with no ceiling runs out** (NOTES.md's open question). Under Bea's, the 17th monthly order of 3,000 is `over the signer's authority`, though the ticket says that there's no ceiling to go over.
11. **A small order beside a large covered one.** Ann's 10.00, a day after her 30,000 under Bea's contract, is a leftover that needed higher approval, by 25,010.00.
12. **A holiday or a price rise near the end of the file.** A year's weekly 3,000 that skips its last week but one leaves a leftover that needed higher approval. If it rises to 4,000 for its last five weeks, two groups are flagged.

## 2027-01-09, a second look, of 7b82116

The code is as it was above, so those bugs and gaps are still open. The numbers carry on from theirs, and Ann, Bea and the orders are as there.

**Tried,** all through the built program:
- The 23 given cases. All pass.
- The ticket's two "must hold" rules, on 1,000 random offices. Each report was the same as that of the program before the ticket (ca2f550), and adding contracts with no ceiling changed no other contract's section. Moving every date by years changed only the dates.
- Links, a folder, swapped files, the report piped back in, one pipe for two tables, a writer and a reader that stall for five minutes, Windows-1252, inch marks, a row of totals, and odd dates and windows. Each was read in full or refused.
- Hindi, Thai, Japanese, Korean and Arabic names, numbers in words, product codes, and terminal escapes and direction marks in cells.
- Short standing orders with other orders before or after them, 20 changes of pace, school terms, and 300 years of weekly orders on varying weekdays.
- Sizes that the first review left out: a row of limits for every day, 200,000 old delegations, a chain of 100, 300,000 relations, and a window of 365 days. Each took under 15 s. Long descriptions didn't (bug 6).

### Bugs
4. **A number that's written as a word hides a split, or breaks a pattern.**
   - Input: 4,900 for `Twenty-five laptops`, and 4,900 the next day for `Thirty laptops`.
   - Right answer: flagged, as `25 laptops` and `30 laptops` are. NOTES.md says that descriptions ignore numbers, and "one", "two" and "three" are ignored.
   - It did: no group, and exit code 0. Likewise, `Phase two` and `Phase three` are flagged, but `Phase three` and `Phase four` aren't, and nor are `Phase I` and `Phase II`.
   - The other way round, 12 weekly orders of 3,000 for `Cleaning, week one` to `Cleaning, week twelve` give four flagged groups and exit code 1. With `week 1` to `week 12` they're a pattern.
5. **A short standing order is flagged because of orders that come long after it.**
   - Input: five orders of 3,000, every 14 days from 2026-01-05 to 2026-03-02. Then five of 40.00, on the 2nd of each month from January to May 2027.
   - Right answer: two recurring patterns, and exit code 0. The first five are a pattern by README.md's step 2, and the program agrees if it's given them alone. NOTES.md warns that extra orders early on can hide a pattern, but it defines those as between the pattern's first and last, and there are none.
   - It did: two FLAGGED groups (01-05 with 01-19, and 02-02 with 02-16), a LEFTOVER that needed higher approval, and exit code 1. So exporting a longer period accuses orders that a shorter one sets aside.
   - If the five are followed by 3,000 on the 2nd of each month from April to December 2026, it says "About every 30 days from 2026-01-05", and that the orders of 01-19 and 02-16 needed higher approval. Six fortnightly orders and then monthly ones are two patterns, as they should be.
6. **Long descriptions take minutes, where README.md says about 20 seconds.**
   - Input: README.md's own case, a year's 100,000 orders from one supplier with no project. Each description is drawn from 5,000 words, some commoner than others, like a list of a basket's items.
   - Right answer: about 20 s, which it is with 3 words each. README.md doesn't say that their length matters.
   - It did: 104 s with 15 words each, and 367 s with 40, to find no group. The three ran side by side, on four cores.

Bug 1 also happens from monthly to fortnightly, so try that when it's fixed. 3,000 on the 5th of each month of 2025, and then 26 fortnightly orders from 2026-01-05, give six leftovers that needed higher approval.

### Gaps for the owner to decide
These follow the written rules, but could hurt an auditor. Each was seen.

**Something is set aside or missed, and the exit code is 0:**

13. **A pattern's section doesn't show who approved it, or how far it grew.** Nine weekly orders of 30,000, approved by someone with no limit at all, are RECURRING, and nothing says that they had no authority. So are 47 that grow by a fifth each week, from 100 to 432,885. Beside their total, the only amount shown is "for 100.00".
14. **Different product codes are one thing to a pattern.** Nine weekly orders of 4,900, for `R740`, `T14`, `X1C` and six other codes, are set aside as "Like PO-001: R740".
15. **Supplier numbers that differ only in punctuation are one supplier.** Bea's contract with `10-234` covers Ann's two orders of 4,900 from `102-34`. With no contract, an order from each is flagged as a split.
16. **"Parts" is filler even when it's what was bought,** so 4,900 for `Spare parts` and 4,900 for `Parts` aren't grouped. Nor are `T-shirts` and `Tshirts`, or `E-mail` and `Email`.

**Honest orders make the exit code 1:**

17. **A weekly order whose weekday varies.** 52 orders of 3,000, one each week, on Monday, Tuesday and Wednesday in turn, give 18 flagged groups and no pattern. Every interval is within two days of a week, but their median is 8 days. With the three weekdays drawn at random, 16 of 300 such years had exit code 1. One Monday order that slips to Thursday is also enough.
18. **Daily orders in school terms.** 600 each weekday, for four half-terms of five to seven weeks, gives nine flagged groups and no pattern. A week's holiday ends a daily run, so none reaches eight weeks.
19. **A placeholder in `related_to` ties suppliers together.** With the rows `Acme,n/a` and `Bolt,N/A`, an order of 4,900 from each is flagged as one split.
20. **A delegation whose giver's name is misspelled gives nothing, and isn't mentioned.** With `Bee` for Bea, Ann's two orders of 4,900 are flagged, and the report shows only her own limit.

## Fixed since
Bugs 1 to 5 are fixed, and so is gap 3, except that accents still count. In bug 3, the blank Braille cell is a symbol, so it counts as a space. Bug 6 and the other gaps are open, apart from gap 10, which the owner has settled as it is.
