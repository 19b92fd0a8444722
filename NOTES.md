# Notes

## Open questions
None.

## Rules that must always hold
1. A group's total is the sum of its orders, exact to the cent.
2. No order is in two reported groups, leftover ones included.
3. A delegation never gives anyone more authority than its giver had that day.
4. A group that someone approved with authority for its full total is never flagged.
5. Close, like orders that together exceed the authority of all who approved them are flagged, unless they're regular repeats or covered by a contract, or a contract, a pattern or an earlier group takes part of them.
6. A row that can't be read stops the audit. It's never skipped or guessed at.
7. If an order and any one close, like order that's flagged, recurring or covered together exceed its own approver's own limit, that order is in the report.
8. A leftover group is never said to have needed higher approval if one of its approvers, or its partner's approver, had authority for the combined total.
9. The orders that a contract covers never total more than its ceiling, if it has one, or than its approver could approve on the day they signed.
10. An order that cites a contract is either covered by it, and in no other group, or named as not covered and audited like any other.
11. A contract with no ceiling never changes whether one with a ceiling is honored.
12. Allowing a blank ceiling or end changes nothing in the report of a table in which every contract has both.
13. The groups don't change if a description's number takes another of the forms that README.md lists, or a person's or project's name takes another case, apostrophe or dash.
14. Two runs for one thing with no pause or extra order, each a pattern alone, are both set aside unless the second starts too soon.
15. Nothing is set aside as recurring unless it meets the rules for a pattern.

## Rules that the owner has settled
1. **One senior signature clears a group that several people approved,** even on an order for 1.00. The group is listed as cleared, with every signature, for the auditor to judge, and doesn't make the exit code 1.
2. **A group's suppliers must be the same or related.** A purchase that's divided among suppliers with no known tie isn't found.
3. **Delegated authority may be delegated again,** and can only shrink along the way.
4. **Of a person's limits that cover a day, the one that started last applies.** So when a short one ends, an older one with no end applies again. If that one is higher, a split within it isn't in the report at all.
5. **Credits and canceled orders aren't netted off.** A negative amount is refused, since netting it could hide a split.
6. **A pattern may take an order that's really part of a split,** if the order has the pattern's words and about its amount, and is on time. That can happen before the first order, after the last, in a pause, in place of one that's further from the beat, or between two orders at a pace under a week. Parts that no other group takes are reported by the rules for leftover groups.
7. **A split that's repeated every month, in different words, is two patterns,** if "Laptops" and "Laptop docks" each keep a steady pace, since two honest standing orders look the same. Both are listed as recurring.
8. **Steady installments are a pattern,** however near the limit each is. So 4,900 a day for eight weeks is set aside, and so is 4,900 on the 1st, 8th and 15th of every month.
9. **One extra order beside a pattern is a leftover group,** which is listed if it and its partner together exceed the own limit of either approver.
10. **Two regular orders for the same thing are flagged unless they're about evenly spaced,** since they look just like a repeated split. That goes for deliveries every Tuesday and Thursday, and for monthly rents of "Unit 1" and "Unit 2".
11. **A flagged group doesn't reach past its first order's window.** With 200 on day 0 and 4,900 on days 14 and 15, the first two are flagged, and the third is a leftover group beside the second. A senior's order can be taken in the same way, and then clears no later group, though its signature counts for a leftover group whose partner it is.
12. **A description that says little doesn't match any other.** So "Laptops" isn't grouped with "Part 2" or with a blank, unless `--similarity 0` is given. Codes such as "pt2" count as words, and a run of Chinese or Japanese counts as one. A blank project is as strict.
13. **A contract with no ceiling covers no more than its approver could approve on the day they signed.** So an honest one that runs for years will reach that total, and its later orders are then named and audited like any others.

## Other rules
- A single order above its approver's authority isn't reported unless it has a partner, since it's no split.
- Someone with no limit in force and no delegation has no authority. The report says so, which also shows up a misspelled name.
- Delegations don't add to each other or to a limit, and the giver keeps their own authority.
- Suppliers are compared without regard to case, accents, spaces, punctuation or signs such as ™.
- Since symbols count as spaces, the projects "C++" and "C#" are one. The apostrophes and primes that Unicode calls letters, such as ʼ and ʻ, count as spaces too. A project that's only such marks is shown as a blank one is, and a contract for it is for any project.
- Characters that can't be seen, such as a zero-width space, are ignored when ids, names and descriptions are compared.
- Supplier relations hold both ways, and through other suppliers.
- An order's blank project matches only another blank one, so a contract that names a project doesn't cover it.
- Descriptions ignore case, accents, the numbers that README.md lists (even in a name such as "Formula Four"), single letters, month names and English filler such as "part" and "phase". They ignore regular English plurals and a few others, such as shelves and mice, so words that differ only in a final e or s count as one. Two that have no other words are alike.
- Orders on the same day are taken in the order of their ids, as text.
- Each order is compared with the first of its group, so two members may be less like each other.
- A pattern's orders have the same project, the same or related suppliers, and the same words, apart from words with digits in them. Who approved them doesn't matter.
- A pattern's pace is the median of its first nine intervals, or the longer of the middle two. An order is on time within two days or a fifth of that pace, whichever is more, and a pause may miss up to two orders.
- A pattern begins and ends with an interval that's on time. The search starts from the pace of the next ten orders for the same thing, so extra orders early on can make a pattern start later, or go unrecognized. So can irregular orders that follow a run of fewer than ten, however long after it, since they aren't a second pattern.
- A pattern may have one pause or extra order for every three of its own. An extra order is one for the same thing, between its first and its last, that no contract covers.
- A pause of one and a half paces or more starts a new stretch, and a pattern needs three orders for each stretch. So two orders for the same thing every month are grouped, and not set aside, unless they're about evenly spaced, as on the 1st and the 13th or 15th.
- Of two orders that are on time for one beat, the one nearer the pace is the pattern's, and then the one nearer in amount. So at a pace under six days, uneven repeat orders can leave extra ones that are flagged.
- The next pattern for the same thing can't start sooner than an order would be on time at the faster of the two paces.
- Orders for one thing are divided where one pattern can end and the very next order begin another, if that sets more of them aside. Otherwise a pattern runs on as far as it can. An order that fits both sides may go to either.
- The two sides may have the same pace. So if a standing order comes every few days, or unevenly, one that looks like an extra order can end a pattern or begin the next, and is then set aside.
- Extra orders beside a pattern are flagged or cleared with each other, and never with the pattern's. Any that are left may be in a leftover group.
- An order that's flagged is left out of any cleared group. A cleared group may then name a signature that's on a flagged order.
- Cleared groups are listed from the earliest on. One whose first order is already listed is skipped, and its other orders are tried as groups of their own.
- Only a leftover group's own signatures and its partner's count for it, and not others in the partner's group. The partner is chosen without regard to who signed it, so a senior's larger order can keep the group from needing higher approval, though a junior's is beside it too.
- A leftover group's heading and table have just its own orders, by date and id. Its reasons treat the partner as the first order, and give the furthest order's distance from it.
- The report has the flagged groups, then the leftover, the cleared and the recurring, and then the contracts. Each kind of group has the largest totals first, and leftover groups with equal totals go by their first order's date and id. The summary counts leftover groups only if there are some.
- Contracts that aren't honored or have an order not covered come first, and then the rest, each by id as text. A contract's heading counts and totals just its covered orders, and its lists are by date and id. With `--contracts`, the summary counts contracts even if there are none.
- Each contract is added to those in its own window, so of three that are signed ten days apart, only the middle one is added to both others. Each approver's authority is that of the day they signed their own contract.
- A blank `ceiling` or `until` is an empty cell or just spaces, so words such as "none" are refused.
- A contract with no ceiling says just `Honored.` even when its orders have used up its signer's authority. Its "Signed close to" line is there even if its approver had no authority.
- A covered order's signature clears no group. It counts for a leftover group whose partner it is, and the contract's own signature doesn't.
- Contract ids are compared as order ids are. One that has only characters that can't be seen is blank. Without `--contracts`, a `contract` column is ignored.
- These are refused: an option that's given twice, a repeated order or contract id (whatever its case), an order that cites an unknown contract, two limits for one person that start on the same day, a period that ends before it starts, an amount with a sign, an exponent, a thousands separator or more than two decimals, and orders or ceilings that add up to more than 92,233,720,368,547,758.07.
- Rows whose cells are all blank are ignored, whatever their length. Two columns may have the same name only if it isn't one that's used.
