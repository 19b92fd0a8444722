# Notes

## Open questions
None.

## Rules that must always hold
1. A group's total is the sum of its orders, exact to the cent.
2. No order is in two reported groups, leftover ones included.
3. A delegation never gives anyone more authority than its giver had that day.
4. A group that someone approved with authority for its full total is never flagged. A leftover group is never said to have needed higher approval if one of its approvers, or its partner's, had authority for the combined total.
5. Close, like orders that together exceed the authority of all who approved them are flagged, unless they're regular repeats or covered by a contract, or a contract, a pattern or an earlier group takes part of them.
6. If an order and any one close, like order that's flagged, recurring or covered together exceed its own approver's own limit, that order is in the report.
7. A row that can't be read stops the audit. It's never skipped or guessed at.
8. The orders that a contract covers never total more than its ceiling, if it has one, or than its approver could approve on the day they signed. The owner has settled that this holds even for an honest contract with no ceiling that runs for years.
9. An order that cites a contract is either covered by it, and in no other group, or named as not covered and audited like any other.
10. A contract with no ceiling never changes whether one with a ceiling is honored.
11. The groups don't change if a description's number takes another of the forms that README.md lists, or a person's or project's name takes another case, apostrophe or dash.
12. Nothing is set aside as recurring unless it meets the rules for a pattern.
13. Two runs for one thing with no pause or extra order, each a pattern alone, are both set aside unless the second starts too soon.

## Other rules
The owner has settled those marked *(settled)*.

### Reading the files
- These are refused: an option that's given twice, a repeated order or contract id, an order that cites an unknown contract, two limits for one person that start on the same day, a period that ends before it starts, an amount with a sign, an exponent, a thousands separator or more than two decimals, and orders or ceilings that add up to more than 92,233,720,368,547,758.07.
- Credits and canceled orders aren't netted off, since that could hide a split. *(settled)*
- A blank cell is empty or just spaces, so "none" as a `ceiling` or an `until` is refused. Rows whose cells are all blank are ignored, whatever their length.
- Two columns may have the same name only if it isn't one that's used. Without `--contracts`, a `contract` column isn't used.

### Comparing text
- Characters that can't be seen, such as a zero-width space, are ignored in ids, names and descriptions. A contract id that has no others is blank.
- Ids of orders and contracts are compared without regard to case, and sorted as text.
- Suppliers are compared without regard to case, accents, spaces, punctuation or signs such as ™. Their relations hold both ways, and through other suppliers.
- The projects `C++` and `C#` are one, and a contract for the project `-` is for any. In a name, the apostrophes and primes that Unicode calls letters, such as ʼ and ʻ, count as spaces. *(settled)*
- Besides numbers (even in a name such as "Formula Four"), descriptions ignore case, accents, single letters, month names and English filler such as "part" and "phase". They ignore regular English plurals and a few others, such as shelves and mice, so words that differ only in a final e or s count as one.
- The plural of a number, such as "tens", is a word. *(settled)* Only "ones" to "threes", "firsts" to "thirds" and "1sts" to "4ths" are ignored.
- A description with no words left is like only another such, so "Laptops" isn't grouped with "Part 2" or with a blank. Codes such as "pt2" count as words, and a run of Chinese or Japanese counts as one. *(settled)*
- An order's blank project matches only another blank one, so a contract that names a project doesn't cover it. *(settled)*

### Authority
- When a short limit ends, an older one with no end applies again. If that one is higher, a split within it isn't in the report at all. *(settled)*
- Delegated authority may be delegated again. *(settled)* Delegations don't add to each other or to a limit, and the giver keeps their own authority.
- The report says so if an approver had no limit in force, which also shows up a misspelled name.

### Groups
- Orders on the same day are taken in the order of their ids. Each is compared with the first of its group, so two members may be less like each other.
- A single order above its approver's authority isn't reported unless it has a partner, since it's no split.
- A flagged group doesn't reach past its first order's window. With 200 on day 0 and 4,900 on days 14 and 15, the first two are flagged, and the third is a leftover group beside the second. A senior's order can be taken in the same way. *(settled)*
- Cleared groups are listed from the earliest on, and leave out any order that's flagged, though they may name its signature. One whose first order is already listed is skipped, and its other orders are tried as groups of their own.
- A partner is chosen without regard to who signed it, and no other signature in its group counts. So a senior's larger order can keep a leftover group from needing higher approval, though a junior's is beside it too.

### Recurring patterns
- Orders are for the same thing if they have the same project, the same or related suppliers, and the same words, apart from words with digits in them. So a monthly split into "Laptops" and "Laptop docks" is two patterns, since two honest standing orders look the same. *(settled)*
- A pattern's pace is the median of its first nine intervals, or the longer of the middle two. An order is on time within two days or a fifth of that pace, whichever is more. A pattern begins and ends with an interval that's on time.
- A pattern may have one pause or extra order for every three of its own. A pause may miss up to two orders. An extra order is one for the same thing, between the pattern's first and last, that no contract covers.
- A pause of one and a half paces or more starts a new stretch, and a pattern needs three orders for each stretch. So two regular orders for the same thing are grouped unless they're about evenly spaced, as on the 1st and the 13th or 15th. That goes for deliveries every Tuesday and Thursday, and for monthly rents of "Unit 1" and "Unit 2". *(settled)*
- The search starts from the pace of the next ten orders for the same thing, however much later they come. So extra orders early on can make a pattern start later, or go unrecognized.
- **A pattern may take any order that has its words and about its amount, and is on time,** even part of a split. That can happen before its first order, after its last, in a pause, in place of one that's further from the beat, or between two orders at a pace under a week. So steady installments are a pattern however near the limit each is, such as 4,900 a day for eight weeks, or on the 1st, 8th and 15th of every month. *(settled)*
- Of two orders that are on time for one beat, the pattern takes the one nearer the pace, and then the one nearer in amount. So at a pace under six days, uneven repeat orders can leave extra ones.
- Orders for one thing are divided where one pattern can end and the very next order begin another, even at the same pace, if that sets more of them aside. Otherwise a pattern runs on as far as it can. The next can't start sooner than an order would be on time at the faster of the two paces, and an order that fits both may go to either.
- **One extra order beside a pattern is a leftover group, unless it can end one pattern or begin the next.** That happens in a frequent or uneven standing order, and the order is then set aside. *(settled)* Several extra orders may be flagged or cleared with each other, but never with the pattern's.

### Contracts
- Each contract is added to those in its own window, so of three that are signed ten days apart, only the middle one is added to both others.
- A contract with no ceiling says just `Honored.` even when its orders have used up its signer's authority. Its "Signed close to" line is there even if its approver had no authority.

### The report
- Each kind of group has the largest totals first, and leftover groups with equal totals go by their first order's date and id. Contracts that aren't honored or have an order not covered come first, and then the rest, each by id.
- The summary counts leftover groups only if there are some. With `--contracts`, it counts contracts even if there are none.
- A leftover group's heading and table have just its own orders, by date and id. Its reasons treat the partner as the first order, and give the furthest order's distance from it.
- A contract's heading counts and totals just its covered orders, and its lists are by date and id.
