# Notes

## Open questions
SPEC.md is a short brief, so these were decided without the owner.

1. **Does one senior signature clear a group that several people approved?** Here it does, since such a group is "never flagged". But then a small senior order can shelter a junior's large ones, so the report lists the group as cleared, with every signature, for the auditor to judge.
2. **Must a group's suppliers be the same or related?** Here they must. A purchase that's divided among suppliers with no known tie isn't found.
3. **May delegated authority be delegated again?** Here it may, and it can only shrink along the way.
4. **What follows a limit that ends?** Of a person's limits that cover a day, the one that started last applies. So when a short one ends, an older one with no end applies again.
5. **Are credits and canceled orders netted off?** No. A negative amount is refused, since netting it could hide a split.

## Rules that must always hold
1. A group's total is the sum of its orders, exact to the cent.
2. No order is in two reported groups.
3. A delegation never gives anyone more authority than its giver had that day.
4. A group that someone approved with authority for its full total is never flagged.
5. Close, like orders that together exceed the authority of all who approved them are flagged, unless they're regular repeats.
6. A row that can't be read stops the audit. It's never skipped or guessed at.
