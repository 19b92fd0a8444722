# splitcheck

Finds purchase orders that may have been divided to stay under an approval limit. It reports each group whose total needed higher approval, with its orders, the authority held that day and the reasons for grouping them. A flag is a lead for an auditor, and not proof of intent.

    stet build    # writes tmp/main
    tmp/main example/orders.csv --limits example/limits.csv \
      --delegations example/delegations.csv --related example/related.csv

That prints [example/report.txt](example/report.txt), which has the flagged groups, then the leftover, the cleared and the recurring, and then any contracts. The exit code is 1 if a group is flagged, a leftover group needed higher approval, a contract isn't honored or an order isn't covered by the one that it cites, and otherwise 0. It's 2 for bad input or options, and 3 if the report couldn't be written.

**Exit code 0 still leaves the other sections to be read.** A small senior order can clear a split, and steady installments are set aside as recurring, so look through the LEFTOVER, CLEARED, RECURRING and CONTRACT sections too.

## The files
They're UTF-8 CSV with a header, and other columns are ignored. Dates look like 2026-03-31, and both ends of a period count. Amounts look like 1234.50, all in one currency.

| File | Columns | May be blank |
|-|-|-|
| orders | id, date, supplier, project, description, amount, approver, and with `--contracts`, contract | project, description, contract |
| `--limits` | approver, limit, from, until | until, for no end |
| `--delegations` (optional) | giver, receiver, limit, from, until | limit, for all that the giver has |
| `--related` (optional) | supplier, related_to, reason | reason |
| `--contracts` (optional) | id, supplier, project, ceiling, from, until, approver, signed | project, for any; ceiling, for no total; until, for no end |

A supplier or a person whose name has no letter or digit, such as `-` or `???`, is refused as blank.

People and projects are compared without regard to case or extra spaces, and each punctuation mark or symbol counts as a space. So `P-100` and `P 100` are one project, `P100` is another, and a project of `-` is blank. Accents count, but İ, I, ı and i are one letter.

"Acme Ltd" and "Acme Limited" are different suppliers until they're listed as related. So are names with look-alike letters, such as a Cyrillic "е" for a Latin "e".

Descriptions ignore numbers that are written in digits, as the English words from zero to ninety, hundred, thousand and million, as their ordinals ("fifth" or "5th"), or as the Roman numerals I to XXXIX. **Any other number is a word,** such as "dozen", "billion", "XL" or "quatre", so it can keep two orders apart.

## How it decides
1. **Authority** on a day is a person's own limit or their best delegation, whichever is more. A delegation gives the lesser of its limit and what its giver had that day.
2. **Recurring patterns** are set aside and listed, after any orders that a [contract](#contracts) covers. A pattern is four or more orders for the same thing, over at least eight weeks, at a steady pace, each within 20% of the last one's amount. A pair of orders that's repeated after a longer wait isn't one.
3. **A group** is an order and all the later ones that have the same project, the same or a related supplier and a like description, within 14 days of it (`--window DAYS`). Descriptions are alike if they share 50% of their words (`--similarity PERCENT`, where 0 ignores them).
4. **A group of two or more is flagged** unless one of its approvers had authority for the whole total on the day they signed, or it's part of a larger group that had such a signature. Groups are tried from the earliest order on, and an order goes to the first one that flags it. It then counts in no later group, and nor does its signature, except as a partner (below).
5. **A group is listed as cleared** if it wasn't flagged, but its total is above the own limit of one of its approvers.
6. **An order that's in none of those is given a partner**, if a flagged, recurring or covered order has the same project, the same or a related supplier and a like description, within the window before or after it. Of several, that's the largest, then the nearest in days, then the first by date and id. The partner stays in its own group.
7. **A leftover group** is all the orders with the same partner, even if there's just one. It's listed if they and the partner together exceed the own limit of any of their approvers. It needed higher approval if none of those approvers had authority for that combined total on the day they signed.

**A standing order may change its pace,** to faster or slower. Two runs for one thing that are each a pattern alone are both set aside, unless the second starts sooner than an order would be on time at the faster pace. **Pauses or extra orders can still defeat this, and so can several changes,** and then some honest orders are flagged or left over. It's likeliest if a pause or an extra order is within ten orders of the change, if a run only just qualifies, or if a short run lies between two changes.

NOTES.md has the finer rules.

A million orders take about 7 seconds and 1 GB. Time grows with the square of the orders that share a project, a supplier and a window: 20,000 of those take about 8 seconds, and a year's 100,000 orders from one supplier with no project about 20. Delegations are worked out again for each day, so 20,000 that are all in force for three years take about 40. Looking for changes of pace can triple the time, if nearly all the orders are in long, uneven runs. A million orders under 10,000 contracts take about as long as a million without them, unless thousands of the contracts are close to each other, since each one's section then names all the rest.

## Contracts
Orders under a contract that a senior signed look like splits. With `--contracts`, each order is checked against the contract that it cites.

    tmp/main example/contract_orders.csv --limits example/limits.csv \
      --contracts example/contracts.csv

That prints [example/contract_report.txt](example/contract_report.txt). Every contract has a section, and those with something wrong come first:

    CONTRACT 1: 3 orders totaling 7,800.00
      C-1 with Dale Dairy, up to 10,000.00 (2026-01-01 to 2026-12-31)
      Project: any
      Bea Ortiz signed it on 2025-12-15 with authority for 50,000.00.
      Authority held that day: Bea Ortiz's own limit of 50,000.00 (from 2025-01-01)
      Honored, with 2,200.00 left.
      Orders: PO-201, PO-202, PO-203
      Not covered:
        PO-204: 2,600.00 on 2026-04-06, over the ceiling

1. **A contract with a ceiling is honored** if its approver had authority for its ceiling on the day they signed, and it isn't itself split. For that, its ceiling is added to those of all other close contracts, honored or not: those with the same or a related supplier and the same project (a blank matches any), signed within the window before or after it. One of their approvers, or its own, must have had authority for the sum on the day they signed.
2. **An order is covered** in full, whoever approved it, unless one of these applies, and the first that does is given: `contract not honored`, `another supplier` (even a related one), `another project`, `outside its period`, `before it was signed`, `over the ceiling`, or with no ceiling, `over the signer's authority`. Orders are taken by date and then id, so a later, smaller one may still fit.
3. **Covered orders are set aside.** They join no other group and their signatures clear none, but one can be a leftover group's partner. The contract's own signature doesn't count there. Orders that aren't covered are named, and audited like any others.

**A purchase that's divided between contracts signed more than a window apart isn't flagged.** Each contract is honored by itself, and covers its own orders, even if they're placed on the same day.

### No ceiling or no end
Either cell may be blank, or both, but the columns must still be there.

**A blank `until`** means that the contract runs until someone gives notice, so no order is too late for it. Its period is given as `(from 2026-01-01)`.

**A blank `ceiling`** means that the contract only fixes prices. A ceiling of 0.00 is still a ceiling.
- It's honored if its approver had some authority, above 0.00, on the day they signed, and no other contract is close to it, since they couldn't be added up. It doesn't matter whether the other has a ceiling or is honored. A line such as `Signed close to C-2, C-3.` names them.
- **It still covers no more than its approver could approve on the day they signed.** An order that would take its covered total past that is `over the signer's authority`. Otherwise a junior could hide a split of any size by leaving a ceiling blank.
- A contract that has a ceiling is judged as if those with none weren't there. They aren't in its sum, and their approvers' authority doesn't count for it.

## What's proved and what's tested
The proofs start from the records as they were read, and end at the values that go into the report. They cover a run that finishes, and don't say that it will. Below, a *cluster* is two or more orders that each have the first one's project, the same or a related supplier and a like description, and are within the window after it.

**Groups, proved:**
- Each group's total is exactly the sum of its orders.
- No order is in two groups, whether flagged, leftover, cleared or recurring, and a covered order is in none. For recurring patterns, that's because it's checked at run time as each is added.
- A flagged or cleared group is a cluster. Any later order that could join it is in it, in another group or covered.
- No flagged group has an order whose approver had authority, that day, for the group's total.
- At least one order of every cluster is flagged, recurring or covered, unless it's all or part of an approved cluster. That's one with no covered order, whose total one of its approvers had authority for. It's only tested that the signature has to cover every order that could join it.
- If a cluster exceeds the own limit of any of its approvers, at least one of its orders is flagged, cleared, recurring or covered, whoever else signed.
- An order is in a group or covered if it and any one close, like order that's flagged, recurring or covered together exceed its approver's own limit.
- A cleared group is above the own limit of one of its approvers, and the signature that it names had authority for a group that held all of its orders.
- A leftover group is exactly the orders that have its partner and aren't flagged, cleared, recurring or covered. The partner is the largest close, like order that's flagged, recurring or covered, and then the nearest. Together they exceed the own limit of one of their approvers.
- A leftover group needed higher approval exactly if neither its approvers nor the partner's had authority, on the day they signed, for the combined total.
- What's set aside as recurring is four or more orders for the same thing, over eight weeks or more. Each is within 20% of the last one's amount, and is on time at the reported pace or follows a pause. There's at most one pause or extra order for every three, where covered orders don't count. Between missed orders they come in stretches of three or more, on average.

**Those rules don't put every order of a split in the report.** When a contract, a pattern or another group takes part of a split, the rest can be in no section, and the exit code can be 0. That's because a partner is just one order, and never a cleared one. With a limit of 5,000, an order of 4,000 beside five covered orders of 1,000 isn't mentioned.

**Contracts, proved:**
- A contract is honored exactly if it meets the conditions above for its kind. Just the contracts that those name are added to it, or if it has no ceiling, counted as close to it.
- Adding or removing contracts with no ceiling never changes whether one with a ceiling is honored.
- The orders that a contract covers never total more than its ceiling, if it has one, or than its approver could approve on the day they signed.
- Each order that cites a contract is either covered or given the first reason that applies. It's only over the ceiling, or over the signer's authority, if it doesn't fit with the covered orders before it, by date and id. What's proved of groups holds for an order that isn't covered as for any other.

**Authority, proved:**
- A person's own limit is that of the row which started last, of all the table's rows that have their name and cover the day. With no such row, it's zero.
- Delegated authority traces back to such a row, through delegations in force that day. It's never more than a cap or any giver's authority along the way, and each delegation in force gives its receiver at least the lesser of its cap and what its giver had.

**The report, proved:**
- As many sections of each kind are made as there are groups, and one for each contract. A group's section is made from a count and a total that agree with its orders. A flagged total is above each of their approvers' authority, and a cleared one is within its signer's.
- A table's cells have a row for each order that it's given, with that order's id, amount, approver and authority.
- No report is written once a row has been refused. The exit code is 1 only if a group was flagged, a leftover one needed higher approval, a contract isn't honored or an order isn't covered, and 0 only if none of those is so.

**Only tested:**
- Turning those values into text: the figures, the summary, the sentences (even the one that says whether a leftover group needed higher approval), putting a group's table in its section, naming a partner's section, a contract's heading, its terms, what's left of it and its lists of orders and of other contracts, and sorting and joining the sections. The reports of 600 drawn offices, 400 of them with contracts, are read back, line by line, against a plain model.
- Which group gets an order that could join two, which signature is named if there are several, that what's left of a larger approved group isn't flagged, and that a recurring order's signature clears nothing. Flagged and cleared groups are compared with the model, and known splits are looked for among 135,000 orders.
- That a tie between partners goes to the first by date and id, and that a leftover group is listed when it exceeds only another approver's limit, or only with several of its orders. Leftover groups are compared with the model too.
- That regular orders are recognized, that a pattern's pace is its median, that it begins and ends on time, that two patterns for one thing keep apart, and that both sides of a change of pace are set aside. These are tried on drawn orders, some with a split planted among them. NOTES.md says where a pattern can still take part of a split.
- That orders which aren't covered are flagged, cleared and set aside just as if the covered ones weren't there. Drawn offices are audited both ways.
- That a table in which every contract has a ceiling and an end gives the same report as before either could be blank. The tests of those reports are unchanged.
- Reading the files and the options, including which cells are blank, finding the contract that an id names, handing them to the audit, and refusing each kind of bad row.
- Which spellings are one name, which words of a description count, and which suppliers are related. The proofs take those as given.
