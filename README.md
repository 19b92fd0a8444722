# splitcheck

splitcheck helps an auditor find purchases that were divided into smaller orders so that no senior had to sign them. It reads purchase orders and tables of who could approve what, and reports each group of orders whose total needed higher approval. A flag is a lead to follow up, and not proof of intent.

## Try it
From this folder, build the program and run it on the example files:

    stet build
    tmp/main example/orders.csv --limits example/limits.csv \
      --delegations example/delegations.csv --related example/related.csv

The report begins like this, and [example/report.txt](example/report.txt) has all of it:

    Checked 14 orders.
    Groups flagged: 2
    Groups cleared by a delegation or a senior signature: 1
    Recurring patterns set aside: 1

    FLAGGED 1: 3 orders totaling 12,150.49
      That is 7,150.49 more than any of its approvers could approve.
        Order   Date          Amount  Approver  Authority  Supplier      Description
        PO-121  2026-03-02  4,950.00  Ann Lee    5,000.00  Acme Ltd      Laptops, part 1
        PO-122  2026-03-03  4,899.99  Ann Lee    5,000.00  Apex Trading  Laptops, part 2
        PO-124  2026-03-06  2,300.50  Ann Lee    5,000.00  ACME Ltd.     Laptop docks
      Authority held that day:
        PO-121, PO-122, PO-124: Ann Lee's own limit of 5,000.00 (from 2025-01-01)
      Grouped because:
        Time: 4 days from first to last (the window is 14 days)
        Project: Sales refit, for every order
        Description: each is at least 66% like that of PO-121 (50% is needed)
        Supplier: Acme Ltd is related to Apex Trading (same bank account)

Ann Lee may approve 5,000. Each of these orders is under that, but together they come to 12,150.49, and the two suppliers share a bank account.

## Reading the report
After the summary come five kinds of section, in this order:

| Section | What it means |
|-|-|
| FLAGGED | These orders look like one purchase, and none of their approvers had authority for the total. |
| LEFTOVER | These orders look like the rest of a purchase, of which one order, their *partner*, is in a FLAGGED, RECURRING or CONTRACT section. The section says whether they and the partner together needed higher approval. |
| CLEARED | These orders look like one purchase that's above an approver's own limit, but a delegation or a senior's signature covered the total. |
| RECURRING | These orders are a *pattern* of regular repeats, such as weekly cleaning, so they're set aside. |
| CONTRACT | This contract is *honored* if it was properly signed. It then *covers* the orders that fit its terms, and those are set aside. |

The exit code is 1 if a group is flagged, a leftover group needed higher approval, a contract isn't honored or an order isn't covered by the one that it cites. Otherwise it's 0, but the other sections are still worth reading (see [Limits](#limits)). The code is 2 for bad input or options, and 3 if the report couldn't be written.

## The files
The files are UTF-8 CSV with a header, and other columns are ignored. Dates look like 2026-03-31, and both ends of a period count. Amounts look like 1234.50, and are all in one currency.

| File | Columns | May be blank |
|-|-|-|
| orders | id, date, supplier, project, description, amount, approver, and with `--contracts`, contract | project, description, contract |
| `--limits` | approver, limit, from, until | until, for no end |
| `--delegations` (optional) | giver, receiver, limit, from, until | limit, for all that the giver has |
| `--related` (optional) | supplier, related_to, reason | reason |
| `--contracts` (optional) | id, supplier, project, ceiling, from, until, approver, signed | project, for any; ceiling, for no total; until, for no end |

People and projects are compared without regard to case or extra spaces, and each punctuation mark or symbol counts as a space. So `P-100` and `P 100` are one project, `P100` is another, and a project of `-` is blank. Accents count, but İ, I, ı and i are one letter. A supplier or a person whose name has no letter or digit, such as `-` or `???`, is refused as blank.

Descriptions ignore numbers that are written in digits, as the English words from zero to ninety, hundred, thousand and million, as their ordinals ("fifth" or "5th"), or as the Roman numerals I to XXXIX.

## How it decides
1. **A person's authority** on a day is their own limit or their best delegation, whichever is more. Of their limits that cover the day, the one that started last applies, and with none it's zero. A delegation gives the lesser of its limit and what its giver had that day.
2. **Recurring patterns are set aside,** after any orders that a [contract](#contracts) covers. A pattern is four or more orders for the same thing, over at least eight weeks, at a steady pace, each within 20% of the last one's amount. A pair of orders that's repeated after a longer wait isn't one. A standing order that changes its pace is two patterns, unless the second starts sooner than an order would be on time at the faster pace.
3. **A group** is an order and all the later ones that have the same project, the same or a related supplier and a like description, within 14 days of it (`--window DAYS`). Descriptions are alike if they share 50% of their words (`--similarity PERCENT`, where 0 ignores them).
4. **A group of two or more is flagged** unless one of its approvers had authority for the whole total on the day they signed, or it's part of a larger group that had such a signature. Groups are tried from the earliest order on, and an order goes to the first one that flags it. It then counts in no later group, and nor does its signature, except as a partner.
5. **A group is listed as cleared** if it wasn't flagged, but its total is above the own limit of one of its approvers.
6. **An order that's in none of those is given a partner**, if a flagged, recurring or covered order has the same project, the same or a related supplier and a like description, within the window before or after it. Of several, that's the largest, then the nearest in days, then the first by date and id. The partner stays in its own group.
7. **A leftover group** is all the orders with the same partner, even if there's just one. It's listed if they and the partner together exceed the own limit of any of their approvers. It needed higher approval if none of those approvers had authority for that combined total on the day they signed.

[NOTES.md](NOTES.md) has the finer rules.

## Contracts
Orders under a contract that a senior signed look like splits. With `--contracts`, each order is checked against the contract that it cites:

    tmp/main example/contract_orders.csv --limits example/limits.csv \
      --contracts example/contracts.csv

That prints [example/contract_report.txt](example/contract_report.txt), which has a section for every contract:

    CONTRACT 1: 3 orders totaling 7,800.00
      C-1 with Dale Dairy, up to 10,000.00 (2026-01-01 to 2026-12-31)
      Project: any
      Bea Ortiz signed it on 2025-12-15 with authority for 50,000.00.
      Authority held that day: Bea Ortiz's own limit of 50,000.00 (from 2025-01-01)
      Honored, with 2,200.00 left.
      Orders: PO-201, PO-202, PO-203
      Not covered:
        PO-204: 2,600.00 on 2026-04-06, over the ceiling

Two contracts are *close* if they have the same or a related supplier and the same project, and were signed within the window of each other. A blank project matches any.

1. **A contract with a ceiling is honored** if its approver had authority for its ceiling on the day they signed, and it isn't itself part of a split. To check that, its ceiling is added to those of all close contracts, honored or not. One of their approvers, or its own, must have had authority for the sum on the day they signed. Contracts with no ceiling play no part in this, and a ceiling of 0.00 is still a ceiling.
2. **A contract with a blank `ceiling`** only fixes prices. It's honored if its approver had some authority, above 0.00, on the day they signed, and no other contract of any kind is close to it. A line such as `Signed close to C-2, C-3.` names any that are. It covers no more in total than its approver could approve that day, or a junior could hide a split of any size by leaving a ceiling blank.
3. **A contract with a blank `until`** runs until someone gives notice, so no order is too late for it. Its period is shown as `(from 2026-01-01)`. The `until` and `ceiling` columns must be there even if they're blank.
4. **An order is covered** in full, whoever approved it, unless one of these reasons applies, and the first that does is given: `contract not honored`, `another supplier` (even a related one), `another project`, `outside its period`, `before it was signed`, `over the ceiling`, or with no ceiling, `over the signer's authority`. Orders are taken by date and then id, so a later, smaller one may still fit.
5. **Covered orders are set aside.** They join no other group and their signatures clear none. One can be a leftover group's partner, and then its own signature counts, but the contract's doesn't. Orders that aren't covered are named, and audited like any others.

## Limits
**These can go unflagged, with exit code 0:**
- One senior signature clears a group, even on an order for 1.00.
- Steady installments are set aside as recurring, and a pattern's approvers and growth aren't checked.
- An extra order can be set aside in a frequent or uneven standing order, which is then listed as two patterns. Among Monday and Thursday orders, one of about their amount was set aside in 111 of 200 tries.
- When a contract, a pattern or another group takes part of a split, the rest can be in no section, since a partner is just one order, and never a cleared one. With a limit of 5,000, an order of 4,000 beside five covered orders of 1,000 isn't mentioned.
- Contracts that were signed more than a window apart each cover their own orders, even on one day. A contract also outlasts the delegation that it was signed under.
- Suppliers with no listed tie are never grouped, even "Acme Ltd" and "Acme Limited", or names with look-alike letters such as a Cyrillic "е" for a Latin "e". But suppliers `10-234` and `102-34` are one, so a contract with either covers both.
- A number in another form, such as "dozen", "billion", "XL" or "quatre", counts as a word, so it can keep two orders apart.
- Two stray quotes in a file can join two rows into one.

**Honest orders can be flagged, or left over:**
- A standing order can go unrecognized if its weekday varies, if it stops for school holidays, or if irregular orders follow a short run.
- Pauses, extra orders or several changes can hide a change of pace. That's likeliest if a pause or an extra order is within ten orders of the change, if a run only just qualifies, or if a short run lies between two changes.
- `n/a` as a related supplier ties together all the others that name it.
- A contract with no ceiling that runs for years will use up its signer's authority, and its later orders then aren't covered.

**A million orders take about 7 seconds and 1 GB,** with or without 10,000 contracts. Some files take longer:
- Time grows with the square of the orders that share a project, a supplier and a window. 20,000 of those take about 8 seconds, and a year's 100,000 orders from one supplier with no project take about 20.
- Time also grows with the length of descriptions. Those 100,000 orders take about five times as long with 15 words each as with 3.
- Delegations are worked out again for each day, so 20,000 that are all in force for three years take about 40 seconds.
- Looking for changes of pace can triple the time, if nearly all the orders are in long, uneven runs.
- Thousands of contracts that are close to each other are slow, since each one's section names all the rest.

## What's proved and what's tested
A proved rule holds for every input, and a tested one has only been tried on some. `stet prove` checks the first kind, and `stet test --scripts` the second.

The proofs start from the records as they were read, and end at the values that go into the report. They cover a run that finishes, and don't say that it will. Nor do they put every order of a split in the report, as [Limits](#limits) explains. Below, a *cluster* is two or more orders that each have the first one's project, the same or a related supplier and a like description, and are within the window after it.

**These are proved of groups:**
- Each group's total is exactly the sum of its orders.
- No order is in two groups, whether flagged, leftover, cleared or recurring, and a covered order is in none. For recurring patterns, that's because it's checked at run time as each is added.
- A flagged or cleared group is a cluster. Any later order that could join it is in it, in another group or covered.
- No flagged group has an order whose approver had authority, that day, for the group's total.
- At least one order of every cluster is flagged, recurring or covered, unless it's all or part of an approved cluster. That's one with no covered order, whose total one of its approvers had authority for. It's only tested that the signature has to cover every order that could join it.
- If a cluster exceeds the own limit of any of its approvers, at least one of its orders is flagged, cleared, recurring or covered, whoever else signed.
- An order is in a group or covered if it and any one close, like order that's flagged, recurring or covered together exceed its approver's own limit.
- A cleared group is above the own limit of one of its approvers, and the signature that it names had authority for a group that held all of its orders.
- A leftover group is exactly the orders that have its partner and aren't flagged, cleared, recurring or covered. The partner is the largest close, like order that's flagged, recurring or covered, and then the nearest. Together they exceed the own limit of one of their approvers.
- A leftover group needed higher approval exactly if neither its approvers nor the partner's had authority, on the day they signed, for the combined total.
- What's set aside as recurring is four or more orders for the same thing, over eight weeks or more. Each is within 20% of the last one's amount, and is on time at the reported pace or follows a pause. There's at most one pause or extra order for every three, where covered orders don't count. Between missed orders they come in stretches of three or more, on average.

**These are proved of contracts:**
- A contract is honored exactly if it meets the conditions above for its kind. Just the contracts that those name are added to it, or if it has no ceiling, counted as close to it.
- Adding or removing contracts with no ceiling never changes whether one with a ceiling is honored.
- The orders that a contract covers never total more than its ceiling, if it has one, or than its approver could approve on the day they signed.
- Each order that cites a contract is either covered or given the first reason that applies. It's only over the ceiling, or over the signer's authority, if it doesn't fit with the covered orders before it, by date and id. What's proved of groups holds for an order that isn't covered as for any other.

**These are proved of authority:**
- A person's own limit is that of the row which started last, of all the table's rows that have their name and cover the day. With no such row, it's zero.
- Delegated authority traces back to such a row, through delegations in force that day. It's never more than a cap or any giver's authority along the way, and each delegation in force gives its receiver at least the lesser of its cap and what its giver had.

**These are proved of the report:**
- As many sections of each kind are made as there are groups, and one for each contract. A group's section is made from a count and a total that agree with its orders. A flagged total is above each of their approvers' authority, and a cleared one is within its signer's.
- A table's cells have a row for each order that it's given, with that order's id, amount, approver and authority.
- No report is written once a row has been refused. The exit code is 1 only if a group was flagged, a leftover one needed higher approval, a contract isn't honored or an order isn't covered, and 0 only if none of those is so.

**These are only tested:**
- The step from those values to text is tested by reading back the reports of 600 drawn offices, 400 of them with contracts, line by line against a plain model. That covers the figures, the summary, the sentences (even the one that says whether a leftover group needed higher approval), the order and titles of the sections, the table in each, the naming of a partner's section, and a contract's heading, terms, remainder and lists.
- Flagged and cleared groups are compared with the model, and known splits are looked for among 135,000 orders. That checks which group gets an order that could join two, which signature is named if there are several, that what's left of a larger approved group isn't flagged, and that a recurring order's signature clears nothing.
- Leftover groups are compared with the model too. That checks that a tie between partners goes to the first by date and id, and that a group is listed when it exceeds only another approver's limit, or only with several of its orders.
- The search for patterns is tried on drawn orders, some with a split planted among them. That checks that regular orders are recognized, that a pattern's pace is its median, that it begins and ends on time, that two patterns for one thing keep apart, and that both sides of a change of pace are set aside.
- Drawn offices are audited with and without their covered orders, to check that the others are flagged, cleared and set aside in the same way.
- Reading the files and the options is tested by examples. That includes which cells are blank, finding the contract that an id names, handing the records to the audit, and refusing each kind of bad row.
- The proofs take as given which spellings are one name, which words of a description count, and which suppliers are related. Those have tests of their own.
