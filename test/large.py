#!/usr/bin/env python3
"""Audits a large organization's three years of orders, in which the splits are known."""
import datetime
import os
import random
import subprocess
import sys

ORDINARY = int(sys.argv[1]) if len(sys.argv) > 1 else 100_000
SPLITS, PATTERNS, CROWD, PEOPLE, DAYS = 500, 200, 3000, 1000, 1095
rng = random.Random(1)


def date(day):
    return datetime.date(2024, 1, 1) + datetime.timedelta(day)


def write(name, header, rows):
    with open(name, "w") as file:
        file.write(header + "\n")
        file.writelines(",".join(map(str, row)) + "\n" for row in rows)


def person():
    return f"Person {rng.randrange(PEOPLE)}"


orders = []
for _ in range(ORDINARY):
    goods = rng.choice(["Paper", "Toner", "Cables", "Coffee", "Gloves"])
    orders.append((date(rng.randrange(DAYS)), f"Shop {rng.randrange(200)}",
                   f"Office {rng.randrange(50)}", goods, rng.randrange(1, 200), person()))
for split in range(SPLITS):
    day = rng.randrange(DAYS)
    for part, supplier in enumerate([f"Maker {split}", f"Cousin {split}", f"Maker {split}"]):
        orders.append((date(day + part), supplier, "Refit", f"Pumps part {part}", "4999.99", person()))
for pattern in range(PATTERNS):
    for day in range(0, DAYS, 7):
        orders.append((date(day), f"Cleaner {pattern}", "Site", "Cleaning", 4000, person()))
# The slowest case: many like orders in one window, which are never flagged and so stay in play.
for _ in range(CROWD):
    orders.append((date(rng.randrange(10)), "Depot", "Rush", "Sand bags", 10, "Chief"))
rng.shuffle(orders)

write("orders.csv", "id,date,supplier,project,description,amount,approver",
      [(f"PO-{number}", *order) for number, order in enumerate(orders)])
write("limits.csv", "approver,limit,from,until",
      [(f"Person {number}", 5000, date(day), "") for number in range(PEOPLE) for day in (0, 400, 800)]
      + [("Chief", 10_000_000, date(0), "")])
write("delegations.csv", "giver,receiver,limit,from,until",
      [(rng.choice(["Chief", person()]), person(), 9000, date(day), date(day + 20))
       for day in range(DAYS) for _ in range(5)])
write("related.csv", "supplier,related_to,reason",
      [(f"Maker {split}", f"Cousin {split}", "same owner") for split in range(SPLITS)])

run = subprocess.run(
    [os.environ["PROGRAM"], "orders.csv", "--limits", "limits.csv",
     "--delegations", "delegations.csv", "--related", "related.csv"],
    capture_output=True, text=True)
assert run.returncode == 1, (run.returncode, run.stderr)
assert f"Groups flagged: {SPLITS}\n" in run.stdout, run.stdout[:300]
assert run.stdout.count(": 3 orders totaling 14,999.97\n") == SPLITS
assert run.stdout.count(": 157 orders totaling 628,000.00\n") == PATTERNS
