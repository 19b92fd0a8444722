#!/usr/bin/env python3
"""Audits a large organization's three years of orders, in which the splits are known."""
import random
import sys

from harness import audit, dates, write

ORDINARY = int(sys.argv[1]) if len(sys.argv) > 1 else 100_000
SPLITS, PATTERNS, CROWD, PEOPLE, DAYS = 500, 200, 3000, 1000, 1095
DATES = dates(2024, DAYS + 20)
rng = random.Random(1)


def person():
    return f"Person {rng.randrange(PEOPLE)}"


orders = []
for _ in range(ORDINARY):
    goods = rng.choice(["Paper", "Toner", "Cables", "Coffee", "Gloves"])
    orders.append(f"{DATES[rng.randrange(DAYS)]},Shop {rng.randrange(200)},"
                  f"Office {rng.randrange(50)},{goods},{rng.randrange(1, 200)},{person()}")
for split in range(SPLITS):
    day = rng.randrange(DAYS)
    for part, supplier in enumerate([f"Maker {split}", f"Cousin {split}", f"Maker {split}"]):
        orders.append(f"{DATES[day + part]},{supplier},Refit,Pumps part {part},4999.99,{person()}")
for pattern in range(PATTERNS):
    for day in range(0, DAYS, 7):
        orders.append(f"{DATES[day]},Cleaner {pattern},Site,Cleaning,4000,{person()}")
# The slowest case: many like orders in one window, which are never flagged and so stay in play.
for _ in range(CROWD):
    orders.append(f"{DATES[rng.randrange(10)]},Depot,Rush,Sand bags,10,Chief")
rng.shuffle(orders)

write("orders", (f"PO-{number},{order}" for number, order in enumerate(orders)))
write("limits",
      [f"Person {number},5000,{DATES[day]}," for number in range(PEOPLE) for day in (0, 400, 800)]
      + [f"Chief,10000000,{DATES[0]},"])
write("delegations",
      (f"{rng.choice(['Chief', person()])},{person()},9000,{DATES[day]},{DATES[day + 20]}"
       for day in range(DAYS) for _ in range(5)))
write("related", (f"Maker {split},Cousin {split},same owner" for split in range(SPLITS)))

report, _ = audit("delegations", "related", exit_code=1)
assert f"Groups flagged: {SPLITS}\n" in report, report[:300]
assert report.count(": 3 orders totaling 14,999.97\n") == SPLITS
assert report.count(": 157 orders totaling 628,000.00\n") == PATTERNS
