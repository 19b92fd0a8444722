#!/usr/bin/env python3
"""Orders beside a huge flagged group are reported, and aren't each compared with all of it."""
import sys

from harness import audit, write

FLAGGED = int(sys.argv[1]) if len(sys.argv) > 1 else 200_000
LEFT = 2000


def audit_of(orders):
    write("orders", (f"{id},2026-03-{day:02},Acme,Refit,{description},{amount},Ann"
                     for id, day, description, amount in orders))
    return audit(exit_code=1)


write("limits", ["Ann,5000,2026-01-01,"])

# Each description has a code of its own, so no two are the same.
group = [(f"F{n}", 1 + n % 15, f"Laptops sn{n}", 100 + n % 4000) for n in range(FLAGGED)]
group.append(("Largest", 8, "Laptops", 4900))
alike = [(f"L{n}", 16, f"Laptops ln{n}", "0.07") for n in range(LEFT)]
unlike = [(f"U{n}", 16, f"Paper un{n}", "0.07") for n in range(LEFT)]

_, alone = audit_of(group)
report, beside = audit_of(group + alike + unlike)
assert "Groups flagged: 1\n" in report, report[:300]
assert "Leftover groups: 1 (1 needed higher approval)\n" in report, report[:300]
assert "LEFTOVER 1: 2,000 orders totaling 140.00\n  Beside Largest of FLAGGED 1:" in report
assert beside < 5 * alone, (alone, beside)
