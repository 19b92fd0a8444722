#!/usr/bin/env python3
"""Orders beside a huge flagged group are reported, and aren't each compared with all of it."""
import os
import resource
import subprocess
import sys

FLAGGED = int(sys.argv[1]) if len(sys.argv) > 1 else 200_000
LEFT = 2000


def audit(orders):
    """Returns the report, and the seconds of CPU time that it took."""
    with open("orders.csv", "w") as file:
        file.write("id,date,supplier,project,description,amount,approver\n")
        file.writelines(f"{id},2026-03-{day:02},Acme,Refit,{description},{amount},Ann\n"
                        for id, day, description, amount in orders)
    with open("limits.csv", "w") as file:
        file.write("approver,limit,from,until\nAnn,5000,2026-01-01,\n")
    before = resource.getrusage(resource.RUSAGE_CHILDREN).ru_utime
    run = subprocess.run([os.environ["PROGRAM"], "orders.csv", "--limits", "limits.csv"],
                         capture_output=True, text=True)
    assert run.returncode == 1, (run.returncode, run.stderr)
    return run.stdout, resource.getrusage(resource.RUSAGE_CHILDREN).ru_utime - before


# Each description has a code of its own, so no two are the same.
group = [(f"F{n}", 1 + n % 15, f"Laptops sn{n}", 100 + n % 4000) for n in range(FLAGGED)]
group.append(("Largest", 8, "Laptops", 4900))
alike = [(f"L{n}", 16, f"Laptops ln{n}", "0.07") for n in range(LEFT)]
unlike = [(f"U{n}", 16, f"Paper un{n}", "0.07") for n in range(LEFT)]

_, alone = audit(group)
report, beside = audit(group + alike + unlike)
assert "Groups flagged: 1\n" in report, report[:300]
assert "Leftover groups: 1 (1 needed higher approval)\n" in report, report[:300]
assert "LEFTOVER 1: 2,000 orders totaling 140.00\n  Beside Largest of FLAGGED 1:" in report
assert beside < 5 * alone, (alone, beside)
