#!/usr/bin/env python3
"""Long standing orders that change pace are set aside, without a search for each of their orders."""
import datetime
import os
import re
import resource
import subprocess
import sys

SERIES = int(sys.argv[1]) if len(sys.argv) > 1 else 250
DATES = [datetime.date(2024, 1, 1) + datetime.timedelta(day) for day in range(1100)]


def audit(days):
    """Returns the report of SERIES suppliers' orders on those days, and its seconds of CPU time."""
    with open("orders.csv", "w") as file:
        file.write("id,date,supplier,project,description,amount,approver\n")
        file.writelines(f"{supplier}-{n:04},{DATES[day]},Dairy {supplier},Canteen,Milk,2000,Ann\n"
                        for supplier in range(SERIES) for n, day in enumerate(days))
    with open("limits.csv", "w") as file:
        file.write("approver,limit,from,until\nAnn,5000,2024-01-01,\n")
    before = resource.getrusage(resource.RUSAGE_CHILDREN).ru_utime
    run = subprocess.run([os.environ["PROGRAM"], "orders.csv", "--limits", "limits.csv"],
                         capture_output=True, text=True)
    assert run.returncode == 0, (run.returncode, run.stderr, run.stdout[:300])
    return run.stdout, resource.getrusage(resource.RUSAGE_CHILDREN).ru_utime - before


# Every other day and then daily, with an extra order every 20 days of the second run.
days = [*range(0, 700, 2), *range(700, 1100), *range(720, 1100, 20)]
_, steady = audit(range(len(days)))
report, changing = audit(days)
assert f"Recurring patterns set aside: {2 * SERIES:,}\n" in report, report[:300]
assert report.count("  About every 2 days from 2024-01-01 to ") == SERIES
assert len(re.findall(r"  About every 1 day from \S+ to 2027-01-04\n", report)) == SERIES
# A few orders near the change fit both runs, so only the sum of the two is certain.
assert sum(map(int, re.findall(r"RECURRING \d+: (\d+) orders", report))) == 750 * SERIES
assert changing < 5 * steady, (steady, changing)
