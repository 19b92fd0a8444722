#!/usr/bin/env python3
"""Long standing orders that change pace are set aside, without a search for each of their orders."""
import re
import sys

from harness import audit, dates, write

SERIES = int(sys.argv[1]) if len(sys.argv) > 1 else 250
DATES = dates(2024, 1100)


def audit_on(days):
    """Audits SERIES suppliers' orders on those days."""
    write("orders", (f"{supplier}-{n:04},{DATES[day]},Dairy {supplier},Canteen,Milk,2000,Ann"
                     for supplier in range(SERIES) for n, day in enumerate(days)))
    return audit(exit_code=0)


write("limits", ["Ann,5000,2024-01-01,"])

# Every other day and then daily, with an extra order every 20 days of the second run.
days = [*range(0, 700, 2), *range(700, 1100), *range(720, 1100, 20)]
_, steady = audit_on(range(len(days)))
report, changing = audit_on(days)
assert f"Recurring patterns set aside: {2 * SERIES:,}\n" in report, report[:300]
assert report.count("  About every 2 days from 2024-01-01 to ") == SERIES
assert len(re.findall(r"  About every 1 day from \S+ to 2027-01-04\n", report)) == SERIES
# A few orders near the change fit both runs, so only the sum of the two is certain.
assert sum(map(int, re.findall(r"RECURRING \d+: (\d+) orders", report))) == 750 * SERIES
assert changing < 5 * steady, (steady, changing)
