#!/usr/bin/env python3
"""Orders under contracts are counted exactly, and take about as long as they do without them."""
import sys

from harness import audit, dates, write

ORDERS = int(sys.argv[1]) if len(sys.argv) > 1 else 1_000_000
CONTRACTS = ORDERS // 100
DATES = dates(2026, 365)


def report_under(contracts, orders, exit_code_without):
    write("contracts", contracts)
    write("orders", orders, more_columns=["contract"])
    _, without = audit(exit_code=exit_code_without)
    report, under = audit("contracts", exit_code=1)
    assert under < 4 * without, (without, under)
    return report


write("limits", ["Ann,5000,2026-01-01,", "Bea,9000000000,2026-01-01,", "Cy,990,2026-01-01,"])

# Each contract has room for all but the last of its hundred orders.
report = report_under(
    (f"C{n},Shop {n % 200},Site {n // 200},990,2026-01-01,2026-12-31,Bea,2026-01-01"
     for n in range(CONTRACTS)),
    (f"P{n}-{k},{DATES[3 * k]},SHOP {n % 200},Site {n // 200},Paper,10,Ann,C{n}"
     for k in range(100) for n in range(CONTRACTS)),
    exit_code_without=0)
assert f"Contracts: {CONTRACTS:,} (0 not honored, {CONTRACTS:,} orders not covered)\n" in report
assert report.count(": 99 orders totaling 990.00\n") == CONTRACTS
assert report.count(f"-99: 10.00 on {DATES[297]}, over the ceiling\n") == CONTRACTS

# With no ceilings and no ends, Cy's authority leaves room for just as many.
report = report_under(
    (f"C{n},Shop {n % 200},Site {n // 200},,2026-01-01,,Cy,2026-01-01" for n in range(CONTRACTS)),
    (f"P{n}-{k},{DATES[3 * k]},SHOP {n % 200},Site {n // 200},Paper,10,Ann,C{n}"
     for k in range(100) for n in range(CONTRACTS)),
    exit_code_without=0)
assert report.count(", no ceiling (from 2026-01-01)\n") == CONTRACTS
assert report.count(": 99 orders totaling 990.00\n") == CONTRACTS
assert report.count(f"-99: 10.00 on {DATES[297]}, over the signer's authority\n") == CONTRACTS

# A few orders that cite nothing are among very many covered ones, all in one window.
report = report_under(
    ["C1,Acme,,9000000000,2026-01-01,2026-12-31,Bea,2026-01-01"],
    [f"P{n},{DATES[n % 10]},Acme,Refit,Laptops,4999.99,Ann,C1" for n in range(ORDERS // 5)]
    + [f"X{n},{DATES[0]},Acme,Refit,Laptops,0.01,Ann," for n in range(1000)],
    exit_code_without=1)
assert "Leftover groups: 1 (1 needed higher approval)\n" in report, report[:300]
assert "LEFTOVER 1: 1,000 orders totaling 10.00\n  Beside P0 of CONTRACT 1:" in report
