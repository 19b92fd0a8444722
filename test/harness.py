"""Writes the auditor's tables in the current folder, and runs the built program on them."""
import collections
import datetime
import os
import resource
import subprocess

HEADERS = {
    "orders": "id,date,supplier,project,description,amount,approver",
    "limits": "approver,limit,from,until",
    "delegations": "giver,receiver,limit,from,until",
    "related": "supplier,related_to,reason",
    "contracts": "id,supplier,project,ceiling,from,until,approver,signed",
}

Run = collections.namedtuple("Run", "report cpu_seconds")


def dates(year, count):
    """The first `count` days from the start of that year."""
    return [datetime.date(year, 1, 1) + datetime.timedelta(day) for day in range(count)]


def write(table, rows, more_columns=()):
    """Each row is a line of CSV."""
    with open(f"{table}.csv", "w") as file:
        file.write(",".join([HEADERS[table], *more_columns]) + "\n")
        file.writelines(row + "\n" for row in rows)


def audit(*more_tables, exit_code):
    """Audits the orders under the limits and `more_tables`, and expects that exit code."""
    command = [os.environ["PROGRAM"], "orders.csv"]
    for table in ["limits", *more_tables]:
        command += [f"--{table}", f"{table}.csv"]
    before = resource.getrusage(resource.RUSAGE_CHILDREN).ru_utime
    run = subprocess.run(command, capture_output=True, text=True)
    cpu_seconds = resource.getrusage(resource.RUSAGE_CHILDREN).ru_utime - before
    assert (run.returncode, run.stderr) == (exit_code, ""), (run.returncode, run.stderr, run.stdout[:300])
    return Run(run.stdout, cpu_seconds)
