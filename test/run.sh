#!/bin/sh
# Runs README.md's examples through the built program, $PROGRAM, in an empty folder.
set -eu
example=$(dirname "$0")/../example

code=0
"$PROGRAM" "$example/orders.csv" --limits "$example/limits.csv" \
  --delegations "$example/delegations.csv" --related "$example/related.csv" > report || code=$?
test "$code" = 1
diff "$example/report.txt" report

code=0
"$PROGRAM" "$example/contract_orders.csv" --limits "$example/limits.csv" \
  --contracts "$example/contracts.csv" > report || code=$?
test "$code" = 1
diff "$example/contract_report.txt" report

"$PROGRAM" --help | grep -q usage
