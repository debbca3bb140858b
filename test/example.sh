#!/bin/sh
# Runs the README's example through the built program.
set -eu

example=$(dirname "$0")/../example
code=0
"$PROGRAM" --channels "$example/channels.csv" --plan "$example/plan.csv" \
  --zeros "$example/zeros.csv" --required-samples 5 --max-gap 1.5 "$example/samples.csv" \
  > report.txt || code=$?
diff "$example/report.txt" report.txt
test "$code" = 1
