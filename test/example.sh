#!/bin/sh
# Runs the built program on the survey in example/, and compares its report.
set -e
example=$(dirname "$0")/../example

"$PROGRAM" --marks "$example/marks.csv" --benchmarks "$example/benchmarks.csv" \
  --sections "$example/sections.csv" --condition "$example/recent.txt" > report.txt
diff "$example/report.txt" report.txt
