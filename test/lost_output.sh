#!/bin/sh
# A report that can't be written must not pass for a finished one.
if [ ! -c /dev/full ]; then
  echo "there's no device that's always full" > "$SKIP_FILE"
  exit 0
fi

example=$(dirname "$0")/../example
"$PROGRAM" --marks "$example/marks.csv" --benchmarks "$example/benchmarks.csv" \
  --sections "$example/sections.csv" --condition "$example/recent.txt" > /dev/full 2> error.txt
test $? -eq 3 && grep -q "^adjust: the report is incomplete: " error.txt
