#!/bin/sh
# A report that can't be written mustn't pass for a finished run.
if [ ! -c /dev/full ]; then
  echo "there's no /dev/full" > "$SKIP_FILE"
  exit 0
fi

echo "run 1s" | "$PROGRAM" > /dev/full 2> errors
code=$?
[ "$code" -eq 3 ] || { echo "expected exit code 3, not $code"; exit 1; }
grep -q "^reefers: the output is incomplete" errors
