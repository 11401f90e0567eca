#!/bin/sh
# Plays a day in a block that's 30 stacks deep, with one gateway at its end. Without blanks, nearly
# half of its 360 reefers are never heard. With them, all are.
set -e

awk 'BEGIN {
  print "run 24h\ninterval 15m\ngateway G 0,2 tier 4"
  for (x = 2; x <= 31; x++) for (y = 0; y <= 3; y++) {
    print "reefers", x "," y, "C" count++, "C" count++, "C" count++
  }
}' > plain.txt
{ echo "patience 10s"; cat plain.txt; } > patient.txt

check() { [ "$@" ] || { echo "expected $*"; exit 1; }; }
heard() { "$PROGRAM" --containers "$1" | awk -F, 'NR > 1 && $3 > 0' | wc -l; }

check "$(heard plain.txt)" -eq 192
check "$(heard patient.txt)" -eq 360

# The median is under a minute.
"$PROGRAM" patient.txt > report
grep -q '^  median  *[0-9]*s$' report
