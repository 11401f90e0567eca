#!/bin/sh
# Plays the outage behind README.md's warning, in the block of test/deep_block.sh: with `patience`,
# the radios fill with copies.
set -e

awk 'BEGIN {
  print "patience 10s\nrun 24h\ninterval 15m\ngateway G 0,2 tier 4"
  for (x = 2; x <= 31; x++) for (y = 0; y <= 3; y++) {
    print "reefers", x "," y, "C" count++, "C" count++, "C" count++
  }
  print "at 2h outage G for 4h"
}' | "$PROGRAM" > report

grep -q '^  no room in own radio  *2998$' report || { head report; exit 1; }
