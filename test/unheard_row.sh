#!/bin/sh
# Plays the row behind README.md's warning: without `patience`, a small capacity or a large penalty
# leaves the third reefer from a gateway unheard for a whole week.
set -e

for setting in "capacity 2" "penalty 8"; do
  "$PROGRAM" --containers > heard <<END
run 168h
$setting
gateway G 0,0 tier 1
reefers 1,0 A
reefers 2,0 B
reefers 3,0 C
END
  grep -q '^C,10080,0,' heard || { echo "expected C to be unheard with $setting"; cat heard; exit 1; }
done
