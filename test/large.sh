#!/bin/sh
# Runs the built program on a terminal's worth of containers, with a crane move and a restart every
# minute, and checks the report against the gateways' output. HOURS sets the length of the run.
set -e

awk -v hours="${HOURS:-2}" 'BEGIN {
  print "run " hours "h\ninterval 5m\ncapacity 32"
  # Each of 12 blocks is 7 by 4 by 3, with a gateway in the lane beside it.
  for (block = 0; block < 12; block++) {
    left = block % 4 * 9; top = int(block / 4) * 6
    print "gateway G" block, left + 3 "," top + 5, "tier 4"
    for (x = 0; x < 7; x++) for (y = 0; y < 4; y++) {
      print "reefers", left + x "," top + y, "C" count++, "C" count++, "C" count++
    }
  }
  for (minute = 1; minute < hours * 60; minute++) {
    at = "at " minute "m"
    spot = minute * 7 % 4 * 9 + minute * 5 % 7 "," minute % 3 * 6 + minute * 3 % 11 % 4
    print at, "move C" 500 + minute * 37 % 500, "to", spot
    print at, "restart C" 500 + minute * 41 % 500
    if (minute % 5 == 0 && minute < 2500) {
      print at, "depart C" minute / 5, "in 20s"
      print at, (minute % 10 ? "reefers" : "boxes"), spot, "N" minute
    }
    if (minute % 60 == 20) print at, "outage G" int(minute / 60) % 12, "for 15m"
    if (minute % 60 == 40) print at, "lose-acks 30% for 5m"
  }
}' > yard.txt

"$PROGRAM" yard.txt > report
"$PROGRAM" --readings < yard.txt | tail -n +2 > readings

figure() { sed -n "s/^  $1  *\([0-9]*\)\$/\1/p" report; }
check() { [ "$@" ] || { echo "expected $*"; head -n 40 report; exit 1; }; }

delivered=$(figure delivered)
check "$(wc -l < readings)" -eq "$delivered"
check "$(cut -d, -f1,2 readings | sort -u | wc -l)" -eq "$delivered"
check "$(figure 'copies dropped at gateways')" -gt 0

queued=$(figure 'still queued')
left=$(figure 'left undelivered')
no_room=$(figure 'no room in own radio')
check "$((delivered + queued + left + no_room))" -eq "$(figure taken)"
check "$((delivered * 100 / $(figure taken)))" -ge 80
