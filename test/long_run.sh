#!/bin/sh
# A second of a run costs only what the radios and gateways then in the yard cost. So a month with
# one lasting reefer takes a few seconds, whatever else has left, is yet to come, or has no radio.
set -e
ulimit -t 30

# Adds a container of kind $1 each minute, which $2 says either `stays` or `leaves`.
play_month() {
  echo "$1, each of which $2"
  awk -v kind="$1" -v fate="$2" 'BEGIN {
    print "run 720h\ninterval 1h\ngateway G 0,0 tier 1\nreefers 1,0 A"
    for (minute = 1; minute < 720 * 60; minute++) {
      print "at " minute "m", kind, minute * 10 ",0 C" minute
      if (fate == "leaves") print "at " minute "m depart C" minute, "in 30s"
    }
  }' > yard.txt

  "$PROGRAM" yard.txt > report
  grep -q '^  delivered  *720$' report
}

play_month reefers leaves
play_month boxes leaves
play_month boxes stays
