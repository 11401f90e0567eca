#!/bin/sh
# A month in a small yard takes seconds, however many containers pass through it.
set -e
ulimit -t 30

awk 'BEGIN {
  print "run 720h\ninterval 1h\ngateway G 0,0 tier 1\nreefers 1,0 A"
  for (minute = 1; minute < 720 * 60; minute++) {
    print "at " minute "m boxes 20,0 C" minute
    print "at " minute "m depart C" minute, "in 30s"
  }
}' > yard.txt

"$PROGRAM" yard.txt > report
grep -q '^  delivered  *720$' report
