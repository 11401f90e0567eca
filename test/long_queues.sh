#!/bin/sh
# Telling whether a radio already holds a reading costs no more in a long queue than in a short one.
# A hands 360,000 readings to B, whose queue is as long already.
set -e
ulimit -t 30

"$PROGRAM" > report <<'END'
run 201h
interval 1s
capacity 4000000
reefers 0,0 A B
at 100h depart A in 100h
END

grep -q '^  A  *200h  *360000  *360000  *0$' report
