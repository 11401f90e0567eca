#!/bin/sh
# Plays the two yards behind README.md's warning: at `penalty 0`, two radios that can pass a reading
# back and forth may do so for hours, in spite of `patience`.
set -e

# Checks that yard $1, with penalty $2 and seed $3, gives a report whose row $4 is $5.
check() {
  echo "run 24h; patience 10s; penalty $2; gateway G 0,0 tier 1; $1" | tr ';' '\n' > yard.txt
  "$PROGRAM" --seed "$3" yard.txt > report
  grep -q "^  $4  *$5\$" report || { echo "expected $4 $5"; cat yard.txt report; exit 1; }
}

row="interval 1h; reefers 4,0 A; reefers 5,0 B"
check "$row" 1 1 longest 37s
check "$row" 0 1 longest 1h8s

stack="interval 15m; capacity 1; reefers 3,0 A B"
check "$stack" 1 6 delivered 192
check "$stack" 0 6 taken 192
check "$stack" 0 6 delivered 0
