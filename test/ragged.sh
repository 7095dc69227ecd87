#!/bin/sh
# Screens a surveyed trench through the built program, $PROGRAM. It should take seconds.
set -eu

awk '
function at(x, y) { return sprintf("%.8f %.8f", 500000 + x, 4000000 + y) }
function wobble(i) { return sin(i * i) * 0.3 }

BEGIN {
  print "cable,uncertainty,route" > "cables.csv"
  print "area\n\"POLYGON ((0 0, 9000000 0, 0 9000000, 0 0))\"" > "coverage.csv"
  printf "ticket,outline\ntrench,\"POLYGON ((" > "tickets.csv"
  for (i = 0; i < 25000; i++) printf "%s,", at(wobble(i), i) > "tickets.csv"
  for (i = 24999; i >= 0; i--) printf "%s,", at(3 + wobble(i + 1), i) > "tickets.csv"
  print at(0, 0) "))\"" > "tickets.csv"
}'

timeout 60 "$PROGRAM" --tickets tickets.csv --cables cables.csv --coverage coverage.csv > report
printf 'CLEAR   trench\n1 ticket: 1 clear, 0 locate, 0 review\n' | diff - report
