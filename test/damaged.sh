#!/bin/sh
# Screens a large ticket file that's full of stray quotes and long remarks through the built program,
# $PROGRAM. Looking for the end of a quote, or for an id on a damaged line, mustn't slow it down.
set -eu

cp "$(dirname "$0")"/../example/*.csv .
awk '
function ticket(id, remark, verdict) {
  print id ",\"POLYGON ((1 1, 9 1, 1 9, 1 1))\"," remark > "tickets.csv"
  printf "%-6s  %s\n", verdict, id > "expected"
}

BEGIN {
  print "ticket,outline,remark" > "tickets.csv"
  ticket("essay", "\"It begins", "CLEAR")
  for (i = 0; i < 200000; i++) print "and goes on, \"\"as they say\"\"" > "tickets.csv"
  print "and ends.\"" > "tickets.csv"

  for (i = 0; i < 50000; i++) {
    ticket("long" i, "\"Call first.\n\nUse the gate.\"", "CLEAR")
    ticket("open" i, "\"see also,named" i, "REVIEW")
  }

  # No later line closes the last of those quotes.
  for (i = 0; i < 50000; i++) {
    ticket("named" i, "", "REVIEW")
    ticket("plain" i, "", "CLEAR")
  }
}'

timeout 60 "$PROGRAM" --tickets tickets.csv --cables cables.csv --coverage coverage.csv > report
grep -E '^(CLEAR|LOCATE|REVIEW) ' report | diff expected -

# A lookup reports the ticket and the line that names it, and warns of every other damaged line.
timeout 60 "$PROGRAM" --tickets tickets.csv --cables cables.csv --coverage coverage.csv \
  --only named49999 > found 2> warnings
grep -E '^REVIEW  (open|named)49999$' expected > expected_found
grep -E '^(CLEAR|LOCATE|REVIEW) ' found | diff expected_found -
[ "$(grep -c 'is damaged' warnings)" = 49999 ]
