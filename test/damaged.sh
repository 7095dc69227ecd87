#!/bin/sh
# Screens a large ticket file that's full of stray quotes and long remarks, on the example's maps.
# Looking for the end of a quote, or for an id on a damaged line, mustn't slow it down.
. "$(dirname "$0")/common.sh"

cp "$tests"/../example/*.csv .
generate '
BEGIN {
  start_tickets("remark")
  pit = polygon("1 1, 9 1, 1 9, 1 1")
  ticket("CLEAR", "essay", pit, "\"It begins")
  for (i = 0; i < 200000; i++) print "and goes on, \"\"as they say\"\"" > "tickets.csv"
  print "and ends.\"" > "tickets.csv"

  for (i = 0; i < 50000; i++) {
    ticket("CLEAR", "long" i, pit, "\"Call first.\n\nUse the gate.\"")
    ticket("REVIEW", "open" i, pit, "\"see also,named" i)
  }

  # No later line closes the last of those quotes.
  for (i = 0; i < 50000; i++) {
    ticket("REVIEW", "named" i, pit, "")
    ticket("CLEAR", "plain" i, pit, "")
  }
}'
expect_verdicts

# A lookup reports the ticket and the line that names it, and warns of every other damaged line.
screen --only named49999 > found 2> warnings
grep -E '^REVIEW  (open|named)49999$' expected > expected_found
verdicts_in found | diff expected_found -
[ "$(grep -c 'is damaged' warnings)" = 49999 ]
