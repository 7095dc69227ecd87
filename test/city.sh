#!/bin/sh
# Screens a city through the built program, $PROGRAM, and compares the whole report: 10,000 map
# sheets, 500,000 cable segments and 20,000 tickets, one of which has 50,000 corners.
set -eu

awk '
function at(x, y) { return sprintf("%.4f %.4f", 500000.25 + x, 4000000.75 + y) }
function box(x, y, width, height) {
  return "\"POLYGON ((" at(x, y) "," at(x + width, y) "," at(x + width, y + height) "," \
    at(x, y + height) "," at(x, y) "))\""
}
function ticket(id, outline, verdict) {
  print id "," outline > "tickets.csv"
  printf "%-6s  %s\n", verdict, id > "expected"
}

BEGIN {
  print "area" > "coverage.csv"
  print "cable,uncertainty,route" > "cables.csv"
  print "ticket,outline" > "tickets.csv"

  # Each sheet is 100 square, and has ten cables in its lower half.
  for (sheet = 0; sheet < 10000; sheet++) {
    x = sheet % 100 * 100
    y = int(sheet / 100) * 100
    print box(x, y, 100, 100) > "coverage.csv"
    for (cable = 0; cable < 10; cable++) {
      route = at(x, y + 5 + cable * 5)
      for (i = 1; i <= 5; i++) route = route "," at(x + i * 18, y + 5 + cable * 5 - i % 2)
      print "c" sheet "-" cable ",0.5,\"LINESTRING (" route ")\"" > "cables.csv"
    }

    # This one just touches the top cable.
    ticket("near" sheet, box(x + 30, y + 50.5, 10, 5), "LOCATE")
    print "        cable: c" sheet "-9" > "expected"

    # This one crosses into the next sheet, if there is one.
    if (sheet == 9999) continue
    ticket("seam" sheet, box(x + 90, y + 70, 20, 10), x < 9900 ? "CLEAR" : "REVIEW")
    if (x == 9900) {
      print "        why: reaches beyond mapped coverage near (510005.25 " (4000075 + y) ".75)" > "expected"
    }
  }

  # A ragged trench across the city.
  printf "trench,\"POLYGON ((" > "tickets.csv"
  for (i = 0; i < 25000; i++) printf "%s,", at(i * 0.4, 5070 + i % 3) > "tickets.csv"
  for (i = 24999; i >= 0; i--) printf "%s,", at(i * 0.4, 5080 + i % 2) > "tickets.csv"
  print at(0, 5070) "))\"" > "tickets.csv"
  print "CLEAR   trench" > "expected"
  print "20,000 tickets: 9,901 clear, 10,000 locate, 99 review" > "expected"
}'

"$PROGRAM" --tickets tickets.csv --cables cables.csv --coverage coverage.csv > report
diff expected report

"$PROGRAM" --tickets tickets.csv --cables cables.csv --coverage coverage.csv --only near999 > found
{ grep -A1 -x 'LOCATE  near999' expected; echo '1 ticket: 0 clear, 1 locate, 0 review'; } | diff - found
