#!/bin/sh
# Screens a city, and compares the whole report: 10,000 map sheets, 500,000 cable segments and 20,000
# tickets, one of which has 50,000 corners.
. "$(dirname "$0")/common.sh"

generate '
BEGIN {
  place_map(0, 500000.25, 4000000.75, 4)
  start_maps()
  start_tickets()

  # Each sheet is 100 square, and has ten cables in its lower half.
  for (sheet = 0; sheet < 10000; sheet++) {
    x = sheet % 100 * 100
    y = int(sheet / 100) * 100
    area(box(x, y, 100, 100))
    for (n = 0; n < 10; n++) {
      route = at(x, y + 5 + n * 5)
      for (i = 1; i <= 5; i++) route = route "," at(x + i * 18, y + 5 + n * 5 - i % 2)
      cable("c" sheet "-" n, 0.5, route)
    }

    # This one just touches the top cable.
    ticket("LOCATE", "near" sheet, box(x + 30, y + 50.5, 10, 5))
    print "        cable: c" sheet "-9" > "expected"

    # This one crosses into the next sheet, if there is one.
    if (sheet == 9999) continue
    ticket(x < 9900 ? "CLEAR" : "REVIEW", "seam" sheet, box(x + 90, y + 70, 20, 10))
    if (x == 9900) {
      print "        why: reaches beyond mapped coverage near (510005.25 " (4000075 + y) ".75)" > "expected"
    }
  }

  # A ragged trench across the city.
  printf "trench,\"POLYGON ((" > "tickets.csv"
  for (i = 0; i < 25000; i++) printf "%s,", at(i * 0.4, 5070 + i % 3) > "tickets.csv"
  for (i = 24999; i >= 0; i--) printf "%s,", at(i * 0.4, 5080 + i % 2) > "tickets.csv"
  print at(0, 5070) "))\"" > "tickets.csv"
  expect("CLEAR", "trench")
  print "20,000 tickets: 9,901 clear, 10,000 locate, 99 review" > "expected"
}'

screen > report
diff expected report

screen --only near999 > found
{ grep -A1 -x 'LOCATE  near999' expected; echo '1 ticket: 0 clear, 1 locate, 0 review'; } | diff - found
