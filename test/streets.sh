#!/bin/sh
# Screens 5,000 digs on a map of long streets through the built program, $PROGRAM, and compares the
# verdicts. Each job should take seconds, however the streets run.
set -eu

write_job() {
  awk -v course="$1" -v kind="$2" '
  # The town is turned by `course` degrees.
  function at(x, y,   angle) {
    angle = course * atan2(1, 1) / 45
    return sprintf("%.4f %.4f", x * cos(angle) - y * sin(angle), x * sin(angle) + y * cos(angle))
  }

  function box(x, y, width, height) {
    return "\"POLYGON ((" at(x, y) "," at(x + width, y) "," at(x + width, y + height) "," \
      at(x, y + height) "," at(x, y) "))\""
  }

  function trench(x, y,   i, points) {
    points = at(x, y)
    for (i = 1; i < 10; i++) points = points "," at(x + 10 * i, y + sin(x * i) / 2)
    return "\"LINESTRING (" points ")\""
  }

  function ticket(outline, buffer, verdict) {
    print "T" ++count "," outline "," buffer > "tickets.csv"
    printf "%-6s  T%d\n", verdict, count > "expected"
  }

  # (x, y) is anywhere along the middle of a street, and (corner, y) is at a junction.
  function assorted(x, y, corner) {
    ticket(trench(x, y), 4.3, "CLEAR")
    ticket(trench(x, y), 6, "REVIEW")
    ticket(box(x, y - 2, 30, 4), "", "CLEAR")
    ticket(box(corner, y - 2, 30, 7.01), "", "REVIEW")
    ticket("\"LINESTRING (" at(corner + 40, y) "," at(corner, y) "," at(corner, y + 50) ")\"", 1, "CLEAR")
    ticket("\"LINESTRING (" at(corner + 40, y) "," at(corner, y + 50) ")\"", 1, "REVIEW")
    ticket("POINT (" at(corner, y) ")", y > 5 ? 6.5 : 4.5, "CLEAR")
    ticket("POINT (" at(corner + 50, y) ")", 5.01, "REVIEW")
    ticket("POINT (" at(x, 4005) ")", 3.49, "CLEAR")
    ticket("POINT (" at(x, 4005) ")", 3.51, "LOCATE")
    if (n % 50 > 0) return
    ticket("\"LINESTRING (" at(5, y) "," at(4005, y) ")\"", 4, "CLEAR")
    ticket("\"LINESTRING (" at(5, y) "," at(4005, y) ")\"", 6, "REVIEW")
  }

  BEGIN {
    print "area" > "coverage.csv"
    print "cable,uncertainty,route" > "cables.csv"
    print "ticket,outline,buffer" > "tickets.csv"
    print "C,0.5,\"LINESTRING (" at(0, 4009) "," at(4010, 4009) ")\"" > "cables.csv"
    for (street = 0; street <= 4000; street += 100) {
      print box(0, street, 4010, 10) > "coverage.csv"
      print box(street, 0, 10, 4010) > "coverage.csv"
    }

    # Each dig starts at (x, y), in the middle of a street.
    for (n = 0; count < 5000; n++) {
      x = 20 + n * 61.803 % 3880
      y = 5 + n % 40 * 100
      if (kind == "trenches") ticket(trench(x, y), 1, "CLEAR")
      if (kind == "poles") ticket("POINT (" at(x, y) ")", 1, "CLEAR")
      if (kind == "assorted") assorted(x, y, 105 + n % 38 * 100)
    }
  }'
}

screen() {
  echo "$2 on the course $1"
  write_job "$1" "$2"
  timeout 30 "$PROGRAM" --tickets tickets.csv --cables cables.csv --coverage coverage.csv > report
  grep -E '^(CLEAR|LOCATE|REVIEW) ' report | diff expected -
}

screen 0 trenches
screen 40 trenches
screen 40 poles
for course in 0 3 25 45 90 117 200 310; do screen $course assorted; done
