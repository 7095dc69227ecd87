#!/bin/sh
# Screens digs with buffers in a town through the built program, $PROGRAM, and compares the verdicts:
# 5,000 poles, trenches and pits, and trenches of 5,000 points. Each job should take seconds.
set -eu

write_job() {
  awk -v course="$1" '
  # The town is turned by `course` degrees, so that upright boxes fit it badly.
  function at(x, y,   angle) {
    angle = course * atan2(1, 1) / 45
    return sprintf("%.6f %.6f", 500000 + x * cos(angle) - y * sin(angle), 4000000 + x * sin(angle) + y * cos(angle))
  }

  function box(x, y, size) {
    return "\"POLYGON ((" at(x, y) "," at(x + size, y) "," at(x + size, y + size) "," \
      at(x, y + size) "," at(x, y) "))\""
  }

  function ticket(id, outline, buffer, verdict) {
    print id "," outline "," buffer > "tickets.csv"
    printf "%-6s  %s\n", verdict, id > "expected"
  }

  # It zigzags from (x, y), and its last point is at (last_x, last_y).
  function trench(id, x, y, slope, last_x, last_y, verdict,   i) {
    printf "%s,\"LINESTRING (", id > "tickets.csv"
    for (i = 0; i < 4999; i++) printf "%s,", at(x + i * 0.7, y + i * 0.7 * slope + i % 2) > "tickets.csv"
    print at(last_x, last_y) ")\",1.5" > "tickets.csv"
    printf "%-6s  %s\n", verdict, id > "expected"
  }

  BEGIN {
    print "area" > "coverage.csv"
    print "cable,uncertainty,route" > "cables.csv"
    print "ticket,outline,buffer" > "tickets.csv"

    # Each sheet is 100 square, and has ten cables in its upper half.
    for (sheet = 0; sheet < 1600; sheet++) {
      x = sheet % 40 * 100
      y = int(sheet / 40) * 100
      print box(x, y, 100) > "coverage.csv"
      for (cable = 0; cable < 10; cable++) {
        route = at(x, y + 50 + cable * 4)
        for (i = 1; i <= 5; i++) route = route "," at(x + i * 18, y + 50 + cable * 4 + i % 2)
        print "c" sheet "-" cable ",0.5,\"LINESTRING (" route ")\"" > "cables.csv"
      }

      if (sheet >= 1250) continue
      ticket("near" sheet, "POINT (" at(x + 36, y + 47.01) ")", 2, "LOCATE")
      ticket("far" sheet, "POINT (" at(x + 36, y + 46.99) ")", 2, "CLEAR")
      ticket("seam" sheet, "\"LINESTRING (" at(x + 80, y + 20) "," at(x + 95, y + 30) "," \
        at(x + 99, y + 20) ")\"", 1, x < 3900 ? "CLEAR" : "REVIEW")
      ticket("pit" sheet, box(x + 10, y + 2, 10), 2, y > 0 ? "CLEAR" : "REVIEW")
    }

    trench("across", 100, 100, 1, 3600, 3600, "LOCATE")
    trench("verge", 100, 2.05, 0, 3600, 2.05, "CLEAR")
    trench("overrun", 100, 2.05, 0, 3600, 1.99, "REVIEW")
  }'
}

for course in 0 40 90; do
  echo "a town on the course $course"
  write_job $course
  timeout 60 "$PROGRAM" --tickets tickets.csv --cables cables.csv --coverage coverage.csv \
    --margin 0.5 > report
  grep -E '^(CLEAR|LOCATE|REVIEW) ' report | diff expected -
done
