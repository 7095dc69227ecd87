#!/bin/sh
# Screens long digs across 10,000 overlapping areas through the built program, $PROGRAM, and compares
# the verdicts. Each job should take seconds, however much of the map is in a dig's box.
set -eu

write_job() {
  awk -v kind="$1" '
  function at(x, y) { return sprintf("%.3f %.3f", x, y) }
  function wobble() { wobbles++; return sin(wobbles * wobbles) }

  # A sheet is about 120 square. A disc has 64 corners, and is 220 across.
  function area(x, y,   corners, radius, i, angle, first, ring) {
    corners = kind == "sheets" ? 4 : 64
    radius = kind == "sheets" ? 85 : 110
    for (i = 0; i < corners; i++) {
      angle = (i + 0.5) * 8 * atan2(1, 1) / corners
      if (i == 0 || corners == 4) { x += wobble(); y += wobble() }
      ring = ring at(x + radius * cos(angle), y + radius * sin(angle)) ","
      if (i == 0) first = substr(ring, 1, length(ring) - 1)
    }

    print "\"POLYGON ((" ring first "))\"" > "coverage.csv"
  }

  function ticket(id, outline, buffer, verdict) {
    print id ",\"" outline "\"," buffer > "tickets.csv"
    printf "%-6s  %s\n", verdict, id > "expected"
  }

  BEGIN {
    print "area" > "coverage.csv"
    print "cable,uncertainty,route" > "cables.csv"
    print "ticket,outline,buffer" > "tickets.csv"
    print "C,1,\"LINESTRING (0 50, 100 50)\"" > "cables.csv"
    for (x = 0; x < 10000; x += 100) for (y = 0; y < 10000; y += 100) area(x, y)

    ticket("diagonal", "LINESTRING (500 500, 9500 9500)", 1, "CLEAR")
  }'
}

for kind in sheets discs; do
  echo "long digs across $kind"
  write_job $kind
  timeout 30 "$PROGRAM" --tickets tickets.csv --cables cables.csv --coverage coverage.csv > report
  grep -E '^(CLEAR|LOCATE|REVIEW) ' report | diff expected -
done
