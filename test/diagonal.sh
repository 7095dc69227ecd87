#!/bin/sh
# Screens long digs across 10,000 overlapping areas through the built program, $PROGRAM, and compares
# the verdicts. Each job should take seconds, however much of the map is in a dig's box.
set -eu

write_job() {
  awk -v kind="$1" '
  function at(x, y) { return sprintf("%.3f %.3f", x, y) }
  function wobble() { wobbles++; return sin(wobbles * wobbles) }

  # A sheet is about 120 square. A disc has 64 corners, and is 220 across.
  function area(x, y,   corners, radius, i, angle, first, ring) {
    corners = kind == "sheets" ? 4 : 64
    radius = kind == "sheets" ? 85 : 110
    for (i = 0; i < corners; i++) {
      angle = (i + 0.5) * 8 * atan2(1, 1) / corners
      if (i == 0 || corners == 4) { x += wobble(); y += wobble() }
      ring = ring at(x + radius * cos(angle), y + radius * sin(angle)) ","
      if (i == 0) first = substr(ring, 1, length(ring) - 1)
    }

    print "\"POLYGON ((" ring first "))\"" > "coverage.csv"
  }

  function ticket(id, outline, buffer, verdict) {
    print id ",\"" outline "\"," buffer > "tickets.csv"
    printf "%-6s  %s\n", verdict, id > "expected"
  }

  # The points of a jagged line along the diagonal, and `above` it.
  function jagged(from, to, above,   i, points) {
    for (i = from; i != to; i += from < to ? 1 : -1) points = points at(i * 4, i * 4 + i % 2 + above) ","
    return points at(to * 4, to * 4 + to % 2 + above)
  }

  BEGIN {
    print "area" > "coverage.csv"
    print "cable,uncertainty,route" > "cables.csv"
    print "ticket,outline,buffer" > "tickets.csv"
    print "C,1,\"LINESTRING (2000 8000, 2010 8010)\"" > "cables.csv"

    # The ground around (7150 2150) is left unmapped.
    for (x = 0; x < 10000; x += 100) {
      for (y = 0; y < 10000; y += 100) if (x < 7000 || x > 7300 || y < 2000 || y > 2300) area(x, y)
    }

    ticket("diagonal", "LINESTRING (500 500, 9500 9500)", 1, "CLEAR")
    ticket("falling", "LINESTRING (9500 3500, 500 9500)", 50, "CLEAR")
    ticket("bent", "LINESTRING (500 500, 5000 9500, 9500 500)", 1, "CLEAR")
    ticket("surveyed", "LINESTRING (" jagged(100, 2400, 0) ")", 1, "CLEAR")
    ticket("strip", "POLYGON ((500 500, 502 500, 9502 9500, 9500 9500, 500 500))", 1, "CLEAR")
    ticket("elbow", "POLYGON ((5 5, 9500 5, 9500 9500, 9498 9500, 9498 7, 5 7, 5 5))", "", "CLEAR")
    ticket("verge", "POLYGON ((" jagged(100, 2400, 0) "," jagged(2400, 100, 5) ",400 400))", "", "CLEAR")
    ticket("overrun", "LINESTRING (500 500, 10500 10500)", 1, "REVIEW")
    ticket("unmapped", "LINESTRING (5500 500, 9500 4500)", 1, "REVIEW")
    ticket("cutting", "POLYGON ((5500 500, 5502 500, 9500 4500, 5500 500))", "", "REVIEW")
    ticket("far", "LINESTRING (500 6503, 3500 9503)", 1.12, "CLEAR")
    ticket("near", "LINESTRING (500 6503, 3500 9503)", 1.13, "LOCATE")
  }'
}

for kind in sheets discs; do
  echo "long digs across $kind"
  write_job $kind
  timeout 30 "$PROGRAM" --tickets tickets.csv --cables cables.csv --coverage coverage.csv > report
  grep -E '^(CLEAR|LOCATE|REVIEW) ' report | diff expected -
done

# These cables are off the maps, but each one's box has all of the maps in it.
echo "one cable on the maps, after many that aren't"
{
  head -n 1 cables.csv
  awk 'BEGIN { for (n = 0; n < 3000; n++) print "stray,1,\"LINESTRING (" (-20000 - n) " 19000, 19000 -20000)\"" }'
  tail -n 1 cables.csv
} > strays.csv
timeout 30 "$PROGRAM" --tickets tickets.csv --cables strays.csv --coverage coverage.csv \
  --only diagonal > report
grep -qx 'CLEAR   diagonal' report
