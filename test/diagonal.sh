#!/bin/sh
# Screens long digs across 10,000 overlapping areas, and compares the verdicts. Each job should take
# seconds, however much of the map is in a dig's box.
. "$(dirname "$0")/common.sh"
time_limit=30

county='
function wobble() { wobbles++; return sin(wobbles * wobbles) }

# A sheet is about 120 square. A disc has 64 corners, and is 220 across.
function sheet_or_disc(x, y,   corners, radius, i, angle, first, ring) {
  corners = kind == "sheets" ? 4 : 64
  radius = kind == "sheets" ? 85 : 110
  for (i = 0; i < corners; i++) {
    angle = (i + 0.5) * 8 * atan2(1, 1) / corners
    if (i == 0 || corners == 4) { x += wobble(); y += wobble() }
    ring = ring at(x + radius * cos(angle), y + radius * sin(angle)) ","
    if (i == 0) first = substr(ring, 1, length(ring) - 1)
  }

  return polygon(ring first)
}

# The points of a jagged line along the diagonal, and `above` it.
function jagged(from, to, above,   i, points) {
  for (i = from; i != to; i += from < to ? 1 : -1) points = points at(i * 4, i * 4 + i % 2 + above) ","
  return points at(to * 4, to * 4 + to % 2 + above)
}

BEGIN {
  place_map(0, 0, 0, 3)
  start_maps()
  start_tickets("buffer")
  cable("C", 1, "2000 8000, 2010 8010")

  # The ground around (7150 2150) is left unmapped.
  for (x = 0; x < 10000; x += 100) {
    for (y = 0; y < 10000; y += 100) {
      if (x < 7000 || x > 7300 || y < 2000 || y > 2300) area(sheet_or_disc(x, y))
    }
  }

  ticket("CLEAR", "diagonal", line("500 500, 9500 9500"), 1)
  ticket("CLEAR", "falling", line("9500 3500, 500 9500"), 50)
  ticket("CLEAR", "bent", line("500 500, 5000 9500, 9500 500"), 1)
  ticket("CLEAR", "surveyed", line(jagged(100, 2400, 0)), 1)
  ticket("CLEAR", "strip", polygon("500 500, 502 500, 9502 9500, 9500 9500, 500 500"), 1)
  ticket("CLEAR", "elbow", polygon("5 5, 9500 5, 9500 9500, 9498 9500, 9498 7, 5 7, 5 5"), "")
  ticket("CLEAR", "verge", polygon(jagged(100, 2400, 0) "," jagged(2400, 100, 5) ",400 400"), "")
  ticket("REVIEW", "overrun", line("500 500, 10500 10500"), 1)
  ticket("REVIEW", "unmapped", line("5500 500, 9500 4500"), 1)
  ticket("REVIEW", "cutting", polygon("5500 500, 5502 500, 9500 4500, 5500 500"), "")
  ticket("CLEAR", "far", line("500 6503, 3500 9503"), 1.12)
  ticket("LOCATE", "near", line("500 6503, 3500 9503"), 1.13)
}'

for kind in sheets discs; do
  echo "long digs across $kind"
  generate "$county" -v kind=$kind
  expect_verdicts
done

# These cables are off the maps, but each one's box has all of the maps in it.
echo "one cable on the maps, after many that aren't"
mv cables.csv on_maps
head -n 1 on_maps > cables.csv
awk 'BEGIN { for (n = 0; n < 3000; n++) print "stray,1,\"LINESTRING (" (-20000 - n) " 19000, 19000 -20000)\"" }' >> cables.csv
tail -n 1 on_maps >> cables.csv
screen --only diagonal > report
grep -qx 'CLEAR   diagonal' report
