#!/bin/sh
# Screens 5,000 digs on a map of long streets, and compares the verdicts. Each job should take
# seconds, however the streets run.
. "$(dirname "$0")/common.sh"
time_limit=30

town='
function dig(verdict, outline, buffer) { ticket(verdict, "T" ++count, outline, buffer) }

function trench(x, y,   i, points) {
  points = at(x, y)
  for (i = 1; i < 10; i++) points = points "," at(x + 10 * i, y + sin(x * i) / 2)
  return line(points)
}

# (x, y) is anywhere along the middle of a street, and (corner, y) is at a junction.
function assorted(x, y, corner) {
  dig("CLEAR", trench(x, y), 4.3)
  dig("REVIEW", trench(x, y), 6)
  dig("CLEAR", box(x, y - 2, 30, 4), "")
  dig("REVIEW", box(corner, y - 2, 30, 7.01), "")
  dig("CLEAR", line(at(corner + 40, y) "," at(corner, y) "," at(corner, y + 50)), 1)
  dig("REVIEW", line(at(corner + 40, y) "," at(corner, y + 50)), 1)
  dig("CLEAR", point(corner, y), y > 5 ? 6.5 : 4.5)
  dig("REVIEW", point(corner + 50, y), 5.01)
  dig("CLEAR", point(x, 4005), 3.49)
  dig("LOCATE", point(x, 4005), 3.51)
  if (n % 50 > 0) return
  dig("CLEAR", line(at(5, y) "," at(4005, y)), 4)
  dig("REVIEW", line(at(5, y) "," at(4005, y)), 6)
}

BEGIN {
  place_map(course, 0, 0, 4)
  start_maps()
  start_tickets("buffer")
  cable("C", 0.5, at(0, 4009) "," at(4010, 4009))
  for (street = 0; street <= 4000; street += 100) {
    area(box(0, street, 4010, 10))
    area(box(street, 0, 10, 4010))
  }

  # Each dig starts at (x, y), in the middle of a street.
  for (n = 0; count < 5000; n++) {
    x = 20 + n * 61.803 % 3880
    y = 5 + n % 40 * 100
    if (kind == "trenches") dig("CLEAR", trench(x, y), 1)
    if (kind == "poles") dig("CLEAR", point(x, y), 1)
    if (kind == "assorted") assorted(x, y, 105 + n % 38 * 100)
  }
}'

check() {
  echo "$2 on the course $1"
  generate "$town" -v course="$1" -v kind="$2"
  expect_verdicts
}

check 0 trenches
check 40 trenches
check 40 poles
for course in 0 3 25 45 90 117 200 310; do check $course assorted; done
