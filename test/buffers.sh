#!/bin/sh
# Screens digs with buffers in a town, and compares the verdicts: 5,000 poles, trenches and pits, and
# trenches of 5,000 points. Each job should take seconds.
. "$(dirname "$0")/common.sh"

town='
# It has 5,000 points, from (x, y) to (last_x, last_y).
function zigzag(x, y, slope, last_x, last_y,   i, points) {
  for (i = 0; i < 4999; i++) points = points at(x + i * 0.7, y + i * 0.7 * slope + i % 2) ","
  return line(points at(last_x, last_y))
}

BEGIN {
  place_map(course, 500000, 4000000, 6)
  start_maps()
  start_tickets("buffer")

  # Each sheet is 100 square, and has ten cables in its upper half.
  for (sheet = 0; sheet < 1600; sheet++) {
    x = sheet % 40 * 100
    y = int(sheet / 40) * 100
    area(box(x, y, 100, 100))
    for (n = 0; n < 10; n++) {
      route = at(x, y + 50 + n * 4)
      for (i = 1; i <= 5; i++) route = route "," at(x + i * 18, y + 50 + n * 4 + i % 2)
      cable("c" sheet "-" n, 0.5, route)
    }

    if (sheet >= 1250) continue
    ticket("LOCATE", "near" sheet, point(x + 36, y + 47.01), 2)
    ticket("CLEAR", "far" sheet, point(x + 36, y + 46.99), 2)
    bend = line(at(x + 80, y + 20) "," at(x + 95, y + 30) "," at(x + 99, y + 20))
    ticket(x < 3900 ? "CLEAR" : "REVIEW", "seam" sheet, bend, 1)
    ticket(y > 0 ? "CLEAR" : "REVIEW", "pit" sheet, box(x + 10, y + 2, 10, 10), 2)
  }

  ticket("LOCATE", "across", zigzag(100, 100, 1, 3600, 3600), 1.5)
  ticket("CLEAR", "verge", zigzag(100, 2.05, 0, 3600, 2.05), 1.5)
  ticket("REVIEW", "overrun", zigzag(100, 2.05, 0, 3600, 1.99), 1.5)
}'

for course in 0 40 90; do
  echo "a town on the course $course"
  generate "$town" -v course=$course
  expect_verdicts --margin 0.5
done
