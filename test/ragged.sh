#!/bin/sh
# Screens long, surveyed borders, and compares the verdicts. Each job should take seconds, whichever
# way it runs, and whether the ticket or the map is ragged.
. "$(dirname "$0")/common.sh"

border='
# A bend runs east and then north. Any other course is an angle, in degrees from east.
function spot(along, across) {
  if (course != "bend") return at(along, across)
  return along <= half ? at(along, -9 - across) : at(half + 9 + across, along - half)
}

function wobble(along) { return sin(along * along) * 0.3 }

# An edge that is 0 or 1 across is ragged. Any other has only the corners that it needs.
function edge(file, from, to, across,   step, along) {
  step = from < to ? 1 : -1
  for (along = from; along != to + step; along += step) {
    if (across == 0 || across == 1) {
      printf "%s,", spot(along, across + wobble(along)) > file
    } else if (along == from || along == to || along == half || along == half + 1) {
      printf "%s,", spot(along, across) > file
    }
  }
}

# Ends a row with the ground between two edges.
function strip(file, from, to, first, second) {
  printf "\"POLYGON ((" > file
  edge(file, from, to, first)
  edge(file, to, from, second)
  print spot(from, first + (first == 0 ? wobble(from) : 0)) "))\"" > file
}

function dig(verdict, id, from, to, first, second) {
  printf "%s,", id > "tickets.csv"
  strip("tickets.csv", from, to, first, second)
  expect(verdict, id)
}

BEGIN {
  size = 25000
  half = size / 2
  place_map(course == "bend" ? 0 : course, 500000, 4000000, 8)
  start_maps()
  start_tickets()
  if (ragged == "ticket") {
    strip("coverage.csv", 0, size, -4, 4)
    dig("LOCATE", "trench", 1, size - 1, 0, 1)
    dig("REVIEW", "overrun", 1, size + 1, 0, 1)
    for (from = 0; from < size; from++) cable("drop", 0.5, spot(from, 0) "," spot(from, -4))
  } else {
    cable("aside", 0.5, spot(1, 3) "," spot(2, 3))
    strip("coverage.csv", 0, size, -4, 0)
    strip("coverage.csv", 0, size, 4, 0)
    dig("CLEAR", "seam", 1, size - 1, -2, 2)
    dig("REVIEW", "overrun", 1, size + 1, -2, 2)
    for (from = 50; from < size; from += 100) dig("CLEAR", "pit" from, from, from + 20, -2, 2)
  }
}'

screen_every_course() {
  mkdir "$1"
  cd "$1"
  for course in 0 45 89.9 90 bend; do
    echo "a ragged $1 on the course $course"
    generate "$border" -v course=$course -v ragged="$1"
    expect_verdicts
  done
}

screen_every_course ticket &
tickets=$!
screen_every_course map &
maps=$!
status=0
wait $tickets || status=$?
wait $maps || status=$?
exit $status
