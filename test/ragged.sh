#!/bin/sh
# Screens long, surveyed borders through the built program, $PROGRAM, and compares the verdicts.
# Each job should take seconds, whichever way it runs, and whether the ticket or the map is ragged.
set -eu

write_job() {
  awk -v course="$1" -v ragged="$2" '
  # A bend runs east and then north. Any other course is an angle, in degrees from east.
  function at(along, across,   angle) {
    if (course != "bend") {
      angle = course * atan2(1, 1) / 45
      return point(along * cos(angle) - across * sin(angle), along * sin(angle) + across * cos(angle))
    }

    return along <= half ? point(along, -9 - across) : point(half + 9 + across, along - half)
  }

  function point(x, y) { return sprintf("%.8f %.8f", 500000 + x, 4000000 + y) }
  function wobble(along) { return sin(along * along) * 0.3 }

  # An edge that is 0 or 1 across is ragged. Any other has only the corners that it needs.
  function edge(file, from, to, across,   step, along) {
    step = from < to ? 1 : -1
    for (along = from; along != to + step; along += step) {
      if (across == 0 || across == 1) {
        printf "%s,", at(along, across + wobble(along)) > file
      } else if (along == from || along == to || along == half || along == half + 1) {
        printf "%s,", at(along, across) > file
      }
    }
  }

  function strip(file, name, from, to, first, second) {
    printf "%s,\"POLYGON ((", name > file
    edge(file, from, to, first)
    edge(file, to, from, second)
    print at(from, first + (first == 0 ? wobble(from) : 0)) "))\"" > file
  }

  function ticket(id, from, to, first, second, verdict) {
    strip("tickets.csv", id, from, to, first, second)
    printf "%-6s  %s\n", verdict, id > "expected"
  }

  BEGIN {
    size = 25000
    half = size / 2
    print "cable,uncertainty,route" > "cables.csv"
    print "name,area" > "coverage.csv"
    print "ticket,outline" > "tickets.csv"
    if (ragged == "ticket") {
      strip("coverage.csv", "verge", 0, size, -4, 4)
      ticket("trench", 1, size - 1, 0, 1, "LOCATE")
      ticket("overrun", 1, size + 1, 0, 1, "REVIEW")
      for (from = 0; from < size; from++) {
        print "drop,0.5,\"LINESTRING (" at(from, 0) "," at(from, -4) ")\"" > "cables.csv"
      }
    } else {
      print "aside,0.5,\"LINESTRING (" at(1, 3) "," at(2, 3) ")\"" > "cables.csv"
      strip("coverage.csv", "left", 0, size, -4, 0)
      strip("coverage.csv", "right", 0, size, 4, 0)
      ticket("seam", 1, size - 1, -2, 2, "CLEAR")
      ticket("overrun", 1, size + 1, -2, 2, "REVIEW")
      for (from = 50; from < size; from += 100) ticket("pit" from, from, from + 20, -2, 2, "CLEAR")
    }
  }'
}

screen_every_course() {
  mkdir "$1"
  cd "$1"
  for course in 0 45 89.9 90 bend; do
    echo "a ragged $1 on the course $course"
    write_job $course "$1"
    timeout 60 "$PROGRAM" --tickets tickets.csv --cables cables.csv --coverage coverage.csv > report
    grep -E '^(CLEAR|LOCATE|REVIEW) ' report | diff expected -
  done
}

screen_every_course ticket &
tickets=$!
screen_every_course map &
maps=$!
status=0
wait $tickets || status=$?
wait $maps || status=$?
exit $status
