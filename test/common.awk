# Writes a job's three files, and the verdicts that are expected of it.

# From here on, `at` turns the map by some degrees, so that upright boxes fit it badly. It then puts
# the map's (0, 0) at (east, north), and writes this many places after the point.
function place_map(degrees, east, north, places) {
  map_cos = cos(degrees * atan2(1, 1) / 45)
  map_sin = sin(degrees * atan2(1, 1) / 45)
  map_east = east
  map_north = north
  map_format = "%." places "f %." places "f"
}

function at(x, y) {
  return sprintf(map_format, map_east + (x * map_cos - y * map_sin), map_north + (x * map_sin + y * map_cos))
}

# Each of these four returns a shape as a cell.
function point(x, y) { return "POINT (" at(x, y) ")" }
function line(points) { return "\"LINESTRING (" points ")\"" }
function polygon(points) { return "\"POLYGON ((" points "))\"" }
function box(x, y, width, height) {
  return polygon(at(x, y) "," at(x + width, y) "," at(x + width, y + height) "," at(x, y + height) "," at(x, y))
}

function start_maps() {
  print "area" > "coverage.csv"
  print "cable,uncertainty,route" > "cables.csv"
}

function area(shape) { print shape > "coverage.csv" }
function cable(name, uncertainty, points) { print name "," uncertainty "," line(points) > "cables.csv" }

# The ticket file has a third column if one is named here, and `ticket` then takes its cell last.
function start_tickets(column) {
  has_third_column = column != ""
  print "ticket,outline" (has_third_column ? "," column : "") > "tickets.csv"
}

function ticket(verdict, id, outline, third_cell) {
  print id "," outline (has_third_column ? "," third_cell : "") > "tickets.csv"
  expect(verdict, id)
}

# An outline that's too long to build as a string is written in pieces, and then needs just this.
function expect(verdict, id) { printf "%-6s  %s\n", verdict, id > "expected" }
