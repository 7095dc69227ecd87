// Reads the cable file and the coverage file. One bad row fails the whole file, since a map with a
// part missing could clear a dig wrongly.
import big { Integer }
import ./cables { CableMap, Route }
import ./coverage { Coverage }
import ./geometry { Point }
import ./length
import ./polygon { Polygon }
import ./screening
import ./sheet { BadLine, Row }
import ./wkt

const no_cables = "the file has no cables"

// The row is undamaged, and each line in it is a route with the row's name and uncertainty.
spec fn has_routes_of(routes: [Route], row: Row) -> Bool {
  row.fault is none
    and row.cells is [cable, uncertainty_text, route_text]
    and length.parse(uncertainty_text) returns uncertainty
    and wkt.lines(route_text) returns lines
    and every points in lines { has_route(routes, cable, uncertainty, points) }
}

spec fn has_route(routes: [Route], cable: Str, uncertainty: Integer, points: [Point]) -> Bool {
  any route in routes {
    route.cable == cable
      and route.uncertainty == uncertainty
      and route.segments == geometry.path_through(points)
  }
}

proof fn more_routes_keep_a_row(own: [Route], all: [Route], row: Row) {
  require has_routes_of(own, row),
    every route in own {
      any other in all { identical(other, route) }
    }

  claim has_routes_of(all, row)
}

// The row is undamaged, and these are the polygons in it.
spec fn are_areas_of(areas: [Polygon], row: Row) -> Bool {
  row.fault is none and row.cells is [text] and screening.are_drawn_in(areas, text)
}

pub fn cable_map(text: Str) -> CableMap {
  // No cable is left out.
  claim if succeeds {
    every row in sheet.rows(text, ["cable", "uncertainty", "route"]) {
      has_routes_of(result.routes, row)
    }
  }

  // A failed export leaves no rows, and an empty map would clear every dig.
  claim if succeeds { result.routes.size > 0 }

  rows = sheet.rows(text, ["cable", "uncertainty", "route"]) catch e {
    fail if sheet.has_rows(text) { e } else { BadLine { ..e, why: "{e.why}; {no_cables}" } }
  }

  by_row = rows.map(row => routes_in(row))
  routes = by_row.flat_map(each => each)
  prove every at, row in rows { has_routes_of(routes, row) } by {
    more_routes_keep_a_row(by_row[at], routes, row)
  }

  if routes.is_empty() { fail BadLine { line: 1, why: no_cables } }
  CableMap(routes)
}

pub fn mapped_areas(text: Str) -> Coverage {
  // The areas are just those in the rows.
  claim if succeeds {
    sheet.rows(text, ["area"]) returns rows and any by_row: List<List<Polygon>> {
      result.areas == by_row.flat_map(areas => areas)
        and by_row.size == rows.size
        and every at, row in rows { are_areas_of(by_row[at], row) }
    }
  }

  by_row = sheet.rows(text, ["area"]).map(row => areas_in(row))
  Coverage(by_row.flat_map(areas => areas))
}

fn routes_in(row: Row) -> List<Route> {
  claim if succeeds { has_routes_of(result, row) }

  if row.fault is some(fault) { fail row.bad_line(fault.why) }
  [cable, uncertainty_text, route_text] = row.cells else panic("three columns were asked for")
  if cable.is_empty() { fail row.bad_line("the cable has no name") }

  uncertainty = length.parse(uncertainty_text) catch misfit {
    fail row.bad_line("the uncertainty '{uncertainty_text}' {misfit.message}")
  }

  if uncertainty.negative { fail row.bad_line("the uncertainty is negative") }

  lines = wkt.lines(route_text) catch e { fail row.bad_line(e.why) }
  if lines.any(points => points.size < 2) { fail row.bad_line("a route needs at least two points") }

  // The prover can't follow `map` here.
  var routes = List<Route>()
  for done, points in lines {
    invariant every earlier in lines[..done] { has_route(routes, cable, uncertainty, earlier) }

    routes.push(Route(cable, uncertainty, points))
  }

  routes
}

fn areas_in(row: Row) -> List<Polygon> {
  claim if succeeds { are_areas_of(result, row) }

  if row.fault is some(fault) { fail row.bad_line(fault.why) }
  [text] = row.cells else panic("one column was asked for")
  drawings = wkt.polygons(text) catch e { fail row.bad_line(e.why) }
  drawings.map(drawing => Polygon(drawing.rings)) catch flaw { fail row.bad_line(flaw.message()) }
}
