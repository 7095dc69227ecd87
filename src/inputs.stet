// Reads the three files. A bad row fails a whole map, since a map with a part missing could clear a
// dig wrongly. A bad row among the tickets only sends that ticket to review.
import ./cables { CableMap, Route }
import ./coverage { Coverage }
import ./length
import ./polygon { Polygon }
import ./screening { Outline, Ticket }
import ./sheet { BadLine, Row }
import ./wkt

pub fn tickets(text: Str) -> List<Ticket> {
  rows = sheet.rows(text, ["ticket", "outline"])
  var uses_of_id = Map<Text, Int>()
  for row in rows { uses_of_id.increment(row.cells[0]) }

  rows.map(row => Ticket {
    id: row.cells[0],
    is_id_shared: uses_of_id.get(row.cells[0]) != 1,
    line: row.line,
    outline: if row.fault is some(why) { :unreadable(why) } else { Outline.parse(row.cells[1]) },
  })
}

pub fn cable_map(text: Str) -> CableMap {
  CableMap(sheet.rows(text, ["cable", "uncertainty", "route"]).flat_map(row => routes_in(row)))
}

pub fn mapped_areas(text: Str) -> Coverage {
  Coverage(sheet.rows(text, ["area"]).flat_map(row => areas_in(row)))
}

fn routes_in(row: Row) -> List<Route> {
  if row.fault is some(why) { fail bad(row, why) }
  [cable, uncertainty_text, route_text] = row.cells else panic("three columns were asked for")
  if cable.is_empty() { fail bad(row, "the cable has no name") }

  uncertainty = length.parse(uncertainty_text) catch misfit {
    fail bad(row, "the uncertainty '{uncertainty_text}' {misfit.message}")
  }

  if uncertainty.negative { fail bad(row, "the uncertainty is negative") }

  lines = wkt.lines(route_text) catch e { fail bad(row, e.why) }
  if lines.any(points => points.size < 2) { fail bad(row, "a route needs at least two points") }
  lines.map(points => Route(cable, uncertainty, points))
}

fn areas_in(row: Row) -> List<Polygon> {
  if row.fault is some(why) { fail bad(row, why) }
  drawings = wkt.polygons(row.cells[0]) catch e { fail bad(row, e.why) }
  drawings.map(drawing => Polygon(drawing.rings)) catch flaw { fail bad(row, flaw.message()) }
}

fn bad(row: Row, why: Str) -> BadLine { BadLine { line: row.line, why } }
