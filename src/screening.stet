// Decides what each ticket needs.
import ./cables { CableMap }
import ./coverage { Coverage }
import ./geometry { Point }
import ./length { Distance }
import ./polygon { Polygon }
import ./shapes { Line, Part }
import ./sheet { Fault }
import ./wkt { Shape }

pub type Outline =
  | well_formed(parts: List<Part>)
  // Nobody can tell just what was meant, so a rectangle around each part's points stands in for it.
  | misshapen(why: Text, rectangles: List<Part>)
  | unreadable(why: Text)

// These are the polygons in the text, side for side.
pub spec fn are_drawn_in(polygons: [Polygon], text: Str) -> Bool {
  wkt.polygons(text) returns drawings
    and polygons.size == drawings.size
    and every at, each in polygons { each.is_made_from(drawings[at].rings) }
}

// These are the shape's parts, side for side, and each is well formed.
spec fn are_parts_of(parts: [Part], shape: Shape) -> Bool {
  match shape {
    :polygons(drawings) => parts.size == drawings.size and every at, each in parts {
      each is :area(area) and area.is_made_from(drawings[at].rings)
    }
    :lines(chains) => parts.size == chains.size and every at, each in parts {
      each is :line(line) and line.is_drawn_by(chains[at]) and is_open_line(chains[at])
    }
    :points(dots) => parts.size == dots.size
      and every at, each in parts { each is :line(line) and line.is_drawn_by([dots[at]]) }
  }
}

// It has two points or more, and only ends where it starts if it never leaves there.
spec fn is_open_line(points: [Point]) -> Bool {
  points.size >= 2
    and (points[0] != points[points.size - 1] or every point in points { point == points[0] })
}

spec fn are_rectangles_around(rectangles: [Part], shape: Shape) -> Bool {
  match shape {
    :polygons(drawings) => rectangles.size == drawings.size and every at, each in rectangles {
      is_rectangle_around(each, drawings[at].rings.flat_map(ring => ring))
    }
    :lines(chains) => rectangles.size == chains.size
      and every at, each in rectangles { is_rectangle_around(each, chains[at]) }
    :points(dots) => rectangles.size == dots.size
      and every at, each in rectangles { is_rectangle_around(each, [dots[at]]) }
  }
}

spec fn is_rectangle_around(rectangle: Part, points: [Point]) -> Bool {
  rectangle is :area(area) and area.is_rectangle_around(points)
}

// It has a part for each one in the text, and is only unreadable if the text is. A point or a line
// is only well formed with a buffer.
pub spec fn Outline.is_read_from(self, text: Str, buffer: Int) -> Bool {
  match self {
    :well_formed(parts) => wkt.shape(text) returns shape
      and are_parts_of(parts, shape)
      and (shape is :polygons(_) or buffer > 0)
    :misshapen(_, rectangles) =>
      wkt.shape(text) returns shape and are_rectangles_around(rectangles, shape)
    :unreadable(_) => wkt.shape(text) fails _
  }
}

// The ground that's checked for cables.
pub spec fn Outline.digs(self) -> [Part] {
  match self {
    :well_formed(parts) => parts
    :misshapen(_, rectangles) => rectangles
    :unreadable(_) => []
  }
}

data Misshapen { why: Text }

// `buffer` is none if the ticket's can't be used.
pub fn Outline.parse(text: Str, buffer: Distance?) -> Outline {
  claim result.is_read_from(text, if buffer is some(size) { size.value() } else { 0 })
  claim if result is :well_formed(_) { buffer is not none }

  shape = wkt.shape(text) catch e { return :unreadable(e.why) }
  parts = parts_of(shape) catch e { return misshapen(e.why, shape) }
  size = buffer else return misshapen("the buffer isn't a number of 0 or more", shape)

  // A margin doesn't make up for this, since nobody has said how large the dig is.
  if size.is_zero() and shape is not :polygons(_) {
    return misshapen("a point or line needs a buffer above 0", shape)
  }

  :well_formed(parts)
}

fn parts_of(shape: Shape) -> List<Part> {
  claim if succeeds { are_parts_of(result, shape) }

  match shape {
    :polygons(drawings) => drawings.map(drawing => Part.area(Polygon(drawing.rings))) catch flaw {
      fail Misshapen { why: flaw.message() }
    }
    :lines(chains) => {
      if chains.any(points => points.size < 2) {
        fail Misshapen { why: "a line needs at least two points" }
      }

      if chains.any(points => is_closed(points)) {
        fail Misshapen { why: "a closed line may be meant as an area" }
      }

      chains.map(points => Part.line(Line(points)))
    }
    :points(dots) => dots.map(dot => Part.line(Line([dot])))
  }
}

fn is_closed(points: [Point]) -> Bool {
  points[0] == points[points.size - 1] and points.any(point => point != points[0])
}

fn misshapen(why: Str, shape: Shape) -> Outline {
  claim result is :misshapen(_, rectangles) and are_rectangles_around(rectangles, shape)

  :misshapen(why, shape.points_by_part().map(points => Part.area(Polygon.rectangle_around(points))))
}

pub data Ticket {
  id: Text,
  line: Int,  // where it starts in its file
  outline: Outline,
  buffer: Distance = length.zero(),
  is_id_shared: Bool = false,
  fault: Fault? = none,          // if its row is damaged
  id_also_on_line: Int? = none,  // if it isn't, the first damaged line that has its id as a piece
}

pub type Reason =
  | no_id
  | shared_id
  | id_on_damaged_line(line: Int)
  | misshapen_outline(why: Text)
  | unreadable_outline(why: Text)
  | beyond_coverage(spot: Point)

pub data Finding { reasons_for_review: List<Reason>, cables: List<Text> }

pub type Verdict = clear | locate | review

pub fn Finding.verdict(self) -> Verdict {
  if not @reasons_for_review.is_empty() {
    :review
  } else if not @cables.is_empty() {
    :locate
  } else {
    :clear
  }
}

pub fn screen(ticket: Ticket, margin: Distance, map: CableMap, coverage: Coverage) -> Finding {
  spec full_reach = ticket.buffer.value() + margin.value()

  // Every cable that needs a locate is listed, even on a ticket that goes to review.
  claim every dig in ticket.outline.digs() {
    every route in map.routes {
      if route.needs_locate(dig, full_reach) {
        result.cables.has(route.cable) and result.verdict() != :clear
      }
    }
  }

  // A ticket goes to review if even one point within its reach is off the maps.
  claim if ticket.outline is :well_formed(parts) and result.verdict() != :review {
    every dig in parts { coverage.covers_near(dig, full_reach) }
  }

  // With no reach, a ticket that's sound and wholly on the maps doesn't.
  claim if ticket.outline is :well_formed(parts)
      and full_reach == 0
      and not ticket.id.is_blank()
      and not ticket.is_id_shared
      and ticket.id_also_on_line is none {
    if every dig in parts { coverage.covers_near(dig, 0) } { result.verdict() != :review }
  }

  claim if ticket.outline is not :well_formed(_) { result.verdict() == :review }
  claim if ticket.id.is_blank() or ticket.is_id_shared { result.verdict() == :review }
  claim if ticket.id_also_on_line is not none { result.verdict() == :review }

  var finding = screen_outline(ticket.outline, ticket.buffer.add(margin), map, coverage)

  // A verdict that can't be matched to one dig might be applied to the wrong one.
  if ticket.id.is_blank() {
    finding.reasons_for_review.push(:no_id)
  } else if ticket.is_id_shared {
    finding.reasons_for_review.push(:shared_id)
  } else if ticket.id_also_on_line is some(line) {
    finding.reasons_for_review.push(:id_on_damaged_line(line))
  }

  finding
}

fn screen_outline(outline: Outline, reach: Distance, map: CableMap, coverage: Coverage) -> Finding {
  match outline {
    :well_formed(parts) => Finding {
      reasons_for_review: parts
        .filter_map(dig => coverage.unmapped_spot_near(dig, reach))
        .map(spot => Reason.beyond_coverage(spot)),
      cables: map.cables_touching(parts, reach),
    }
    :misshapen(why, rectangles) => Finding {
      reasons_for_review: [:misshapen_outline(why)],
      cables: map.cables_touching(rectangles, reach),
    }
    :unreadable(why) => Finding { reasons_for_review: [:unreadable_outline(why)], cables: [] }
  }
}
