// Decides what each ticket needs.
import ./cables { CableMap }
import ./coverage { Coverage }
import ./geometry { Point }
import ./length { Distance }
import ./polygon { Polygon }
import ./shapes { Part }
import ./wkt

pub type Outline =
  | well_formed(parts: List<Part>)
  // Nobody can tell just what was meant, so a rectangle around each part's points stands in for it.
  | misshapen(why: Text, rectangles: List<Part>)
  | unreadable(why: Text)

// These are the polygons in the text, side for side.
pub spec fn are_drawn_in(polygons: [Polygon], text: Str) -> Bool {
  wkt.polygons(text) returns drawings
    and polygons.size == drawings.size
    and every at, each in polygons { each.is_made_from(drawings[at].rings) }
}

// It has a part for each one in the text, and is only unreadable if the text is.
pub spec fn Outline.is_read_from(self, text: Str) -> Bool {
  match self {
    :well_formed(parts) => wkt.polygons(text) returns drawings
      and parts.size == drawings.size
      and every at, each in parts {
        each is :area(area) and area.is_made_from(drawings[at].rings)
      }
    :misshapen(_, rectangles) => wkt.polygons(text) returns drawings
      and rectangles.size == drawings.size
      and every at, each in rectangles {
        each is :area(area) and area.is_rectangle_around(drawings[at].rings.flat_map(ring => ring))
      }
    :unreadable(_) => wkt.polygons(text) fails _
  }
}

// The ground that's checked for cables.
pub spec fn Outline.digs(self) -> [Part] {
  match self {
    :well_formed(parts) => parts
    :misshapen(_, rectangles) => rectangles
    :unreadable(_) => []
  }
}

// `buffer` is none if the ticket's can't be used.
pub fn Outline.parse(text: Str, buffer: Distance?) -> Outline {
  claim result.is_read_from(text)
  claim if result is :well_formed(_) { buffer is not none }

  drawings = wkt.polygons(text) catch e { return :unreadable(e.why) }
  parts = drawings.map(drawing => Part.area(Polygon(drawing.rings))) catch flaw {
    return misshapen(flaw.message(), drawings)
  }

  if buffer is none {
    return misshapen("the buffer isn't a number of 0 or more", drawings)
  }

  :well_formed(parts)
}

fn misshapen(why: Str, drawings: [wkt.Drawing]) -> Outline {
  rectangles = drawings.map(
    drawing => Part.area(Polygon.rectangle_around(drawing.rings.flat_map(ring => ring)))
  )
  :misshapen(why, rectangles)
}

pub data Ticket {
  id: Text,
  line: Int,  // where it starts in its file
  outline: Outline,
  buffer: Distance = length.zero(),
  is_id_shared: Bool = false,
  damaged_text: Text? = none,    // its whole line, if its row is damaged
  id_also_on_line: Int? = none,  // if it isn't, the first damaged line that has its id as a piece
}

pub type Reason =
  | no_id
  | shared_id
  | id_on_damaged_line(line: Int)
  | misshapen_outline(why: Text)
  | unreadable_outline(why: Text)
  | beyond_coverage(spot: Point)

pub data Finding { reasons_for_review: List<Reason>, cables: List<Text> }

pub type Verdict = clear | locate | review

pub fn Finding.verdict(self) -> Verdict {
  if not @reasons_for_review.is_empty() {
    :review
  } else if not @cables.is_empty() {
    :locate
  } else {
    :clear
  }
}

pub fn screen(ticket: Ticket, margin: Distance, map: CableMap, coverage: Coverage) -> Finding {
  spec full_reach = ticket.buffer.value() + margin.value()

  // Every cable that needs a locate is listed, even on a ticket that goes to review.
  claim every dig in ticket.outline.digs() {
    every route in map.routes {
      if route.needs_locate(dig, full_reach) {
        result.cables.has(route.cable) and result.verdict() != :clear
      }
    }
  }

  // A ticket goes to review if even one point within its reach is off the maps.
  claim if ticket.outline is :well_formed(parts) and result.verdict() != :review {
    every dig in parts { coverage.covers_near(dig, full_reach) }
  }

  // With no reach, a ticket that's sound and wholly on the maps doesn't.
  claim if ticket.outline is :well_formed(parts)
      and full_reach == 0
      and not ticket.id.is_blank()
      and not ticket.is_id_shared
      and ticket.id_also_on_line is none {
    if every dig in parts { coverage.covers_near(dig, 0) } { result.verdict() != :review }
  }

  claim if ticket.outline is not :well_formed(_) { result.verdict() == :review }
  claim if ticket.id.is_blank() or ticket.is_id_shared { result.verdict() == :review }
  claim if ticket.id_also_on_line is not none { result.verdict() == :review }

  var finding = screen_outline(ticket.outline, ticket.buffer.add(margin), map, coverage)

  // A verdict that can't be matched to one dig might be applied to the wrong one.
  if ticket.id.is_blank() {
    finding.reasons_for_review.push(:no_id)
  } else if ticket.is_id_shared {
    finding.reasons_for_review.push(:shared_id)
  } else if ticket.id_also_on_line is some(line) {
    finding.reasons_for_review.push(:id_on_damaged_line(line))
  }

  finding
}

fn screen_outline(outline: Outline, reach: Distance, map: CableMap, coverage: Coverage) -> Finding {
  match outline {
    :well_formed(parts) => Finding {
      reasons_for_review: parts
        .filter_map(dig => coverage.unmapped_spot_near(dig, reach))
        .map(spot => Reason.beyond_coverage(spot)),
      cables: map.cables_touching(parts, reach),
    }
    :misshapen(why, rectangles) => Finding {
      reasons_for_review: [:misshapen_outline(why)],
      cables: map.cables_touching(rectangles, reach),
    }
    :unreadable(why) => Finding { reasons_for_review: [:unreadable_outline(why)], cables: [] }
  }
}
