// A hull is the convex ground around some corners. A long slanted side's box overlaps much that the
// side is nowhere near, but a hull can tell that the side passes it by.
import big { Integer }
import ./bounds { Bounds }
import ./geometry { Point, Segment }
import ./length
import ./polygon { Polygon }

// Each corner is tried against each line, so more sides than this make do with their box.
const max_sides = 32

// It's the part of the box that's within `reach` of the ground between the corners.
pub type Hull { pub readonly box: Bounds, corners: List<Point>, reach: Integer }

pub fn Hull.of_box(box: Bounds) -> Hull {
  low = Point { x: bounds.start_of(box.left), y: bounds.start_of(box.bottom) }
  high = Point { x: bounds.start_of(box.right + 1), y: bounds.start_of(box.top + 1) }
  corners: List<Point> = if box.right < box.left or box.top < box.bottom {
    []
  } else {
    [low, high, Point { x: high.x, y: low.y }, Point { x: low.x, y: high.y }]
  }

  Hull { box, corners, reach: length.zero() }
}

pub fn Hull.of_polygon(shape: Polygon) -> Hull {
  Hull.around(shape.sides, length.zero(), shape.index.extent)
}

// The part of the box that's within `reach` of the sides, or between them.
pub fn Hull.around(sides: [Segment], reach: Integer, box: Bounds) -> Hull {
  if sides.size > max_sides { return Hull.of_box(box) }
  var corners = sides.flat_map(side => [side.start, side.end])
  corners.dedup()
  Hull { box, corners, reach }
}

// It may miss a side that passes close by. A long hull runs roughly from its first corner to its
// middle one.
fn Hull.is_passed_by(self, side: Segment) -> Bool {
  first = @corners.first() else return true
  @is_parted_from(side, side.direction())
    or @is_parted_from(side, @corners[@corners.size / 2].minus(first))
}

// Returns whether some line on this course has the hull above it and the side below, or the
// reverse.
fn Hull.is_parted_from(self, side: Segment, course: Point) -> Bool {
  if course.x.is_zero() { return false }
  (start, end) = (course.cross(side.start), course.cross(side.end))
  hand = course.cross(@corners[0]).compare(start)
  nearest = if end.compare(start) == hand { end } else { start }

  // A gap is scaled by the course's length. Comparing squares avoids a square root.
  limit = @reach.mul(@reach).mul(course.dot(course))
  @corners.all(corner => {
    gap = course.cross(corner).sub(nearest)
    gap.sign() == hand and gap.mul(gap).compare(limit) > 0
  })
}

// The sides of the shape that may come into the hull.
pub fn Hull.sides_near(self, shape: Polygon) -> List<Segment> {
  shape.index.find(@box).filter(at => not @is_passed_by(shape.sides[at])).map(at => shape.sides[at])
}

// How much of a hull a shape has.
pub type Share = all | nothing | unknown

pub fn Hull.share_in(self, shape: Polygon) -> Share {
  corner = @corners.first() else return :nothing
  if not shape.index.find(@box).all(at => @is_passed_by(shape.sides[at])) { return :unknown }

  // No border comes into the hull, so one corner tells.
  if shape.encloses(corner) { :all } else { :nothing }
}
