// A hull is the convex ground around some corners. A long slanted side's box overlaps much that the
// side is nowhere near, but a hull can tell that the side passes it by.
part proofs/hulls

import big { Integer }
import ./bounds { Bounds }
import ./geometry { Nearby, Point, Segment }
import ./length
import ./polygon { Polygon }
import ./ratio { Fraction, less, whole }

// Each corner is tried against each line, so more sides than this make do with their box.
const max_sides = 32

// It's the part of the box that's within `reach` of the ground between the corners.
pub type Hull { pub readonly box: Bounds, corners: List<Point>, reach: Integer }
  claim @corners.size == 0 or @box.holds_point(@corners[0], 0)

// The ground on one side of a line, where a * x + b * y is above `level`.
pub spec data HalfPlane { a: Int, b: Int, level: Int }

// Each half that has all that's within reach of the corners has the point too.
pub spec fn Hull.has(self, x: Fraction, y: Fraction) -> Bool {
  opaque
  @corners.size > 0 and @box.has(x, y) and every half: HalfPlane {
    if @is_in(half) { half.has(x, y) }
  }
}

// Any side of the shape that isn't one of these stays out of the hull.
pub spec fn Hull.is_met_only_by(self, sides: [Segment], shape: Polygon) -> Bool {
  every at, side in shape.sides { sides.has(side) or @is_clear_of(side, shape.index.boxes[at]) }
}

pub fn Hull.of_box(box: Bounds) -> Hull {
  claim result.box == box
  claim every x: Fraction {
    every y: Fraction { result.has(x, y) == box.has(x, y) }
  }

  (low, high) = box.corners() else return Hull { box, corners: [], reach: length.zero() }
  corners: List<Point> = [low, high, Point { x: high.x, y: low.y }, Point { x: low.x, y: high.y }]
  hull = Hull { box, corners, reach: length.zero() }
  proof corners_have_their_box(hull)
  hull
}

pub fn Hull.of_polygon(shape: Polygon) -> Hull {
  claim every x: Fraction {
    every y: Fraction {
      if shape.has_point(x, y) { result.has(x, y) }
    }
  }

  proof points_lie_among_sides(shape)
  Hull.around(shape.sides, length.zero(), shape.index.extent)
}

// The part of the box that's within `reach` of the sides, or between them.
pub fn Hull.around(sides: [Segment], reach: Integer, box: Bounds) -> Hull {
  proved require every side in sides { box.holds(side, 0) }
  claim every x: Fraction {
    every y: Fraction {
      if box.has(x, y) and lies_among(sides, reach.value(), x, y) { result.has(x, y) }
    }
  }

  if sides.size > max_sides { return Hull.of_box(box) }
  var corners = sides.flat_map(side => [side.start, side.end])
  corners.dedup()
  hull = Hull { box, corners, reach }
  proof ends_make_a_hull(hull, sides)
  hull
}

// It may miss a side that passes close by. A long hull runs roughly from its first corner to its
// middle one.
fn Hull.is_passed_by(self, side: Segment) -> Bool {
  claim if result { @corners.size == 0 or @is_apart_from(side) }

  first = @corners.first() else return true
  @is_parted_from(side, side.direction())
    or @is_parted_from(side, @corners[@corners.size / 2].minus(first))
}

// Returns whether some line on this course has the hull above it and the side below, or the
// reverse.
fn Hull.is_parted_from(self, side: Segment, course: Point) -> Bool {
  require @corners.size > 0
  claim if result { @is_apart_from(side) }

  if course.x.is_zero() { return false }
  (start, end) = (course.cross(side.start), course.cross(side.end))
  hand = course.cross(@corners[0]).compare(start)
  nearest = if end.compare(start) == hand { end } else { start }

  // A gap is scaled by the course's length. Comparing squares avoids a square root.
  limit = @reach.mul(@reach).mul(course.dot(course))
  spec half = HalfPlane.beside(course, nearest.value(), hand)
  for done, corner in @corners {
    invariant every seen in @corners[..done] { half.has_around(seen, @reach.value()) }

    gap = course.cross(corner).sub(nearest)
    if gap.sign() != hand or gap.mul(gap).compare(limit) <= 0 { return false }
    proof wide_gap_is_in_half(course, nearest.value(), hand, corner, @reach.value(), gap.value())
  }

  proof half_parts(self, half, side)
  true
}

// The sides of the shape that may come into the hull.
pub fn Hull.sides_near(self, shape: Polygon) -> List<Segment> {
  claim @is_met_only_by(result, shape)

  shape.index.find(@box).filter(at => not @is_passed_by(shape.sides[at])).map(at => shape.sides[at])
}

// How much of a hull a shape has.
pub type Share = all | nothing | unknown

pub fn Hull.share_in(self, shape: Polygon) -> Share {
  claim if result != :unknown {
    every x: Fraction {
      every y: Fraction {
        if @has(x, y) { shape.has_point(x, y) == (result == :all) }
      }
    }
  }

  corner = @corners.first() else return :nothing
  if not shape.index.find(@box).all(at => @is_passed_by(shape.sides[at])) { return :unknown }

  // No border comes into the hull, so one corner tells.
  proof first_corner_tells(self, shape)
  if shape.encloses(corner) { :all } else { :nothing }
}
