// A side's halo is a polygon that has all the ground within a reach of that side, and under 2%
// more. It's the ground that a coin of twenty corners covers as its middle slides along the side.
//
// Every reach uses the same coin, scaled up, so a greater reach never leaves out any ground that a
// smaller one took in. That's why raising the margin can't clear a ticket.
part proofs/halos

import big { Integer }
import ./bounds { Bounds }
import ./geometry { Nearby, Point, Segment }
import ./polygon { Polygon }
import ./ratio { Fraction }

const radius = 100
const outer_radius = 102
const edge_count = 10  // in half of the coin

// A box is snug if at least half of it is in the swath of areas that its halos touch. Checking it
// then wastes no more work than it puts to use, and may save drawing every halo.
const max_box_to_swath = 2.0

type Corner = Int where 0 <= it <= edge_count
type Edge = Int where 0 <= it < edge_count  // It has the number of the corner that it starts at.

// Half of the coin's corners, from left to right along its bottom, and then the next. Every edge is
// at least `radius` from the middle, and every corner is nearer than `outer_radius`.
table rim(corner: Corner) -> (Int, Int) {
  0  => (-100, -15)
  1  => (-91, -46)
  2  => (-72, -72)
  3  => (-46, -91)
  4  => (-15, -100)
  5  => (15, -100)
  6  => (46, -91)
  7  => (72, -72)
  8  => (91, -46)
  9  => (100, -15)
  10 => (100, 15)
}

// The reach, rounded up to suit the coin.
pub spec fn rounded(reach: Int) -> Int { (reach + radius - 1).floor_div(radius) * radius }

pub fn around(side: Segment, reach: Integer) -> Polygon {
  require reach.sign() > 0
  claim every at: Nearby {
    if at.is_within(reach.value()) { result.has_point(at.x(side), at.y(side)) }
  }

  claim every box: Bounds {
    if box.holds(side, rounded(reach.value())) {
      every edge in result.sides { box.holds(edge, 0) }
    }
  }

  (left, right) = if side.start.x.compare(side.end.x) <= 0 {
    (side.start, side.end)
  } else {
    (side.end, side.start)
  }

  scale = scale_for(reach)
  outermost = outermost_corner(right.minus(left))

  // The upper half is the lower one, turned half way round.
  halo =
    Polygon.through(half(left, right, scale, outermost) + half(right, left, scale.neg(), outermost))
  spec lower = Half { start: left, end: right, scale: scale.value(), outermost }
  spec upper = Half { start: right, end: left, scale: -scale.value(), outermost }
  prove lower.has_sides(halo.sides[..edge_count + 1])
  prove upper.has_sides(halo.sides[edge_count + 1..])
  prove every at: Nearby {
    if at.is_within(reach.value()) { halo.has_point(at.x(side), at.y(side)) }
  } by {
    halo_has_point(halo, lower, side, reach.value(), at)
  }

  prove every box: Bounds {
    if box.holds(side, rounded(reach.value())) {
      every edge in halo.sides { box.holds(edge, 0) }
    }
  } by {
    half_stays_in_box(lower, halo.sides[..edge_count + 1], box)
    half_stays_in_box(upper, halo.sides[edge_count + 1..], box)
  }

  halo
}

// A box that has the halos of all these sides.
pub fn bounds_of(sides: [Segment], reach: Integer) -> Bounds {
  require sides.size > 0
  claim every side in sides { result.holds(side, rounded(reach.value())) }

  Bounds.of_all(sides.map(side => Bounds.of_segment(side)))
    .widened(scale_for(reach).mul_int(radius))
}

// Estimates whether the areas in the halos' box are mostly ones that the halos touch. A long
// diagonal's aren't, so its box costs more to check than its halos do. No verdict depends on this.
pub fn are_snug_in(box: Bounds, sides: [Segment], reach: Integer, area_count: Size) -> Bool {
  if area_count == 0 { return true }
  ground = width(box) * height(box)
  area_width = (ground / F64(area_count)).sqrt()

  // A halo reaches out on both sides, and the areas that it touches add half a width to each.
  swath = 2.0 * F64(bounds.cell(reach)) + area_width
  course = sides.map(side => Bounds.of_segment(side)).sum(each => width(each).hypot(height(each)))
  ground <= max_box_to_swath * swath * (course + swath)
}

fn width(box: Bounds) -> F64 { F64(box.right - box.left + 1) }

fn height(box: Bounds) -> F64 { F64(box.top - box.bottom + 1) }

// No corner of a halo is this far from its side.
pub fn outer_reach(reach: Integer) -> Integer {
  claim if reach.value() > 0 { result.value() >= reach.value() }

  scale_for(reach).mul_int(outer_radius)
}

// Rounds up.
fn scale_for(reach: Integer) -> Integer {
  claim result.value() * radius == rounded(reach.value())

  division = reach.add_int(radius - 1).div_rem_floor(Integer.from_int(radius))
  (division else panic("the radius isn't zero")).quotient
}

// The corner that's farthest to the right of a course, which mustn't head west.
fn outermost_corner(course: Point) -> Edge {
  proved require course.x.value() >= 0
  claim is_outermost(result, course.x.value(), course.y.value())

  for corner in 0..edge_count - 1 {
    invariant every edge: Edge {
      if edge < corner { across(edge, course.x.value(), course.y.value()) > 0 }
    }

    ((x, y), (next_x, next_y)) = (rim(corner), rim(corner + 1))
    if course.x.mul_int(next_y - y).compare(course.y.mul_int(next_x - x)) >= 0 { return corner }
  }

  edge_count - 1
}

// Follows the coin at `start` as far as its outermost corner, and goes on from there at `end`.
fn half(start: Point, end: Point, scale: Integer, outermost: Edge) -> List<Point> {
  claim result.size == edge_count + 1
  claim every at, point in result {
    Half { start, end, scale: scale.value(), outermost }.has_corner(point, at)
  }

  List.filled_by(edge_count + 1, at => {
    if at <= outermost { on_rim(start, scale, at) } else { on_rim(end, scale, at - 1) }
  })
}

fn on_rim(middle: Point, scale: Integer, corner: Corner) -> Point {
  claim is_on_rim(result, middle, scale.value(), corner)

  (x, y) = rim(corner)
  Point { x: middle.x.add(scale.mul_int(x)), y: middle.y.add(scale.mul_int(y)) }
}
