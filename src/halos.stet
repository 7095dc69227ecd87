// A side's halo is a polygon that has all the ground within a reach of that side, and under 2%
// more. It's the ground that a coin of twenty corners covers as its middle slides along the side.
//
// Every reach uses the same coin, scaled up, so a greater reach never leaves out any ground that a
// smaller one took in. That's why raising the margin can't clear a ticket.
import big { Integer }
import ./bounds { Bounds }
import ./geometry { Point, Segment }
import ./polygon { Polygon }

const radius = 100

// Half of the coin's corners, from left to right along its bottom, and then the next. Every edge is
// at least `radius` from the middle, and every corner is under 1.02 times that.
table rim(corner: Int) -> (Int, Int) {
  0    => (-100, -15)
  1    => (-91, -46)
  2    => (-72, -72)
  3    => (-46, -91)
  4    => (-15, -100)
  5    => (15, -100)
  6    => (46, -91)
  7    => (72, -72)
  8    => (91, -46)
  9    => (100, -15)
  else => (100, 15)
}

const edge_count = 10  // in half of the coin

pub fn around(side: Segment, reach: Integer) -> Polygon {
  require reach.sign() > 0

  (left, right) = if side.start.x.compare(side.end.x) <= 0 {
    (side.start, side.end)
  } else {
    (side.end, side.start)
  }

  scale = scale_for(reach)
  outermost = outermost_corner(right.minus(left))

  // The upper half is the lower one, turned half way round.
  Polygon.through(half(left, right, scale, outermost) + half(right, left, scale.neg(), outermost))
}

// A box that has the halos of all these sides.
pub fn bounds_of(sides: [Segment], reach: Integer) -> Bounds {
  require sides.size > 0

  Bounds.of_all(sides.map(side => Bounds.of_segment(side)))
    .widened(scale_for(reach).mul_int(radius))
}

// Rounds up.
fn scale_for(reach: Integer) -> Integer {
  division = reach.add_int(radius - 1).div_rem_floor(Integer.from_int(radius))
  (division else panic("the radius isn't zero")).quotient
}

// The corner that's farthest to the right of a course, which mustn't head west.
fn outermost_corner(course: Point) -> Int {
  for corner in 0..edge_count - 1 {
    ((x, y), (next_x, next_y)) = (rim(corner), rim(corner + 1))
    if course.x.mul_int(next_y - y).compare(course.y.mul_int(next_x - x)) >= 0 { return corner }
  }

  edge_count - 1
}

// Follows the coin at `start` as far as its outermost corner, and goes on from there at `end`.
fn half(start: Point, end: Point, scale: Integer, outermost: Int) -> List<Point> {
  List.filled_by(edge_count + 1, at => {
    if at <= outermost { on_rim(start, scale, at) } else { on_rim(end, scale, at - 1) }
  })
}

fn on_rim(middle: Point, scale: Integer, corner: Int) -> Point {
  (x, y) = rim(corner)
  Point { x: middle.x.add(scale.mul_int(x)), y: middle.y.add(scale.mul_int(y)) }
}
