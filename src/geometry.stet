// Points and segments, and whether two segments come within a distance of each other. All of it is
// exact.
part proofs/geometry

import big { Integer }
import ./length
import ./ratio { Fraction }

// Also serves as a vector.
pub data Point { x: Integer, y: Integer }

// Includes both of its ends, which may be the same point.
pub data Segment { start: Point, end: Point }

pub fn Point.text(self) -> Text { "({length.text(@x)} {length.text(@y)})" }

pub fn Point.rough_text(self) -> Text { Point { x: length.rough(@x), y: length.rough(@y) }.text() }

pub fn Point.minus(self, other: Point) -> Point { Point { x: @x.sub(other.x), y: @y.sub(other.y) } }

pub fn Point.dot(self, other: Point) -> Integer { @x.mul(other.x).add(@y.mul(other.y)) }

// Positive if `other` points to the left of this vector, and zero if they're parallel.
pub fn Point.cross(self, other: Point) -> Integer { @x.mul(other.y).sub(@y.mul(other.x)) }

// The segments that join each point to the next.
pub spec fn path_through(points: [Point]) -> [Segment] {
  range_list(0, points.size - 1).map(at => Segment { start: points[at], end: points[at + 1] })
}

pub fn segments_through(points: [Point]) -> List<Segment> {
  require points.size > 0
  claim result == path_through(points)

  List.filled_by(points.size - 1, at => Segment { start: points[at], end: points[at + 1] })
}

// Returns whether the vertical line at `x` crosses the segment. Only the left end counts, so a ring
// is crossed an even number of times even if the line goes through a corner.
pub fn Segment.straddles(self, x: Integer) -> Bool {
  (@start.x.compare(x) <= 0) != (@end.x.compare(x) <= 0)
}

// The same as `straddles`, for any x.
pub spec fn Segment.reaches(self, x: Fraction) -> Bool {
  ratio.less(x, ratio.whole(@start.x.value())) != ratio.less(x, ratio.whole(@end.x.value()))
}

// The y at which the segment's line passes x.
pub spec fn Segment.height(self, x: Fraction) -> Fraction {
  opaque
  climb = @rise() * (x.top - @start.x.value() * x.bottom)
  ratio.fraction(@start.y.value() * @run() * x.bottom + climb, @run() * x.bottom)
}

// The segment passes through the point (x, y), or straight below it.
pub spec fn Segment.is_under(self, x: Fraction, y: Fraction) -> Bool {
  @reaches(x) and ratio.at_most(@height(x), y)
}

pub fn Segment.passes_below(self, point: Point) -> Bool {
  claim result == (@offset_from(point) < 0)

  if not @straddles(point.x) { return false }
  (left, right) = if @start.x.compare(@end.x) <= 0 { (@start, @end) } else { (@end, @start) }
  turn(left, right, point).sign() > 0
}

// Positive if `point` is to the left of the line from `start` through `end`.
pub fn turn(start: Point, end: Point, point: Point) -> Integer {
  spec whole = end.x.value() - start.x.value()
  claim result.value()
    == point.y.value() * whole - between(start.y, end.y, point.x.value() - start.x.value(), whole)

  end.minus(start).cross(point.minus(start))
}

pub fn Segment.text(self) -> Text { "{@start.text()}-{@end.text()}" }

pub spec fn Segment.run(self) -> Int { @end.x.value() - @start.x.value() }

pub spec fn Segment.rise(self) -> Int { @end.y.value() - @start.y.value() }

pub fn Segment.direction(self) -> Point {
  claim result.x.value() == @run() and result.y.value() == @rise()

  @end.minus(@start)
}

fn Segment.normal(self) -> Point { Point { x: @start.y.sub(@end.y), y: @end.x.sub(@start.x) } }

// A spot on each of two segments: `first / whole` of the way along one, and `second / whole` of the
// way along the other. The closest spots of two segments are always such fractions.
pub spec data Spots { first: Int, second: Int, whole: Int }

// A coordinate `share / whole` of the way from `start` to `end`, multiplied by `whole`.
pub spec fn between(start: Integer, end: Integer, share: Int, whole: Int) -> Int {
  start.value() * (whole - share) + end.value() * share
}

// These are the distances between the two spots along each axis, multiplied by `at.whole`.
pub spec fn x_gap(a: Segment, b: Segment, at: Spots) -> Int {
  between(b.start.x, b.end.x, at.second, at.whole) - between(a.start.x, a.end.x, at.first, at.whole)
}

pub spec fn y_gap(a: Segment, b: Segment, at: Spots) -> Int {
  between(b.start.y, b.end.y, at.second, at.whole) - between(a.start.y, a.end.y, at.first, at.whole)
}

pub spec fn is_close_at(a: Segment, b: Segment, reach: Int, at: Spots) -> Bool {
  dx = x_gap(a, b, at)
  dy = y_gap(a, b, at)
  at.whole > 0
    and 0 <= at.first <= at.whole
    and 0 <= at.second <= at.whole
    and dx * dx + dy * dy <= (reach * at.whole) * (reach * at.whole)
}

// Some spot on `a` is no further than `reach` from some spot on `b`.
pub spec fn come_within(a: Segment, b: Segment, reach: Int) -> Bool {
  any at: Spots { is_close_at(a, b, reach, at) }
}

// A point beside a segment: `share / whole` of the way along it, and then (dx, dy) / whole away.
pub spec data Nearby { share: Int, dx: Int, dy: Int, whole: Int } where whole > 0

pub spec fn Nearby.is_within(self, reach: Int) -> Bool {
  0 <= @share <= @whole and @dx * @dx + @dy * @dy < (reach * @whole) * (reach * @whole)
}

pub spec fn Nearby.x(self, side: Segment) -> Fraction {
  Fraction { top: between(side.start.x, side.end.x, @share, @whole) + @dx, bottom: @whole }
}

pub spec fn Nearby.y(self, side: Segment) -> Fraction {
  Fraction { top: between(side.start.y, side.end.y, @share, @whole) + @dy, bottom: @whole }
}

// Negative if the segment passes straight below the point, positive if above, and otherwise 0.
pub spec fn Segment.offset_from(self, point: Point) -> Int {
  (left, right) = if @start.x.value() <= @end.x.value() { (@start, @end) } else { (@end, @start) }
  share = point.x.value() - left.x.value()
  whole = right.x.value() - left.x.value()
  if 0 <= share < whole {
    between(left.y, right.y, share, whole) - point.y.value() * whole
  } else {
    0
  }
}

// Returns whether the segments come within `reach` of each other. With a reach of 0, that's whether
// they touch or cross.
pub fn are_near(a: Segment, b: Segment, reach: Integer) -> Bool {
  claim if come_within(a, b, reach.value()) { result }

  // If there's a gap, the shortest line across it is square to one segment or joins two ends.
  not (has_gap_along(a.normal(), a, b, reach)
    or has_gap_along(b.normal(), a, b, reach)
    or has_gap_along(b.start.minus(a.start), a, b, reach)
    or has_gap_along(b.start.minus(a.end), a, b, reach)
    or has_gap_along(b.end.minus(a.start), a, b, reach)
    or has_gap_along(b.end.minus(a.end), a, b, reach))
}

// Returns whether the segments' shadows on a line that runs along `axis` are more than `reach`
// apart. Shadows are never further apart than what casts them, so any axis is safe to try.
fn has_gap_along(axis: Point, a: Segment, b: Segment, reach: Integer) -> Bool {
  claim if result { not come_within(a, b, reach.value()) }

  (a_low, a_high) = shadow(axis, a)
  (b_low, b_high) = shadow(axis, b)
  gap = if a_high.compare(b_low) < 0 { b_low.sub(a_high) } else { a_low.sub(b_high) }
  if gap.sign() <= 0 { return false }

  // The gap is scaled by the axis's length. Comparing squares avoids a square root.
  is_wide = gap.mul(gap).compare(reach.mul(reach).mul(axis.dot(axis))) > 0
  if is_wide {
    proof wide_gap_keeps_apart(axis.x.value(), axis.y.value(), a, b, reach.value(), gap.value())
  }

  is_wide
}

// Returns the low and high ends of a segment's shadow, multiplied by the axis's length.
fn shadow(axis: Point, segment: Segment) -> (Integer, Integer) {
  start = axis.dot(segment.start)
  end = axis.dot(segment.end)
  if start.compare(end) <= 0 { (start, end) } else { (end, start) }
}
