// Coarse boxes in plain Ints, which rule out far-off things before any exact test. A box counts in
// cells of about a thousandth of a map unit, and includes every cell that its contents touch.
part proofs/bounds

import big { Integer }
import ./geometry { Nearby, Point, Segment }
import ./ratio { Fraction, at_most, less, whole }

const cell_bits = 123  // 2^123 is about 10^37, and a map unit is 10^40.

pub data Bounds { left: Int, right: Int, bottom: Int, top: Int }

// The least coordinate in a cell.
pub spec fn edge(cell_number: Int) -> Int { cell_number * (1 << cell_bits) }

// The cells from `low` to `high` include all that's within `reach` of a coordinate.
pub spec fn cells_hold(low: Int, high: Int, coordinate: Integer, reach: Int) -> Bool {
  edge(low) <= coordinate.value() - reach and coordinate.value() + reach < edge(high + 1)
}

pub spec fn Bounds.holds_point(self, point: Point, reach: Int) -> Bool {
  cells_hold(@left, @right, point.x, reach) and cells_hold(@bottom, @top, point.y, reach)
}

pub spec fn Bounds.holds(self, segment: Segment, reach: Int) -> Bool {
  @holds_point(segment.start, reach) and @holds_point(segment.end, reach)
}

pub spec fn is_in_cells(x: Fraction, low: Int, high: Int) -> Bool {
  at_most(whole(edge(low)), x) and less(x, whole(edge(high + 1)))
}

pub spec fn Bounds.has(self, x: Fraction, y: Fraction) -> Bool {
  is_in_cells(x, @left, @right) and is_in_cells(y, @bottom, @top)
}

pub fn cell(coordinate: Integer) -> Int {
  claim cells_hold(result, result, coordinate, 0)

  coordinate.shr(cell_bits).to_int() else panic("length.parse limits a number's size")
}

fn start_of(cell_number: Int) -> Integer {
  claim result.value() == edge(cell_number)

  Integer.from_int(cell_number).shl(cell_bits)
}

// The bottom left and top right corners of the box's ground, or none if the box is inside out.
pub fn Bounds.corners(self) -> (Point, Point)? {
  if @right < @left or @top < @bottom { return none }
  low = Point { x: start_of(@left), y: start_of(@bottom) }
  high = Point { x: start_of(@right + 1), y: start_of(@top + 1) }
  (low, high)
}

// The box around the whole vertical line at `x`.
pub fn Bounds.column(x: Integer) -> Bounds {
  at = cell(x)
  Bounds { left: at, right: at, bottom: Int.min_value(), top: Int.max_value() }
}

pub fn Bounds.of_point(point: Point) -> Bounds {
  (x, y) = (cell(point.x), cell(point.y))
  Bounds { left: x, right: x, bottom: y, top: y }
}

// The box around all that lies within `reach` of a segment.
pub fn Bounds.around(segment: Segment, reach: Integer) -> Bounds {
  claim result.holds(segment, reach.value())

  Bounds.of_segment(segment).widened(reach)
}

// This box has all that lies within `reach` of the other.
pub spec fn Bounds.surrounds(self, other: Bounds, reach: Int) -> Bool {
  edge(@left) <= edge(other.left) - reach
    and edge(other.right) + reach <= edge(@right)
    and edge(@bottom) <= edge(other.bottom) - reach
    and edge(other.top) + reach <= edge(@top)
}

pub fn Bounds.widened(self, reach: Integer) -> Bounds {
  claim result.surrounds(self, reach.value())

  Bounds { left, right, bottom, top } = self
  margin = cell(reach) + 1  // Rounds up.
  Bounds { left: left - margin, right: right + margin, bottom: bottom - margin, top: top + margin }
}

pub fn Bounds.of_segment(segment: Segment) -> Bounds {
  claim result.holds(segment, 0)

  Bounds.of_point(segment.start).union(Bounds.of_point(segment.end))
}

// With no boxes, the result is inside out, and adds nothing to a union.
pub fn Bounds.of_all(boxes: [Bounds]) -> Bounds {
  claim every box in boxes { result.contains(box) }

  (low, high) = (Int.min_value(), Int.max_value())
  var all = Bounds { left: high, right: low, bottom: high, top: low }
  for box in boxes { all = all.union(box) }
  all
}

pub fn Bounds.union(self, other: Bounds) -> Bounds {
  Bounds {
    left: min(@left, other.left),
    right: max(@right, other.right),
    bottom: min(@bottom, other.bottom),
    top: max(@top, other.top),
  }
}

pub spec fn Bounds.contains(self, other: Bounds) -> Bool {
  @left <= other.left and other.right <= @right and @bottom <= other.bottom and other.top <= @top
}

pub fn Bounds.overlaps(self, other: Bounds) -> Bool {
  @left <= other.right and other.left <= @right and @bottom <= other.top and other.bottom <= @top
}

// Rounding to cells never hides two segments from each other.
pub proof fn near_segments_overlap(
  a: Segment,
  a_box: Bounds,
  b: Segment,
  b_box: Bounds,
  a_reach: Int,
  b_reach: Int,
) {
  require a_reach >= 0, b_reach >= 0, a_box.holds(a, a_reach), b_box.holds(b, b_reach)
  claim if geometry.come_within(a, b, a_reach + b_reach) { a_box.overlaps(b_box) }

  if geometry.come_within(a, b, a_reach + b_reach) { near_on_each_axis(a, b, a_reach + b_reach) }
}
