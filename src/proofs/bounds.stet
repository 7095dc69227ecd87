// What a box tells of the segments in it: which others they may be near, and which points they're
// under.
part of bounds

spec fn ranges_are_near(a1: Integer, a2: Integer, b1: Integer, b2: Integer, reach: Int) -> Bool {
  min(a1.value(), a2.value()) <= max(b1.value(), b2.value()) + reach
    and min(b1.value(), b2.value()) <= max(a1.value(), a2.value()) + reach
}

proof fn near_on_each_axis(a: Segment, b: Segment, reach: Int) {
  require reach >= 0, geometry.come_within(a, b, reach)
  claim ranges_are_near(a.start.x, a.end.x, b.start.x, b.end.x, reach)
  claim ranges_are_near(a.start.y, a.end.y, b.start.y, b.end.y, reach)

  if not ranges_are_near(a.start.x, a.end.x, b.start.x, b.end.x, reach) {
    geometry.wide_gap_keeps_apart(1, 0, a, b, reach, reach + 1)
  }

  if not ranges_are_near(a.start.y, a.end.y, b.start.y, b.end.y, reach) {
    geometry.wide_gap_keeps_apart(0, 1, a, b, reach, reach + 1)
  }
}

// Where a side reaches x, it's inside its box.
pub proof fn side_stays_in_box(side: Segment, box: Bounds, x: Fraction) {
  require box.holds(side, 0), side.reaches(x)
  claim box.has(x, side.height(x))

  geometry.height_is_between_ends(side, x)
  (x1, x2, y1, y2) =
    (side.start.x.value(), side.end.x.value(), side.start.y.value(), side.end.y.value())
  ratio.wider_range_holds(x, min(x1, x2), max(x1, x2), edge(box.left), edge(box.right + 1))
  ratio.wider_range_holds(
    side.height(x),
    min(y1, y2),
    max(y1, y2),
    edge(box.bottom),
    edge(box.top + 1),
  )
}

pub proof fn nearby_point_is_in_box(side: Segment, box: Bounds, reach: Int, at: Nearby) {
  require reach >= 0, box.holds(side, reach), at.is_within(reach)
  claim box.has(at.x(side), at.y(side))

  prove at.dx.abs() <= reach * at.whole and at.dy.abs() <= reach * at.whole

  nearby_is_in_cells(side.start.x, side.end.x, box.left, box.right, reach, at, at.dx)
  nearby_is_in_cells(side.start.y, side.end.y, box.bottom, box.top, reach, at, at.dy)
}

proof fn nearby_is_in_cells(
  start: Integer,
  end: Integer,
  low: Int,
  high: Int,
  reach: Int,
  at: Nearby,
  offset: Int,
) {
  require cells_hold(low, high, start, reach), cells_hold(low, high, end, reach)
  require 0 <= at.share <= at.whole, offset.abs() <= reach * at.whole

  spec top = geometry.between(start, end, at.share, at.whole) + offset
  claim is_in_cells(Fraction { top, bottom: at.whole }, low, high)
}

pub proof fn cells_meet(x: Fraction, low: Int, high: Int, other_low: Int, other_high: Int) {
  require is_in_cells(x, low, high), is_in_cells(x, other_low, other_high)
  claim low <= other_high and other_low <= high
}

pub proof fn far_side_is_under_if_beneath(
  side: Segment,
  box: Bounds,
  extent: Bounds,
  x: Fraction,
  y: Fraction,
) {
  require box.holds(side, 0), not box.overlaps(extent), extent.has(x, y)
  claim side.is_under(x, y) == (side.reaches(x) and box.top < extent.bottom)
  claim if box.right < extent.left {
    not less(x, whole(side.start.x.value())) and not less(x, whole(side.end.x.value()))
  }

  claim if extent.right < box.left {
    less(x, whole(side.start.x.value())) and less(x, whole(side.end.x.value()))
  }

  ratio.wholes_keep_order(side.start.x.value(), edge(extent.left))
  ratio.wholes_keep_order(side.end.x.value(), edge(extent.left))
  ratio.wholes_keep_order(side.start.x.value(), edge(extent.right + 1))
  ratio.wholes_keep_order(side.end.x.value(), edge(extent.right + 1))
  ratio.wholes_keep_order(edge(extent.bottom), edge(box.top + 1))
  ratio.wholes_keep_order(edge(box.bottom), edge(extent.top + 1))
  if side.reaches(x) { side_stays_in_box(side, box, x) }
}
