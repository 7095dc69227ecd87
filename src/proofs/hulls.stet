// Why a hull has the points that it's made for, and why a shape has all of it or none unless a side
// comes into it.
part of hulls

// Positive if the point is in the half.
spec fn HalfPlane.depth(self, point: Point) -> Int { geometry.along(@a, @b, point) - @level }

// The same for any point, multiplied by the bottoms of its fractions.
spec fn HalfPlane.depth_at(self, x: Fraction, y: Fraction) -> Int {
  opaque
  @a * x.top * y.bottom + @b * y.top * x.bottom - @level * x.bottom * y.bottom
}

spec fn HalfPlane.has(self, x: Fraction, y: Fraction) -> Bool { @depth_at(x, y) > 0 }

// It has all that's within `reach` of the point.
spec fn HalfPlane.has_around(self, point: Point, reach: Int) -> Bool {
  @depth(point) > 0 and @is_deeper(@depth(point), reach)
}

spec fn HalfPlane.is_deeper(self, depth: Int, reach: Int) -> Bool {
  opaque
  depth * depth > reach * reach * (@a * @a + @b * @b)
}

// The half isn't upright, and has none of the side.
spec fn HalfPlane.leaves_out(self, side: Segment) -> Bool {
  @b != 0 and @depth(side.start) <= 0 and @depth(side.end) <= 0
}

// The half to the left of a course if `hand` is positive, and otherwise the one to its right.
spec fn HalfPlane.beside(course: Point, level: Int, hand: Int) -> HalfPlane {
  (run, rise) = (course.x.value(), course.y.value())
  if hand > 0 {
    HalfPlane { a: -rise, b: run, level }
  } else {
    HalfPlane { a: rise, b: -run, level: -level }
  }
}

spec fn Hull.is_in(self, half: HalfPlane) -> Bool {
  every corner in @corners { half.has_around(corner, @reach.value()) }
}

spec fn Hull.is_apart_from(self, side: Segment) -> Bool {
  opaque
  any half: HalfPlane { @is_in(half) and half.leaves_out(side) }
}

spec fn Hull.is_clear_of(self, side: Segment, box: Bounds) -> Bool {
  not box.overlaps(@box) or @corners.size == 0 or @is_apart_from(side)
}

// Each half that has all that's within `reach` of the sides' ends has the point too.
pub spec fn lies_among(sides: [Segment], reach: Int, x: Fraction, y: Fraction) -> Bool {
  opaque
  sides.size > 0 and every half: HalfPlane {
    if half.has_ends(sides, reach) { half.has(x, y) }
  }
}

spec fn HalfPlane.has_ends(self, sides: [Segment], reach: Int) -> Bool {
  every side in sides {
    @has_around(side.start, reach) and @has_around(side.end, reach)
  }
}

// How far (x, y) is from the corner on each axis, multiplied by the bottoms of both fractions.
spec fn east_of(corner: Point, x: Fraction, y: Fraction) -> Int {
  opaque
  (x.top - corner.x.value() * x.bottom) * y.bottom
}

spec fn north_of(corner: Point, x: Fraction, y: Fraction) -> Int {
  opaque
  (y.top - corner.y.value() * y.bottom) * x.bottom
}

proof fn depth_from_corner(half: HalfPlane, corner: Point, x: Fraction, y: Fraction) {
  spec change = half.a * east_of(corner, x, y) + half.b * north_of(corner, x, y)
  claim if half.depth(corner) > 0 {
    half.depth_at(x, y) > change
  } else {
    half.depth_at(x, y) <= change
  }

  claim (east_of(corner, x, y) < 0) == less(x, whole(corner.x.value()))
  claim (north_of(corner, x, y) < 0) == less(y, whole(corner.y.value()))
}

proof fn wide_gap_is_in_half(
  course: Point,
  level: Int,
  hand: Int,
  corner: Point,
  reach: Int,
  gap: Int,
) {
  spec run = course.x.value()
  spec rise = course.y.value()

  require gap == run * corner.y.value() - rise * corner.x.value() - level, hand == gap.sign()
  require gap * gap > reach * reach * (run * run + rise * rise)

  claim hand != 0 and HalfPlane.beside(course, level, hand).has_around(corner, reach)
}

proof fn half_parts(hull: Hull, half: HalfPlane, side: Segment) {
  require hull.is_in(half), half.leaves_out(side)
  claim hull.is_apart_from(side)
}

spec fn is_at_edges(corner: Point, column: Int, row: Int) -> Bool {
  corner.x.value() == bounds.edge(column) and corner.y.value() == bounds.edge(row)
}

// A point of a box is at least as deep in a half as one of the box's corners.
proof fn corners_have_their_box(hull: Hull) {
  spec box = hull.box

  require hull.corners.size == 4
  require is_at_edges(hull.corners[0], box.left, box.bottom)
  require is_at_edges(hull.corners[1], box.right + 1, box.top + 1)
  require is_at_edges(hull.corners[2], box.right + 1, box.bottom)
  require is_at_edges(hull.corners[3], box.left, box.top + 1)

  claim every x: Fraction {
    every y: Fraction { hull.has(x, y) == box.has(x, y) }
  } by {
    prove every half: HalfPlane {
      if box.has(x, y) and hull.is_in(half) { half.has(x, y) }
    } by {
      at = if half.a >= 0 {
        if half.b >= 0 { 0 } else { 3 }
      } else if half.b >= 0 {
        2
      } else {
        1
      }

      corner = hull.corners[at]
      depth_from_corner(half, corner, x, y)
      prove half.a * east_of(corner, x, y) >= 0
      prove half.b * north_of(corner, x, y) >= 0
    }
  }
}

proof fn ends_make_a_hull(hull: Hull, sides: [Segment]) {
  require every side in sides { hull.corners.has(side.start) and hull.corners.has(side.end) }
  claim every x: Fraction {
    every y: Fraction {
      if hull.box.has(x, y) and lies_among(sides, hull.reach.value(), x, y) { hull.has(x, y) }
    }
  }

  prove every half: HalfPlane {
    if hull.is_in(half) { half.has_ends(sides, hull.reach.value()) }
  }
}

// A point of a side is in a half if both ends are, and isn't if neither is.
proof fn side_follows_its_ends(half: HalfPlane, side: Segment, x: Fraction) {
  require side.reaches(x)

  spec start = half.depth(side.start)
  spec end = half.depth(side.end)
  claim if start > 0 and end > 0 { half.has(x, side.height(x)) }
  claim if start <= 0 and end <= 0 { not half.has(x, side.height(x)) }

  ratio.on_common_bottom(x, whole(side.start.x.value()), 1)
  ratio.on_common_bottom(x, whole(side.end.x.value()), 1)
  height = side.height(x)
  progress = x.top - side.start.x.value() * x.bottom
  share = if side.run() > 0 { progress } else { -progress }
  prove 0 <= share <= height.bottom
  prove height.top == geometry.between(side.start.y, side.end.y, share, height.bottom)
  prove x.top * height.bottom
    == geometry.between(side.start.x, side.end.x, share, height.bottom) * x.bottom
  average = start * (height.bottom - share) + end * share
  prove half.depth_at(x, height) == average * x.bottom
}

// A half has the top or the bottom of any vertical line that it has a part of.
proof fn half_is_above_or_below(half: HalfPlane, x: Fraction, inside: Fraction, outside: Fraction) {
  require half.has(x, inside), not half.has(x, outside)
  claim if half.b > 0 { less(outside, inside) } else { half.b < 0 and less(inside, outside) }

  climb = inside.top * outside.bottom - outside.top * inside.bottom
  prove half.depth_at(x, inside) * outside.bottom - half.depth_at(x, outside) * inside.bottom
    == half.b * climb * x.bottom
}

proof fn point_is_in_half(shape: Polygon, half: HalfPlane, x: Fraction, y: Fraction) {
  require shape.has_point(x, y), half.has_ends(shape.sides, 0)
  claim half.has(x, y)

  polygon.point_is_between_sides(shape, x, y)
  under = shape.sides.first_where(side => side.is_under(x, y))
  over = shape.sides.first_where(side => side.reaches(x) and not side.is_under(x, y))
  if not half.has(x, y) and under is some(low) and over is some(high) {
    side_follows_its_ends(half, low, x)
    side_follows_its_ends(half, high, x)
    half_is_above_or_below(half, x, low.height(x), y)
    half_is_above_or_below(half, x, high.height(x), y)
  }
}

proof fn points_lie_among_sides(shape: Polygon) {
  claim every x: Fraction {
    every y: Fraction {
      if shape.has_point(x, y) {
        shape.index.extent.has(x, y) and lies_among(shape.sides, 0, x, y)
      }
    }
  } by {
    if shape.has_point(x, y) {
      polygon.point_is_in_extent(shape, x, y)
      prove every half: HalfPlane {
        if half.has_ends(shape.sides, 0) { half.has(x, y) }
      } by {
        point_is_in_half(shape, half, x, y)
      }
    }
  }
}

// A step of less than `reach` can't use up the depth of the shallower end.
proof fn nearby_point_is_in_half(half: HalfPlane, side: Segment, reach: Int, at: Nearby) {
  require at.is_within(reach), half.has_around(side.start, reach), half.has_around(side.end, reach)
  claim half.has(at.x(side), at.y(side))

  (start, end) = (half.depth(side.start), half.depth(side.end))
  step = half.a * at.dx + half.b * at.dy
  if step.abs() >= min(start, end) * at.whole {
    geometry.longer_than_shadow(half.a, half.b, at.dx, at.dy, reach, min(start, end), at.whole)
  }

  geometry.average_is_between(start, end, at.share, at.whole)
  depth = start * (at.whole - at.share) + end * at.share + step
  prove half.depth_at(at.x(side), at.y(side)) == depth * at.whole
}

pub proof fn nearby_points_lie_among(sides: [Segment], reach: Int, outer_reach: Int) {
  require 0 <= reach <= outer_reach
  claim every side in sides {
    every at: Nearby {
      if at.is_within(reach) { lies_among(sides, outer_reach, at.x(side), at.y(side)) }
    }
  } by {
    if at.is_within(reach) {
      prove every half: HalfPlane {
        if half.has_ends(sides, outer_reach) { half.has(at.x(side), at.y(side)) }
      } by {
        nearby_point_is_in_half(half, side, outer_reach, at)
      }
    }
  }
}

// The corner has `x` on one side of it and `other` on the other, whichever way round.
pub spec fn is_straddled(corner: Point, x: Fraction, other: Fraction) -> Bool {
  less(x, whole(corner.x.value())) != less(other, whole(corner.x.value()))
}

// The straight way from (x, y) to (x2, y2) passes over the corner.
spec fn is_passed_over(
  corner: Point,
  x: Fraction,
  y: Fraction,
  x2: Fraction,
  y2: Fraction,
) -> Bool {
  is_straddled(corner, x, x2) and is_beneath_line(corner, x, y, x2, y2)
}

spec fn is_beneath_line(
  corner: Point,
  x: Fraction,
  y: Fraction,
  x2: Fraction,
  y2: Fraction,
) -> Bool {
  opaque
  turn = east_of(corner, x2, y2) * north_of(corner, x, y)
    - east_of(corner, x, y) * north_of(corner, x2, y2)
  (turn > 0) == (east_of(corner, x, y) < 0)
}

// The way between two points of a half stays in it.
proof fn way_stays_in_half(
  half: HalfPlane,
  corner: Point,
  x: Fraction,
  y: Fraction,
  x2: Fraction,
  y2: Fraction,
) {
  require half.has(x, y), half.has(x2, y2), half.depth(corner) <= 0
  claim is_passed_over(corner, x, y, x2, y2) == (is_straddled(corner, x, x2) and half.b > 0)

  depth_from_corner(half, corner, x, y)
  depth_from_corner(half, corner, x2, y2)
  (east, north) = (east_of(corner, x, y), north_of(corner, x, y))
  (east2, north2) = (east_of(corner, x2, y2), north_of(corner, x2, y2))
  if east < 0 <= east2 {
    turn_follows_half(half.a, half.b, east, north, east2, north2)
  } else if east2 < 0 <= east {
    turn_follows_half(half.a, half.b, east2, north2, east, north)
  }
}

proof fn turn_follows_half(a: Int, b: Int, x: Int, y: Int, x2: Int, y2: Int) {
  require a * x + b * y > 0, a * x2 + b * y2 > 0, x < 0 <= x2
  claim if b > 0 { x2 * y - x * y2 > 0 } else { x2 * y - x * y2 < 0 }

  // The right side is positive, so the turn has the sign of `b`.
  prove b * (x2 * y - x * y2) == x2 * (a * x + b * y) - x * (a * x2 + b * y2)
}

// The side doesn't touch (x, y). Under a point that moves from there to (x2, y2), it can only come
// or go where that passes over one of its ends.
spec fn changes_at_ends(
  side: Segment,
  x: Fraction,
  y: Fraction,
  x2: Fraction,
  y2: Fraction,
) -> Bool {
  (if side.is_under(x, y) { less(side.height(x), y) })
    and (side.is_under(x, y) != side.is_under(x2, y2))
      == (is_passed_over(side.start, x, y, x2, y2) != is_passed_over(side.end, x, y, x2, y2))
}

proof fn left_out_side_changes_at_ends(
  half: HalfPlane,
  side: Segment,
  x: Fraction,
  y: Fraction,
  x2: Fraction,
  y2: Fraction,
) {
  require half.has(x, y), half.has(x2, y2), half.leaves_out(side)
  claim changes_at_ends(side, x, y, x2, y2)

  if side.reaches(x) {
    side_follows_its_ends(half, side, x)
    half_is_above_or_below(half, x, y, side.height(x))
  }

  if side.reaches(x2) {
    side_follows_its_ends(half, side, x2)
    half_is_above_or_below(half, x2, y2, side.height(x2))  // The same goes for the other point.
  }

  way_stays_in_half(half, side.start, x, y, x2, y2)
  way_stays_in_half(half, side.end, x, y, x2, y2)
}

// A side that's straight above or below a box is left out by a level half.
proof fn far_side_changes_at_ends(
  side: Segment,
  box: Bounds,
  window: Bounds,
  x: Fraction,
  y: Fraction,
  x2: Fraction,
  y2: Fraction,
) {
  require box.holds(side, 0), not box.overlaps(window), window.has(x, y), window.has(x2, y2)
  claim changes_at_ends(side, x, y, x2, y2)

  if box.top < window.bottom or window.top < box.bottom {
    half = if box.top < window.bottom {
      HalfPlane { a: 0, b: 1, level: bounds.edge(window.bottom) - 1 }
    } else {
      HalfPlane { a: 0, b: -1, level: -bounds.edge(window.top + 1) }
    }

    level_half_has_point(half, window, x, y)    // The half has the whole window.
    level_half_has_point(half, window, x2, y2)  // The same goes for the other point.
    left_out_side_changes_at_ends(half, side, x, y, x2, y2)
  } else {
    bounds.far_side_is_under_if_beneath(side, box, window, x, y)
    bounds.far_side_is_under_if_beneath(side, box, window, x2, y2)
  }
}

proof fn level_half_has_point(half: HalfPlane, window: Bounds, x: Fraction, y: Fraction) {
  require window.has(x, y)
  require half == HalfPlane { a: 0, b: 1, level: bounds.edge(window.bottom) - 1 }
    or half == HalfPlane { a: 0, b: -1, level: -bounds.edge(window.top + 1) }
  claim half.has(x, y)
}

proof fn clear_side_changes_at_ends(
  hull: Hull,
  side: Segment,
  box: Bounds,
  x: Fraction,
  y: Fraction,
  x2: Fraction,
  y2: Fraction,
) {
  require box.holds(side, 0), hull.is_clear_of(side, box), hull.has(x, y), hull.has(x2, y2)
  claim changes_at_ends(side, x, y, x2, y2)

  if box.overlaps(hull.box) {
    prove every half: HalfPlane {
      if hull.is_in(half) and half.leaves_out(side) { changes_at_ends(side, x, y, x2, y2) }
    } by {
      left_out_side_changes_at_ends(half, side, x, y, x2, y2)
    }
  } else {
    far_side_changes_at_ends(side, box, hull.box, x, y, x2, y2)
  }
}

// Each corner ends as many sides as it starts, so the changes of those outside the hull cancel out.
pub proof fn shape_keeps_point(
  hull: Hull,
  shape: Polygon,
  sides: [Segment],
  x: Fraction,
  y: Fraction,
  x2: Fraction,
  y2: Fraction,
) {
  require hull.is_met_only_by(sides, shape), hull.has(x, y), hull.has(x2, y2)
  require every side in sides {
    side.is_under(x, y) == side.is_under(x2, y2)
      and not is_straddled(side.start, x, x2)
      and not is_straddled(side.end, x, x2)
  }

  claim shape.has_point(x, y) == shape.has_point(x2, y2)

  prove every at, side in shape.sides {
    (side.is_under(x, y) != side.is_under(x2, y2))
      == (is_passed_over(side.start, x, y, x2, y2) != is_passed_over(side.end, x, y, x2, y2))
  } by {
    if not sides.has(side) {
      clear_side_changes_at_ends(hull, side, shape.index.boxes[at], x, y, x2, y2)
    }
  }

  polygon.changes_cancel_out(
    shape,
    side => side.is_under(x, y),
    side => side.is_under(x2, y2),
    corner => is_passed_over(corner, x, y, x2, y2),
  )
}

proof fn has_first_corner(hull: Hull) {
  require hull.corners.size > 0

  spec corner = hull.corners[0]
  claim hull.has(whole(corner.x.value()), whole(corner.y.value()))
}

proof fn first_corner_tells(hull: Hull, shape: Polygon) {
  require hull.corners.size > 0, hull.is_met_only_by([], shape)

  spec corner = hull.corners[0]
  spec is_inside = shape.sides.count(side => side.offset_from(corner) < 0) % 2 == 1
  claim every x: Fraction {
    every y: Fraction {
      if hull.has(x, y) { shape.has_point(x, y) == is_inside }
    }
  }

  (x2, y2) = (whole(corner.x.value()), whole(corner.y.value()))
  has_first_corner(hull)
  prove every at, side in shape.sides {
    side.is_under(x2, y2) == (side.offset_from(corner) < 0)
  } by {
    clear_side_changes_at_ends(hull, side, shape.index.boxes[at], x2, y2, x2, y2)
    geometry.offset_follows_height(side, corner)
  }

  count_same(shape.sides, side => side.is_under(x2, y2), side => side.offset_from(corner) < 0)
  prove every x: Fraction {
    every y: Fraction {
      if hull.has(x, y) { shape.has_point(x, y) == is_inside }
    }
  } by {
    if hull.has(x, y) { shape_keeps_point(hull, shape, [], x, y, x2, y2) }
  }
}
