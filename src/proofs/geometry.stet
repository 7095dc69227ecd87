// Why a gap between two segments' shadows shows that the segments are at least as far apart.
part of geometry

// Where a point's shadow falls on the axis (ux, uy), multiplied by the axis's length.
pub spec fn along(ux: Int, uy: Int, point: Point) -> Int {
  ux * point.x.value() + uy * point.y.value()
}

// Both ends of `b` are at least `gap` further along the axis than both ends of `a`.
pub spec fn is_ahead(ux: Int, uy: Int, a: Segment, b: Segment, gap: Int) -> Bool {
  max(along(ux, uy, a.start), along(ux, uy, a.end)) + gap
    <= min(along(ux, uy, b.start), along(ux, uy, b.end))
}

pub proof fn wide_gap_keeps_apart(ux: Int, uy: Int, a: Segment, b: Segment, reach: Int, gap: Int) {
  require gap > 0, gap * gap > reach * reach * (ux * ux + uy * uy)
  require is_ahead(ux, uy, a, b, gap) or is_ahead(ux, uy, b, a, gap)
  claim not come_within(a, b, reach)

  prove every at: Spots { not is_close_at(a, b, reach, at) } by {
    if at.whole > 0 and 0 <= at.first <= at.whole and 0 <= at.second <= at.whole {
      shadow_of_spot(ux, uy, a, at.first, at.whole)
      shadow_of_spot(ux, uy, b, at.second, at.whole)
      if is_ahead(ux, uy, a, b, gap) {
        gap_scales(
          max(along(ux, uy, a.start), along(ux, uy, a.end)),
          min(along(ux, uy, b.start), along(ux, uy, b.end)),
          gap,
          at.whole,
        )
      } else {
        gap_scales(
          max(along(ux, uy, b.start), along(ux, uy, b.end)),
          min(along(ux, uy, a.start), along(ux, uy, a.end)),
          gap,
          at.whole,
        )
      }

      longer_than_shadow(ux, uy, x_gap(a, b, at), y_gap(a, b, at), reach, gap, at.whole)
    }
  }
}

proof fn gap_scales(behind: Int, ahead: Int, gap: Int, whole: Int) {
  require behind + gap <= ahead, whole > 0
  claim behind * whole + gap * whole <= ahead * whole
}

// A spot's shadow lies between the shadows of its segment's ends.
proof fn shadow_of_spot(ux: Int, uy: Int, segment: Segment, share: Int, whole: Int) {
  require 0 <= share <= whole
  claim min(along(ux, uy, segment.start), along(ux, uy, segment.end)) * whole
    <= ux * between(segment.start.x, segment.end.x, share, whole)
      + uy * between(segment.start.y, segment.end.y, share, whole)
    <= max(along(ux, uy, segment.start), along(ux, uy, segment.end)) * whole

  average_is_between(along(ux, uy, segment.start), along(ux, uy, segment.end), share, whole)
}

pub proof fn average_is_between(p: Int, q: Int, share: Int, whole: Int) {
  require 0 <= share <= whole
  claim min(p, q) * whole <= p * (whole - share) + q * share <= max(p, q) * whole
}

// The vector (dx, dy) is at least as long as its shadow, by the Cauchy-Schwarz inequality.
pub proof fn longer_than_shadow(
  ux: Int,
  uy: Int,
  dx: Int,
  dy: Int,
  reach: Int,
  gap: Int,
  whole: Int,
) {
  require gap > 0, whole > 0, gap * gap > reach * reach * (ux * ux + uy * uy)
  require (ux * dx + uy * dy).abs() >= gap * whole
  claim dx * dx + dy * dy > (reach * whole) * (reach * whole)

  axis_squared = ux * ux + uy * uy
  dot = ux * dx + uy * dy
  cross = ux * dy - uy * dx
  square_grows(0, cross)
  square_grows(gap * whole, dot)

  // This is Lagrange's identity, from which the inequality follows.
  prove axis_squared * (dx * dx + dy * dy) == dot * dot + cross * cross
  prove (gap * gap) * (whole * whole) > (reach * reach * axis_squared) * (whole * whole)
}

pub proof fn square_grows(small: Int, large: Int) {
  require 0 <= small <= large.abs()
  claim small * small <= large * large
}

pub proof fn offset_follows_height(side: Segment, point: Point) {
  spec x = ratio.whole(point.x.value())
  claim (side.offset_from(point) < 0)
    == (side.reaches(x) and ratio.less(side.height(x), ratio.whole(point.y.value())))

  ratio.wholes_keep_order(point.x.value(), side.end.x.value())
  if side.reaches(x) {
    height = side.height(x)
    prove side.offset_from(point) == height.top - point.y.value() * height.bottom
  }
}

pub proof fn same_start_touches(a: Segment, b: Segment) {
  claim if a.start == b.start { come_within(a, b, 0) }

  prove if a.start == b.start {
    is_close_at(a, b, 0, Spots { first: 0, second: 0, whole: 1 })
  }
}

pub proof fn height_is_between_ends(side: Segment, x: Fraction) {
  require side.reaches(x)

  spec y1 = side.start.y.value()
  spec y2 = side.end.y.value()
  claim ratio.at_most(ratio.whole(min(y1, y2)), side.height(x))
  claim ratio.at_most(side.height(x), ratio.whole(max(y1, y2)))

  ratio.on_common_bottom(x, ratio.whole(side.start.x.value()), 1)
  ratio.on_common_bottom(x, ratio.whole(side.end.x.value()), 1)
  height = side.height(x)
  progress = x.top - side.start.x.value() * x.bottom
  share = if side.run() > 0 { progress } else { -progress }
  prove 0 <= share <= height.bottom
  prove height.top == y1 * (height.bottom - share) + y2 * share
}
