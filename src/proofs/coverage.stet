// Why a dig is covered if the line down the middle of each strip is.
part of coverage

spec fn covers_left_of(coverage: Coverage, dig: Polygon, limit: Fraction) -> Bool {
  every x: Fraction {
    every y: Fraction { not (less(x, limit) and coverage.misses(dig, x, y)) }
  }
}

proof fn shared_point_is_on_line(
  dig: Polygon,
  area: Polygon,
  x: Fraction,
  y: Fraction,
  floor: Integer,
  line: Bounds,
) {
  require dig.has_point(x, y), area.has_point(x, y), ratio.rounds_down_to(x, floor.value())
  require bounds.cells_hold(line.left, line.right, floor, 0)
  require line.bottom == dig.index.extent.bottom, line.top == dig.index.extent.top
  claim area.index.extent.overlaps(line)

  polygon.point_is_in_extent(dig, x, y)
  polygon.point_is_in_extent(area, x, y)
  box = area.index.extent
  bounds.cells_meet(x, box.left, box.right, line.left, line.right)
  bounds.cells_meet(y, box.bottom, box.top, line.bottom, line.top)
}

proof fn dig_lies_between_cuts(dig: Polygon, sides: [Segment], cuts: [Ratio]) {
  require strips.are_cuts_for(cuts, sides), every side in dig.sides { sides.has(side) }
  claim every x: Fraction {
    every y: Fraction {
      if dig.has_point(x, y) {
        cuts.size > 0 and at_most(cuts[0].value(), x) and less(x, cuts[cuts.size - 1].value())
      }
    }
  } by {
    under = dig.sides.first_where(side => side.is_under(x, y))
    if under is some(side) {
      prove strips.has_both_ends(cuts, side)

      // The point is between this side's ends, and each of those is a cut.
      strips.cut_is_in_range(cuts, whole(side.start.x.value()))
      strips.cut_is_in_range(cuts, whole(side.end.x.value()))
    }
  }
}

// An unmapped point would slide to an unmapped point on the middle line.
proof fn point_is_mapped(
  coverage: Coverage,
  dig: Polygon,
  hull: Hull,
  sides: [Segment],
  x: Fraction,
  y: Fraction,
  middle: Fraction,
  left: Fraction,
  right: Fraction,
) {
  require is_ready(coverage, dig, hull, sides, middle, left, right)
  require strips.are_in_strip(x, middle, left, right), dig.has_point(x, y)
  claim not coverage.misses(dig, x, y)

  highest = strips.highest_under(sides, x, y, middle)
  if highest is some(floor) {
    level = floor.height(middle)
    strips.point_slides(sides, floor, x, y, middle, left, right)
    count_same(dig.sides, side => side.is_under(x, y), side => side.is_under(middle, level))
    prove every side in sides {
      not hulls.is_straddled(side.start, x, middle) and not hulls.is_straddled(side.end, x, middle)
    } by {
      prove strips.has_no_end_between(side, left, right)
    }

    // The point slid to one that's dug and on the middle line, so some area has it there.
    prove dig.has_point(middle, level) and not coverage.misses(dig, middle, level)
    if coverage.areas.first_where(area => area.has_point(middle, level)) is some(area) {
      hulls.shape_keeps_point(hull, area, sides, x, y, middle, level)
    }
  }
}

// The strip was cut for all the sides that matter, and its middle line is covered.
spec fn is_ready(
  coverage: Coverage,
  dig: Polygon,
  hull: Hull,
  sides: [Segment],
  middle: Fraction,
  left: Fraction,
  right: Fraction,
) -> Bool {
  (every side in dig.sides { sides.has(side) })
    and (every x: Fraction {
      every y: Fraction {
        if dig.has_point(x, y) { hull.has(x, y) }
      }
    })
    and (every area in coverage.areas { hull.is_met_only_by(sides, area) })
    and strips.is_strip(sides, left, right)
    and strips.is_between(middle, left, right)
    and every y: Fraction { not coverage.misses(dig, middle, y) }
}

proof fn middle_covers_strip(
  coverage: Coverage,
  dig: Polygon,
  hull: Hull,
  sides: [Segment],
  middle: Fraction,
  left: Fraction,
  right: Fraction,
) {
  require is_ready(coverage, dig, hull, sides, middle, left, right),
    covers_left_of(coverage, dig, left)
  claim covers_left_of(coverage, dig, right)

  prove every x: Fraction {
    every y: Fraction { not (less(x, right) and coverage.misses(dig, x, y)) }
  } by {
    if at_most(left, x) and less(x, right) and dig.has_point(x, y) {
      point_is_mapped(coverage, dig, hull, sides, x, y, middle, left, right)
    }
  }
}

spec fn Coverage.covers_within(self, dig: Polygon, window: Bounds) -> Bool {
  every x: Fraction {
    every y: Fraction { not (window.has(x, y) and @misses(dig, x, y)) }
  }
}

spec fn is_view(local: Coverage, coverage: Coverage, window: Bounds, extent: Bounds) -> Bool {
  every x: Fraction {
    every y: Fraction {
      if extent.has(x, y) {
        (any area in local.areas { area.has_point(x, y) })
          == (not window.has(x, y) or any area in coverage.areas { area.has_point(x, y) })
      }
    }
  }
}

proof fn points_are_in_extent(shape: Polygon) {
  claim every x: Fraction {
    every y: Fraction {
      if shape.has_point(x, y) { shape.index.extent.has(x, y) }
    }
  } by {
    if shape.has_point(x, y) { polygon.point_is_in_extent(shape, x, y) }
  }
}

proof fn view_has_the_same_gaps(
  coverage: Coverage,
  dig: Polygon,
  local: Coverage,
  piece: Polygon,
  window: Bounds,
) {
  require is_view(local, coverage, window, piece.index.extent)
  require windows.look_alike(piece, dig, window)
  claim every x: Fraction {
    every y: Fraction {
      local.misses(piece, x, y) == (window.has(x, y) and coverage.misses(dig, x, y))
    }
  }

  points_are_in_extent(piece)
}

proof fn halves_suffice(
  local: Coverage,
  piece: Polygon,
  window: Bounds,
  lower: Bounds,
  upper: Bounds,
) {
  spec extent = piece.index.extent

  require lower.left == extent.left == upper.left, lower.right == extent.right == upper.right
  require lower.bottom == window.bottom, upper.bottom == lower.top + 1, upper.top == window.top

  claim if local.covers_within(piece, lower) and local.covers_within(piece, upper) {
    local.covers_within(piece, window)
  }

  points_are_in_extent(piece)
}

spec fn have(areas: [Frozen<Polygon>], x: Fraction, y: Fraction) -> Bool {
  any area in areas { area.has_point(x, y) }
}

spec fn Coverage.has_point_among(self, positions: [Int], x: Fraction, y: Fraction) -> Bool {
  any at in positions { 0 <= at < @areas.size and @areas[at].has_point(x, y) }
}

proof fn far_areas_add_nothing(coverage: Coverage, nearby: [Int], window: Bounds) {
  require every at, area in coverage.areas {
    if area.index.extent.overlaps(window) { nearby.has(at) }
  }

  claim every x: Fraction {
    every y: Fraction {
      if window.has(x, y) {
        coverage.has_point_among(nearby, x, y) == coverage.has_point(x, y)
      }
    }
  } by {
    if window.has(x, y) and coverage.areas.find_where(area => area.has_point(x, y)) is some(at) {
      polygon.point_is_in_extent(coverage.areas[at], x, y)
      box = coverage.areas[at].index.extent
      bounds.cells_meet(x, box.left, box.right, window.left, window.right)
      bounds.cells_meet(y, box.bottom, box.top, window.bottom, window.top)
    }
  }
}

proof fn nearby_areas_suffice(coverage: Coverage, nearby: [Int], areas: [Polygon], window: Bounds) {
  require areas.size == nearby.size
  require every at, area in coverage.areas {
    if area.index.extent.overlaps(window) { nearby.has(at) }
  }

  require every slot, at in nearby {
    0 <= at < coverage.areas.size and windows.look_alike(areas[slot], coverage.areas[at], window)
  }

  claim every x: Fraction {
    every y: Fraction {
      if window.has(x, y) {
        (any area in areas { area.has_point(x, y) })
          == any area in coverage.areas { area.has_point(x, y) }
      }
    }
  }

  far_areas_add_nothing(coverage, nearby, window)
}

// The point is in any window that's made for the side's halo.
spec fn is_beside(side: Segment, reach: Int, x: Fraction, y: Fraction) -> Bool {
  every box: Bounds {
    if box.holds(side, halos.rounded(reach)) { box.has(x, y) }
  }
}

spec fn Coverage.lacks_beside(self, side: Segment, reach: Int, spot: Point) -> Bool {
  any x: Fraction {
    any y: Fraction { @lacks_at(spot, x, y) and is_beside(side, reach, x, y) }
  }
}

proof fn halo_is_beside(halo: Polygon, side: Segment, reach: Int) {
  require every box: Bounds {
    if box.holds(side, halos.rounded(reach)) {
      every edge in halo.sides { box.holds(edge, 0) }
    }
  }

  claim every x: Fraction {
    every y: Fraction {
      every box: Bounds {
        if halo.has_point(x, y) and box.holds(side, halos.rounded(reach)) { box.has(x, y) }
      }
    }
  } by {
    polygon.point_is_in_box(halo, box, x, y)
  }
}

proof fn nearby_points_are_in_window(sides: [Segment], reach: Int, window: Bounds) {
  require reach > 0, every side in sides { window.holds(side, halos.rounded(reach)) }
  claim every side in sides {
    every at: Nearby {
      if at.is_within(reach) { window.has(at.x(side), at.y(side)) }
    }
  } by {
    bounds.nearby_point_is_in_box(side, window, reach, at)
  }
}

// What this map says of these sides' halos is true of the original too.
spec fn Coverage.stands_for(self, original: Coverage, sides: [Segment], reach: Int) -> Bool {
  every side in sides {
    (if @covers_around(side, reach) { original.covers_around(side, reach) }) and every spot: Point {
      if @lacks_beside(side, reach, spot) { original.lacks_beside(side, reach, spot) }
    }
  }
}

proof fn view_serves_sides(
  coverage: Coverage,
  local: Coverage,
  sides: [Segment],
  reach: Int,
  window: Bounds,
) {
  require is_view(local, coverage, window, window)
  require reach > 0, every side in sides { window.holds(side, halos.rounded(reach)) }
  claim local.stands_for(coverage, sides, reach)

  nearby_points_are_in_window(sides, reach, window)
}
