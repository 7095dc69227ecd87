// Why a shortcut changes nothing inside the window, and why a rectangle has the points of its box.
part of windows

// How many more sides start at the point than end there.
spec fn surplus(sides: [Segment], point: Point) -> Int {
  sides.map(side => side.start).count_of(point) - sides.map(side => side.end).count_of(point)
}

spec fn parity_under(sides: [Segment], x: Fraction, y: Fraction) -> Int {
  sides.count(side => side.is_under(x, y)) % 2
}

// They have the same loose ends as `sides`, and look the same from every point of the window.
spec fn stand_for(others: [Segment], sides: [Segment], window: Bounds) -> Bool {
  (every point: Point { surplus(others, point) == surplus(sides, point) }) and every x: Fraction {
    every y: Fraction {
      if window.has(x, y) { parity_under(others, x, y) == parity_under(sides, x, y) }
    }
  }
}

spec fn shortcut_of(sides: [Segment], first: Int, end: Int) -> Segment {
  require 0 <= first < end <= sides.size

  Segment { start: sides[first].start, end: sides[end - 1].end }
}

spec fn has_shortcut(sides: [Segment], first: Int, end: Int, window: Bounds) -> Bool {
  opaque
  0 <= first < end <= sides.size
    and stand_for([shortcut_of(sides, first, end)], sides[first..end], window)
}

proof fn counts_add(a: [Segment], b: [Segment]) {
  claim every point: Point {
    surplus(a + b, point) == surplus(a, point) + surplus(b, point)
  }

  claim every x: Fraction {
    every y: Fraction {
      parity_under(a + b, x, y) == (parity_under(a, x, y) + parity_under(b, x, y)) % 2
    }
  }

  // The starts of both are those of one and then the other.
  prove (a + b).map(side => side.start) == a.map(side => side.start) + b.map(side => side.start)

  // The same goes for the ends.
  prove (a + b).map(side => side.end) == a.map(side => side.end) + b.map(side => side.end)
}

proof fn stand_ins_add(a: [Segment], b: [Segment], c: [Segment], d: [Segment], window: Bounds) {
  require stand_for(a, b, window), stand_for(c, d, window)
  claim stand_for(a + c, b + d, window)

  counts_add(a, c)
  counts_add(b, d)
}

// A far side is under a point just if it's beneath the window and its ends are on both sides of x.
proof fn two_far_sides_join(a: Segment, b: Segment, box: Bounds, window: Bounds) {
  require a.end == b.start, box.holds(a, 0), box.holds(b, 0), not box.overlaps(window)

  spec both = Segment { start: a.start, end: b.end }
  claim stand_for([both], [a] + [b], window)

  counts_add([a], [b])
  prove every x: Fraction {
    every y: Fraction {
      if window.has(x, y) {
        both.is_under(x, y) == (a.is_under(x, y) != b.is_under(x, y))
      }
    }
  } by {
    bounds.far_side_is_under_if_beneath(a, box, window, x, y)
    bounds.far_side_is_under_if_beneath(b, box, window, x, y)
    bounds.far_side_is_under_if_beneath(both, box, window, x, y)
  }
}

proof fn shortcut_grows(sides: [Segment], first: Int, end: Int, box: Bounds, window: Bounds) {
  require 0 <= first < end < sides.size, has_shortcut(sides, first, end, window)
  require sides[end].start == sides[end - 1].end, not box.overlaps(window)
  require box.holds(shortcut_of(sides, first, end), 0), box.holds(sides[end], 0)
  claim has_shortcut(sides, first, end + 1, window)

  shortcut = shortcut_of(sides, first, end)
  two_far_sides_join(shortcut, sides[end], box, window)
  stand_ins_add([shortcut], sides[first..end], [sides[end]], [sides[end]], window)
  prove sides[first..end + 1] == sides[first..end] + [sides[end]]
}

proof fn shortcut_extends(
  kept: [Segment],
  sides: [Segment],
  first: Int,
  end: Int,
  shortcut: Segment,
  window: Bounds,
) {
  require 0 <= first < end <= sides.size, shortcut == shortcut_of(sides, first, end)
  require stand_for(kept, sides[..first], window), has_shortcut(sides, first, end, window)
  claim stand_for(kept + [shortcut], sides[..end], window)
  claim if shortcut.start == shortcut.end { stand_for(kept, sides[..end], window) }

  stand_ins_add(kept, sides[..first], [shortcut], sides[first..end], window)
  prove sides[..end] == sides[..first] + sides[first..end]
  counts_add(kept, [shortcut])
}

proof fn stand_ins_are_closed(others: [Segment], sides: [Segment], window: Bounds) {
  require stand_for(others, sides, window), polygon.is_closed(sides)
  claim polygon.is_closed(others)
}

proof fn level_side_has_one_height(side: Segment, x: Fraction) {
  require side.rise() == 0, side.run() != 0
  claim ratio.same(side.height(x), whole(side.start.y.value()))
}

proof fn rectangle_has_its_points(rectangle: Polygon, low: Point, high: Point) {
  require rectangle.is_rectangle(low, high)
  require low.x.value() < high.x.value(), low.y.value() < high.y.value()
  claim every x: Fraction {
    every y: Fraction {
      rectangle.has_point(x, y)
        == (less(x, whole(low.x.value())) != less(x, whole(high.x.value()))
          and less(y, whole(low.y.value())) != less(y, whole(high.y.value())))
    }
  } by {
    sides = rectangle.sides
    prove sides == [sides[0], sides[1], sides[2], sides[3]]
    level_side_has_one_height(sides[0], x)
    level_side_has_one_height(sides[2], x)
    prove not sides[1].is_under(x, y) and not sides[3].is_under(x, y)
  }
}
