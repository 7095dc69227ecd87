// Why the index and the extent hide nothing from the test of what's inside.
part of polygon

pub proof fn inside_is_in_extent(polygon: Polygon, point: Point) {
  claim if polygon.has_inside(point) { polygon.index.extent.holds_point(point, 0) }

  if polygon.has_inside(point) {
    (x, y) = (ratio.whole(point.x.value()), ratio.whole(point.y.value()))
    prove every side in polygon.sides {
      (side.offset_from(point) < 0) == (side.reaches(x) and ratio.less(side.height(x), y))
    } by {
      geometry.offset_follows_height(side, point)
    }

    // An even number of sides reach x, so not all of them are below the point.
    lines_cross_evenly(polygon, x)
    below = polygon.sides.first_where(side => side.offset_from(point) < 0)
    other = polygon.sides.first_where(side => side.reaches(x) and side.offset_from(point) >= 0)
    if other is none {
      count_same(polygon.sides, side => side.reaches(x), side => side.offset_from(point) < 0)
    }

    if below is some(low) and other is some(high) {
      bounds.side_stays_in_box(low, polygon.index.extent, x)
      bounds.side_stays_in_box(high, polygon.index.extent, x)
    }
  }
}

// Each side ends where the next begins, and the last where the first does.
spec fn is_loop(sides: [Segment]) -> Bool {
  sides.size > 0 and is_chain(sides) and sides[sides.size - 1].end == sides[0].start
}

spec fn is_chain(sides: [Segment]) -> Bool {
  every at in 1..sides.size { sides[at - 1].end == sides[at].start }
}

// Dropping the sides of no length leaves no break in a path.
proof fn sides_join_up(points: [Point]) {
  require points.size > 0

  spec sides = sides_of(points)
  claim is_chain(sides)
  claim if sides.size == 0 {
    points[0] == points[points.size - 1]
  } else {
    sides[0].start == points[0] and sides[sides.size - 1].end == points[points.size - 1]
  }

  decreases points.size

  if points.size > 1 {
    rest = points[..points.size - 1]
    last = Segment { start: rest[rest.size - 1], end: points[points.size - 1] }
    sides_join_up(rest)
    prove geometry.path_through(points) == geometry.path_through(rest) + [last]
  }
}

spec fn are_linked(sides: [Segment], links: [Link]) -> Bool {
  links.size == sides.size and every at, side in sides {
    side.start != side.end
      and links[at].next < sides.size
      and sides[links[at].next].start == side.end
  }
}

spec fn is_fair_pair(sides: [Segment], links: [Link], at: Int, other: Int) -> Bool {
  if 0 <= at < other < min(sides.size, links.size) {
    links[at].next == other
      or links[other].next == at
      or not geometry.come_within(sides[at], sides[other], 0)
  } else {
    true
  }
}

spec fn meets_only_neighbors(sides: [Segment], links: [Link], at: Int) -> Bool {
  every other in 0..sides.size { is_fair_pair(sides, links, at, other) }
}

proof fn neighbors_keep_apart(polygon: Polygon, links: [Link]) {
  spec sides = polygon.sides

  require are_linked(sides, links)
  require every at in 0..sides.size { leads_to(sides[at], sides[links[at].next]) }
  require every at in 0..sides.size { meets_only_neighbors(sides, links, at) }

  claim polygon.never_meets_itself()

  prove every earlier in 0..sides.size {
    every later in earlier + 1..sides.size { keep_apart(sides[earlier], sides[later]) }
  } by {
    geometry.same_start_touches(sides[earlier], sides[later])
  }
}

proof fn loop_keeps_closed(sides: [Segment], ring: [Segment]) {
  require sides.size == 0 or is_closed(sides), is_loop(ring)
  claim is_closed(sides + ring)

  starts = ring.map(side => side.start)
  ends = ring.map(side => side.end)
  prove ends == starts[1..] + starts[..1]

  // The ring's starts come after the others.
  prove (sides + ring).map(side => side.start) == sides.map(side => side.start) + starts

  // The same goes for the ends.
  prove (sides + ring).map(side => side.end) == sides.map(side => side.end) + ends
}

// A border that's closed enters any set of points as often as it leaves it.
proof fn starts_match_ends(polygon: Polygon, is_in_set: fn(Point) -> Bool) {
  claim polygon.sides.count(side => is_in_set(side.start))
    == polygon.sides.count(side => is_in_set(side.end))

  starts = polygon.sides.map(side => side.start)
  ends = polygon.sides.map(side => side.end)
  prove is_permutation(starts, ends)
  prove starts.count(is_in_set) == ends.count(is_in_set)
}

// A vertical line that goes into a polygon comes out again.
pub proof fn lines_cross_evenly(polygon: Polygon, x: Fraction) {
  claim polygon.sides.count(side => side.reaches(x)) % 2 == 0

  starts_match_ends(polygon, point => ratio.less(x, ratio.whole(point.x.value())))
  differences_add_up(
    polygon.sides,
    side => ratio.less(x, ratio.whole(side.start.x.value())),
    side => ratio.less(x, ratio.whole(side.end.x.value())),
  )
}

proof fn differences_add_up(sides: [Segment], f: fn(Segment) -> Bool, g: fn(Segment) -> Bool) {
  claim sides.count(side => f(side) != g(side)) % 2 == (sides.count(f) + sides.count(g)) % 2
}

// If two tests differ on just the sides that enter or leave a set, their counts are both odd or
// both even.
pub proof fn changes_cancel_out(
  polygon: Polygon,
  f: fn(Segment) -> Bool,
  g: fn(Segment) -> Bool,
  is_in_set: fn(Point) -> Bool,
) {
  require every side in polygon.sides {
    (f(side) != g(side)) == (is_in_set(side.start) != is_in_set(side.end))
  }

  claim polygon.sides.count(f) % 2 == polygon.sides.count(g) % 2

  starts_match_ends(polygon, is_in_set)
  differences_add_up(polygon.sides, f, g)
  differences_add_up(polygon.sides, side => is_in_set(side.start), side => is_in_set(side.end))
  count_same(
    polygon.sides,
    side => f(side) != g(side),
    side => is_in_set(side.start) != is_in_set(side.end),
  )
}

spec fn are_sides_below(positions: [Int], sides: [Segment], point: Point) -> Bool {
  index.has_no_repeats(positions)
    and (every at in positions { 0 <= at < sides.size and sides[at].offset_from(point) < 0 })
    and every at, side in sides {
      if side.offset_from(point) < 0 { positions.has(at) }
    }
}

// For each side, whether its link names this ring and it passes below the point.
spec fn below_flags(sides: [Segment], links: [Link], ring: Int, point: Point) -> [Bool] {
  range_list(0, min(sides.size, links.size))
    .map(at => links[at].ring == ring and sides[at].offset_from(point) < 0)
}

spec fn count_below(sides: [Segment], links: [Link], ring: Int, point: Point) -> Int {
  below_flags(sides, links, ring, point).count(flag => flag)
}

spec fn are_labeled(sides: [Segment], links: [Link], rings: [List<Point>]) -> Bool {
  links.size == sides.size
    and (every link in links { link.ring < rings.size })
    and every at, ring in rings {
      every point: Point {
        count_below(sides, links, at, point)
          == sides_of(ring).count(side => side.offset_from(point) < 0)
      }
    }
}

proof fn ring_adds_labels(sides: [Segment], links: [Link], rings: [List<Point>], added: [Link]) {
  require rings.size > 0, are_labeled(sides, links, rings[..rings.size - 1])

  spec around = sides_of(rings[rings.size - 1])

  require added.size == around.size, every link in added { link.ring == rings.size - 1 }

  claim are_labeled(sides + around, links + added, rings)

  prove every at, ring in rings {
    every point: Point {
      count_below(sides + around, links + added, at, point)
        == sides_of(ring).count(side => side.offset_from(point) < 0)
    }
  } by {
    counts_below_add(sides, links, around, added, at, point)
    if at == rings.size - 1 {
      prove count_below(sides, links, at, point) == 0
      prove count_below(around, added, at, point)
        == around.count(side => side.offset_from(point) < 0)
    }
  }
}

proof fn counts_below_add(
  sides: [Segment],
  links: [Link],
  more: [Segment],
  added: [Link],
  ring: Int,
  point: Point,
) {
  require links.size == sides.size, added.size == more.size
  claim count_below(sides + more, links + added, ring, point)
    == count_below(sides, links, ring, point) + count_below(more, added, ring, point)

  (all, all_links) = (sides + more, links + added)
  prove below_flags(all, all_links, ring, point)
    == below_flags(sides, links, ring, point) + below_flags(more, added, ring, point)
}

proof fn ring_has_its_sides_below(
  sides: [Segment],
  links: [Link],
  rings: [List<Point>],
  below: [Int],
  point: Point,
  ring: Int,
) {
  require are_labeled(sides, links, rings),
    are_sides_below(below, sides, point),
    0 <= ring < rings.size
  claim below.count(at => links[at].ring == ring)
    == sides_of(rings[ring]).count(side => side.offset_from(point) < 0)

  flags = below_flags(sides, links, ring, point)
  index.candidates_suffice(flags, below, flag => flag)
}

// A point of a polygon has a side under it, and so it has one over it too.
pub proof fn point_is_between_sides(shape: Polygon, x: Fraction, y: Fraction) {
  require shape.has_point(x, y)
  claim any side in shape.sides { side.is_under(x, y) }
  claim any side in shape.sides { side.reaches(x) and not side.is_under(x, y) }

  lines_cross_evenly(shape, x)
  under = shape.sides.find_where(side => side.is_under(x, y))
  over = shape.sides.find_where(side => side.reaches(x) and not side.is_under(x, y))
  if over is none {
    count_same(shape.sides, side => side.reaches(x), side => side.is_under(x, y))
  }

  prove under is not none and over is not none
}

pub proof fn point_is_in_box(shape: Polygon, box: Bounds, x: Fraction, y: Fraction) {
  require shape.has_point(x, y), every side in shape.sides { box.holds(side, 0) }
  claim box.has(x, y)

  point_is_between_sides(shape, x, y)
  under = shape.sides.first_where(side => side.is_under(x, y))
  over = shape.sides.first_where(side => side.reaches(x) and not side.is_under(x, y))
  if under is some(low) and over is some(high) {
    bounds.side_stays_in_box(low, box, x)
    bounds.side_stays_in_box(high, box, x)
  }
}

pub proof fn point_is_in_extent(shape: Polygon, x: Fraction, y: Fraction) {
  require shape.has_point(x, y)
  claim shape.index.extent.has(x, y)

  point_is_in_box(shape, shape.index.extent, x, y)
}
