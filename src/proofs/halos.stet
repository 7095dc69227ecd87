// Why a halo has every point within reach: such a point is to the left of each of its edges, so the
// lower half passes under it once, and the upper half never does.
part of halos

spec fn rim_x(corner: Corner) -> Int { rim(corner).0 }

spec fn rim_y(corner: Corner) -> Int { rim(corner).1 }

// Positive if (x, y) points to the left of the coin's edge that starts at this corner.
spec fn across(edge: Edge, x: Int, y: Int) -> Int {
  opaque
  (rim_x(edge + 1) - rim_x(edge)) * y - (rim_y(edge + 1) - rim_y(edge)) * x
}

// The edges before this corner turn right of the course (x, y), and the others don't.
spec fn is_outermost(corner: Edge, x: Int, y: Int) -> Bool {
  every edge: Edge { (across(edge, x, y) > 0) == (edge < corner) }
}

spec fn is_on_rim(point: Point, middle: Point, scale: Int, corner: Corner) -> Bool {
  point.x.value() == middle.x.value() + scale * rim_x(corner)
    and point.y.value() == middle.y.value() + scale * rim_y(corner)
}

// One half of a halo. The upper one has a negative scale.
spec data Half { start: Point, end: Point, scale: Int, outermost: Edge }

spec fn Half.has_corner(self, point: Point, at: Int) -> Bool {
  if 0 <= at <= @outermost {
    is_on_rim(point, @start, @scale, at)
  } else {
    @outermost < at <= edge_count + 1 and is_on_rim(point, @end, @scale, at - 1)
  }
}

spec fn Half.has_sides(self, sides: [Segment]) -> Bool {
  sides.size == edge_count + 1 and every at, side in sides {
    @has_corner(side.start, at) and @has_corner(side.end, at + 1)
  }
}

spec fn Half.sign(self) -> Int {
  if @scale > 0 { 1 } else { -1 }
}

spec fn Half.run(self) -> Int {
  if @scale > 0 { @end.x.value() - @start.x.value() } else { @start.x.value() - @end.x.value() }
}

spec fn Half.rise(self) -> Int {
  if @scale > 0 { @end.y.value() - @start.y.value() } else { @start.y.value() - @end.y.value() }
}

spec fn Half.is_sound(self) -> Bool {
  @scale != 0 and @run() >= 0 and is_outermost(@outermost, @run(), @rise())
}

// Positive if (x, y) / whole is to the left of the side.
spec fn leftness(side: Segment, x: Int, y: Int, whole: Int) -> Int {
  opaque
  side.run() * (y - side.start.y.value() * whole) - side.rise() * (x - side.start.x.value() * whole)
}

spec fn is_short(x: Int, y: Int, limit: Int) -> Bool {
  opaque
  limit > 0 and x * x + y * y < limit * limit
}

// A vector's shadow is no longer than the vector.
proof fn shadow_is_short(ux: Int, uy: Int, x: Int, y: Int, size: Int, limit: Int) {
  require is_short(x, y, radius * size), limit > 0
  require 0 < (ux * ux + uy * uy) * radius * radius <= limit * limit
  claim ux * x + uy * y < limit * size

  if ux * x + uy * y >= limit * size {
    axis = ux * ux + uy * uy
    (dot, cross) = (ux * x + uy * y, ux * y - uy * x)
    geometry.square_grows(0, cross)
    geometry.square_grows(limit * size, dot)

    // This is Lagrange's identity.
    prove axis * (x * x + y * y) == dot * dot + cross * cross
    prove axis * (x * x + y * y) < axis * (radius * size * radius * size)
  }
}

// The coin has the circle inside it.
proof fn circle_is_inside(edge: Edge, x: Int, y: Int, size: Int) {
  require is_short(x, y, radius * size)
  claim across(edge, x - size * rim_x(edge), y - size * rim_y(edge)) > 0
  claim across(edge, x - size * rim_x(edge + 1), y - size * rim_y(edge + 1)) > 0

  (run, rise) = (rim_x(edge + 1) - rim_x(edge), rim_y(edge + 1) - rim_y(edge))
  shadow_is_short(rise, -run, x, y, size, rise * rim_x(edge) - run * rim_y(edge))
}

// A course that's between two edges is a blend of them, and so has the circle to its left too.
proof fn circle_is_left_of_course(corner: Edge, run: Int, rise: Int, x: Int, y: Int, size: Int) {
  require is_short(x, y, radius * size), run > 0, is_outermost(corner, run, rise)
  claim run * (y - size * rim_y(corner)) - rise * (x - size * rim_x(corner)) > 0

  (vx, vy) = (x - size * rim_x(corner), y - size * rim_y(corner))
  (b_x, b_y) = (rim_x(corner + 1) - rim_x(corner), rim_y(corner + 1) - rim_y(corner))
  circle_is_inside(corner, x, y, size)
  if corner == 0 {
    shadow_is_short(-1, 0, x, y, size, radius)
    blend_keeps_left(0, -1, b_x, b_y, run, rise, vx, vy)
  } else {
    circle_is_inside(corner - 1, x, y, size)
    (a_x, a_y) = (rim_x(corner) - rim_x(corner - 1), rim_y(corner) - rim_y(corner - 1))
    blend_keeps_left(a_x, a_y, b_x, b_y, run, rise, vx, vy)
  }
}

proof fn blend_keeps_left(
  a_x: Int,
  a_y: Int,
  b_x: Int,
  b_y: Int,
  run: Int,
  rise: Int,
  x: Int,
  y: Int,
) {
  require a_x * b_y - a_y * b_x > 0, a_x * rise - a_y * run > 0, b_x * rise - b_y * run <= 0
  require a_x * y - a_y * x > 0, b_x * y - b_y * x > 0
  claim run * y - rise * x > 0

  // The course is a sum of the two edges, and neither weight is negative.
  prove (a_x * b_y - a_y * b_x) * (run * y - rise * x)
    == (b_y * run - b_x * rise) * (a_x * y - a_y * x)
      + (a_x * rise - a_y * run) * (b_x * y - b_y * x)
}

// The point is `share / whole` of the way along the half's course, and then (dx, dy) / whole away.
spec fn Half.leftness(self, side: Segment, at: Nearby) -> Int {
  course = Segment { start: @start, end: @end }
  leftness(side, at.x(course).top, at.y(course).top, at.whole)
}

spec fn Half.is_near(self, at: Nearby) -> Bool {
  0 <= at.share <= at.whole
    and is_short(@sign() * at.dx, @sign() * at.dy, radius * (@scale.abs() * at.whole))
}

proof fn rim_side_faces(arc: Half, side: Segment, edge: Edge, is_at_end: Bool, at: Nearby) {
  spec middle = if is_at_end { arc.end } else { arc.start }

  require arc.is_sound(), arc.is_near(at), is_at_end == (edge >= arc.outermost)
  require is_on_rim(side.start, middle, arc.scale, edge)
  require is_on_rim(side.end, middle, arc.scale, edge + 1)

  claim arc.leftness(side, at) > 0 and arc.sign() * side.run() >= 0

  size = arc.scale.abs() * at.whole
  (x, y) = (arc.sign() * at.dx, arc.sign() * at.dy)
  share = if is_at_end { at.share - at.whole } else { at.share }
  circle_is_inside(edge, x, y, size)
  slide = across(edge, arc.run(), arc.rise())
  room = across(edge, x - size * rim_x(edge), y - size * rim_y(edge))
  prove share * slide >= 0
  (rim_run, rim_rise) = (rim_x(edge + 1) - rim_x(edge), rim_y(edge + 1) - rim_y(edge))
  rim_side_has_leftness(arc, side, is_at_end, at, rim_x(edge), rim_y(edge), rim_run, rim_rise)
  prove slide == rim_run * arc.rise() - rim_rise * arc.run()
  prove arc.leftness(side, at) == arc.scale.abs() * (share * slide + room)
}

// This is plain algebra, for an edge that starts at (from_x, from_y) on the coin.
proof fn rim_side_has_leftness(
  arc: Half,
  side: Segment,
  is_at_end: Bool,
  at: Nearby,
  from_x: Int,
  from_y: Int,
  run: Int,
  rise: Int,
) {
  spec middle = if is_at_end { arc.end } else { arc.start }
  spec share = if is_at_end { at.share - at.whole } else { at.share }
  spec size = arc.scale.abs() * at.whole

  require side.start.x.value() == middle.x.value() + arc.scale * from_x
  require side.start.y.value() == middle.y.value() + arc.scale * from_y
  require side.run() == arc.scale * run, side.rise() == arc.scale * rise

  claim arc.leftness(side, at)
    == arc.scale.abs() * (
      share * (run * arc.rise() - rise * arc.run())
        + (run * (arc.sign() * at.dy - size * from_y) - rise * (arc.sign() * at.dx - size * from_x))
    )

  course = Segment { start: arc.start, end: arc.end }
  x = at.x(course).top - side.start.x.value() * at.whole
  y = at.y(course).top - side.start.y.value() * at.whole
  prove x == share * course.run() + at.dx - arc.scale * at.whole * from_x
  prove y == share * course.rise() + at.dy - arc.scale * at.whole * from_y
}

proof fn straight_side_faces(arc: Half, side: Segment, at: Nearby) {
  require arc.is_sound(), arc.is_near(at), arc.run() > 0
  require is_on_rim(side.start, arc.start, arc.scale, arc.outermost)
  require is_on_rim(side.end, arc.end, arc.scale, arc.outermost)
  claim arc.leftness(side, at) > 0

  size = arc.scale.abs() * at.whole
  (x, y) = (arc.sign() * at.dx, arc.sign() * at.dy)
  circle_is_left_of_course(arc.outermost, arc.run(), arc.rise(), x, y, size)
  prove arc.leftness(side, at)
    == arc.run() * (y - size * rim_y(arc.outermost))
      - arc.rise() * (x - size * rim_x(arc.outermost))
}

proof fn left_is_above_if_east(side: Segment, x: Int, y: Int, whole: Int) {
  require whole > 0, side.run() == 0 or leftness(side, x, y, whole) > 0

  spec line = Fraction { top: x, bottom: whole }
  claim side.is_under(line, Fraction { top: y, bottom: whole })
    == (side.run() > 0 and side.reaches(line))
  claim if side.run() == 0 { not side.reaches(line) }

  if side.run() != 0 {
    height = side.height(line)
    prove y * height.bottom - height.top * whole
      == if side.run() > 0 {
        whole * leftness(side, x, y, whole)
      } else {
        -whole * leftness(side, x, y, whole)
      }
  }
}

proof fn half_is_under_if_lower(arc: Half, sides: [Segment], at: Nearby) {
  require arc.is_sound(), arc.is_near(at), arc.has_sides(sides)

  spec course = Segment { start: arc.start, end: arc.end }
  claim every position, side in sides {
    side.is_under(at.x(course), at.y(course)) == (arc.scale > 0 and side.reaches(at.x(course)))
  } by {
    if position < arc.outermost {
      rim_side_faces(arc, side, position, false, at)
    } else if position > arc.outermost {
      rim_side_faces(arc, side, position - 1, true, at)
    } else if arc.run() > 0 {
      straight_side_faces(arc, side, at)
    }

    left_is_above_if_east(side, at.x(course).top, at.y(course).top, at.whole)
  }
}

proof fn chain_crosses_oddly(sides: [Segment], x: Fraction) {
  require sides.size > 0, every at in 1..sides.size { sides[at - 1].end == sides[at].start }
  claim (sides.count(side => side.reaches(x)) % 2 == 1)
    == Segment { start: sides[0].start, end: sides[sides.size - 1].end }.reaches(x)
  decreases sides.size

  if sides.size > 1 { chain_crosses_oddly(sides[..sides.size - 1], x) }
}

proof fn lower_half_crosses(arc: Half, sides: [Segment], at: Nearby) {
  require arc.is_sound(), arc.scale > 0, arc.is_near(at), arc.has_sides(sides)
  require every each in 1..sides.size { sides[each - 1].end == sides[each].start }

  spec x = at.x(Segment { start: arc.start, end: arc.end })
  claim sides.count(side => side.reaches(x)) % 2 == 1

  size = arc.scale * at.whole
  shadow_is_short(1, 0, at.dx, at.dy, size, radius)
  shadow_is_short(-1, 0, at.dx, at.dy, size, radius)
  (west, east) = (sides[0].start.x.value(), sides[edge_count].end.x.value())
  prove west == arc.start.x.value() - radius * arc.scale
  prove east == arc.end.x.value() + radius * arc.scale
  chain_crosses_oddly(sides, x)
}

proof fn halo_has_point(halo: Polygon, lower: Half, side: Segment, reach: Int, at: Nearby) {
  spec upper = Half { ..lower, start: lower.end, end: lower.start, scale: -lower.scale }
  spec course = Segment { start: lower.start, end: lower.end }
  spec count = edge_count + 1

  require lower.is_sound(), 0 < reach <= radius * lower.scale, at.is_within(reach)
  require side == course or side == Segment { start: lower.end, end: lower.start }
  require halo.sides.size == 2 * count
  require every each in 1..count { halo.sides[each - 1].end == halo.sides[each].start }
  require lower.has_sides(halo.sides[..count]), upper.has_sides(halo.sides[count..])

  claim halo.has_point(at.x(side), at.y(side))

  (x, y) = (at.x(side), at.y(side))
  flipped = Nearby { ..at, share: at.whole - at.share }
  (forth, back) = if side == course { (at, flipped) } else { (flipped, at) }
  prove forth.x(course) == x and forth.y(course) == y
  prove back.x(Segment { start: lower.end, end: lower.start }) == x
  prove back.y(Segment { start: lower.end, end: lower.start }) == y  // It's the same point.
  half_is_under_if_lower(lower, halo.sides[..count], forth)
  half_is_under_if_lower(upper, halo.sides[count..], back)
  lower_half_crosses(lower, halo.sides[..count], forth)
  prove halo.sides[count..].count(each => each.is_under(x, y)) == 0
}

proof fn half_stays_in_box(arc: Half, sides: [Segment], box: Bounds) {
  spec reach = arc.scale.abs() * radius

  require arc.has_sides(sides), box.holds_point(arc.start, reach), box.holds_point(arc.end, reach)

  claim every at, side in sides { box.holds(side, 0) } by {
    corner_stays_in_box(arc, side.start, at, box)
    corner_stays_in_box(arc, side.end, at + 1, box)  // The same goes for its end.
  }
}

proof fn corner_stays_in_box(arc: Half, point: Point, at: Int, box: Bounds) {
  spec reach = arc.scale.abs() * radius

  require arc.has_corner(point, at)
  require box.holds_point(arc.start, reach), box.holds_point(arc.end, reach)

  claim box.holds_point(point, 0)
}
