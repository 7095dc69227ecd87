// A slow and plain account of the spec's geometry, on small whole numbers. It calls nothing of the
// program's, and uses other methods.
import random

pub type Small = Int where 0 <= it <= 8
pub data Corner { x: Small, y: Small }
pub data Line { a: Corner, b: Corner }

// An outer ring, followed by any holes.
pub type Shape = List<List<Corner>>

fn turn(a: Corner, b: Corner, p: Corner) -> Int {
  (b.x - a.x) * (p.y - a.y) - (b.y - a.y) * (p.x - a.x)
}

fn distance_squared(a: Corner, b: Corner) -> Int { (a.x - b.x).pow(2) + (a.y - b.y).pow(2) }

pub fn is_point_within(p: Corner, line: Line, reach: Int) -> Bool {
  Line { a, b } = line
  progress = (p.x - a.x) * (b.x - a.x) + (p.y - a.y) * (b.y - a.y)
  if progress <= 0 { return distance_squared(p, a) <= reach * reach }
  if progress >= distance_squared(a, b) { return distance_squared(p, b) <= reach * reach }
  turn(a, b, p).pow(2) <= reach * reach * distance_squared(a, b)
}

pub fn are_within(one: Line, other: Line, reach: Int) -> Bool {
  do_cross = turn(one.a, one.b, other.a) * turn(one.a, one.b, other.b) < 0
    and turn(other.a, other.b, one.a) * turn(other.a, other.b, one.b) < 0
  do_cross
    or [one.a, one.b].any(end => is_point_within(end, other, reach))
    or [other.a, other.b].any(end => is_point_within(end, one, reach))
}

pub fn path_lines(corners: [Corner]) -> List<Line> {
  List.filled_by(corners.size - 1, at => Line { a: corners[at], b: corners[at + 1] })
}

// A ring lists each corner once, and its last side leads back to the first.
pub fn ring_lines(ring: [Corner]) -> List<Line> { path_lines(ring + [ring[0]]) }

pub fn is_simple(ring: [Corner]) -> Bool {
  sides = ring_lines(ring).filter(side => side.a != side.b)
  for i, one in sides {
    for step in 1..sides.size {
      other = sides[(i + step) % sides.size]
      if step == 1 {
        if is_point_within(one.a, other, 0) or is_point_within(other.b, one, 0) { return false }
      } else if step < sides.size - 1 and are_within(one, other, 0) {
        return false
      }
    }
  }

  sides.size >= 3
}

// Whether a ring winds around the point (x / scale, y / scale), which isn't on its border.
fn winds_around(ring: [Corner], x: Int, y: Int, scale: Int) -> Bool {
  var winding = 0
  for line in ring_lines(ring) {
    Line { a, b } = line
    side = (b.x - a.x) * (y - a.y * scale) - (b.y - a.y) * (x - a.x * scale)
    if a.y * scale <= y < b.y * scale and side > 0 { winding += 1 }
    if b.y * scale <= y < a.y * scale and side < 0 { winding -= 1 }
  }

  winding != 0
}

// Whether a shape has the point (x / scale, y / scale), which isn't on its border.
pub fn is_inside(shape: Shape, x: Int, y: Int, scale: Int) -> Bool {
  winds_around(shape[0], x, y, scale)
    and not shape[1..].any(hole => winds_around(hole, x, y, scale))
}

pub fn border(shape: Shape) -> List<Line> { shape.flat_map(ring => ring_lines(ring)) }

pub fn is_well_formed(shape: Shape) -> Bool {
  for i, ring in shape {
    if not is_simple(ring) { return false }
    others = shape[..i] + shape[i + 1..]
    if ring_lines(ring).any(side => border(others).any(other => are_within(side, other, 0))) {
      return false
    }

    if i > 0 and not ring.all(corner => is_inside(others, corner.x, corner.y, 1)) { return false }
  }

  true
}

pub fn square(low: Int, high: Int) -> List<Corner> {
  [(low, low), (high, low), (high, high), (low, high)].map(((x, y)) => Corner { x, y })
}

pub fn rectangle_around(corners: [Corner]) -> List<Corner> {
  (xs, ys) = (corners.map(corner => corner.x).sorted(), corners.map(corner => corner.y).sorted())
  last = corners.size - 1
  [(0, 0), (last, 0), (last, last), (0, last)].map(((i, j)) => Corner { x: xs[i], y: ys[j] })
}

pub fn random_corners(edit rng: random.Rng, count: Int) -> List<Corner> {
  var corners = List<Corner>()
  for _ in 0..count { corners.push(Corner { x: rng.below(9), y: rng.below(9) }) }
  corners
}

// Corners that are all in one square of this size.
pub fn random_huddle(edit rng: random.Rng, count: Int, size: Int) -> List<Corner> {
  (left, bottom) = (rng.below(9 - size), rng.below(9 - size))
  var corners = List<Corner>()
  for _ in 0..count {
    corners.push(Corner { x: left + rng.below(size + 1), y: bottom + rng.below(size + 1) })
  }

  corners
}

pub fn random_simple_ring(edit rng: random.Rng) -> List<Corner> {
  count = 3 + rng.below(4)
  loop {
    ring = random_corners(edit rng, count)
    if is_simple(ring) { return ring }
  }
}

// A ring that takes up most of the grid, and so has room for holes.
pub fn random_roomy_ring(edit rng: random.Rng) -> List<Corner> {
  var ring = List<Corner>()
  for (x, y) in [(0, 0), (7, 0), (7, 7), (0, 7)] {
    ring.push(Corner { x: x + rng.below(2), y: y + rng.below(2) })
  }

  ring
}

// Adds up to two holes to a ring, if it finds room for them.
pub fn with_random_holes(edit rng: random.Rng, ring: List<Corner>) -> Shape {
  var shape: Shape = [ring]
  for _ in 0..10 {
    size = 2 + rng.below(4)
    holed = shape + [random_huddle(edit rng, 3, size)]
    if holed.size <= 3 and is_well_formed(holed) { shape = holed }
  }

  shape
}

// A well-formed shape. About half of them have holes.
pub fn random_shape(edit rng: random.Rng) -> Shape {
  ring = if rng.below(2) == 0 { random_roomy_ring(edit rng) } else { random_simple_ring(edit rng) }
  with_random_holes(edit rng, ring)
}

pub fn path_text(corners: [Corner]) -> Text {
  "({corners.map(corner => "{corner.x} {corner.y}").join(", ")})"
}

pub fn polygon_text(rings: Shape) -> Text {
  "POLYGON ({rings.map(ring => path_text(ring + [ring[0]])).join(", ")})"
}

// `distance` is the route's uncertainty plus the dig's reach.
pub fn needs_locate(dig: Shape, route: [Corner], distance: Int) -> Bool {
  passes_near(border(dig), route, distance)
    or route.all(corner => is_inside(dig, corner.x, corner.y, 1))
}

pub fn passes_near(sides: [Line], route: [Corner], distance: Int) -> Bool {
  sides.any(side => path_lines(route).any(line => are_within(side, line, distance)))
}

// One corner makes a line of no length.
pub fn trench_lines(corners: [Corner]) -> List<Line> { path_lines([corners[0]] + corners) }

// The fraction `part / whole` of the way along a line.
data Share { part: Int, whole: Int }

// Cuts every side wherever the line of another crosses it, and probes a hair's breadth to each side
// of each piece's middle. Any unmapped patch has such a piece on its border.
pub fn is_covered(dig: Shape, areas: [Shape]) -> Bool {
  hair = 1_000_000
  lines = border(dig) + areas.flat_map(area => border(area))
  for line in lines {
    Line { a, b } = line
    cuts = cuts_along(line, lines)
    for at in 1..cuts.size {
      (before, after) = (cuts[at - 1], cuts[at])
      if a == b or before.part * after.whole == after.part * before.whole { continue }
      part = (before.part * after.whole + after.part * before.whole) * hair
      scale = 2 * before.whole * after.whole * hair
      for side in [-1, 1] {
        x = a.x * scale + (b.x - a.x) * part - (b.y - a.y) * side
        y = a.y * scale + (b.y - a.y) * part + (b.x - a.x) * side
        if is_dug_and_unmapped(dig, areas, x, y, scale) { return false }
      }
    }
  }

  true
}

pub fn is_dug_and_unmapped(dig: Shape, areas: [Shape], x: Int, y: Int, scale: Int) -> Bool {
  is_inside(dig, x, y, scale) and not areas.any(area => is_inside(area, x, y, scale))
}

fn cuts_along(line: Line, others: [Line]) -> List<Share> {
  var cuts: List<Share> = [Share { part: 0, whole: 1 }, Share { part: 1, whole: 1 }]
  for other in others {
    (start, end) = (turn(other.a, other.b, line.a), turn(other.a, other.b, line.b))
    if start * end < 0 {
      cuts.push(Share { part: start.abs(), whole: (end - start).abs() })
    }
  }

  cuts.sort_with((p, q) => p.part * q.whole < q.part * p.whole)
  cuts
}
