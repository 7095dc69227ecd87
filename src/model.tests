// A slow and plain account of the spec's geometry, on small whole numbers. It calls nothing of the
// program's, and uses other methods.
import random

pub type Small = Int where 0 <= it <= 8
pub data Corner { x: Small, y: Small }
pub data Line { a: Corner, b: Corner }

// An outer ring, followed by any holes.
pub type Shape = List<List<Corner>>

fn turn(a: Corner, b: Corner, p: Corner) -> Int {
  (b.x - a.x) * (p.y - a.y) - (b.y - a.y) * (p.x - a.x)
}

fn distance_squared(a: Corner, b: Corner) -> Int { (a.x - b.x).pow(2) + (a.y - b.y).pow(2) }

pub fn is_point_within(p: Corner, line: Line, reach: Int) -> Bool {
  Line { a, b } = line
  progress = (p.x - a.x) * (b.x - a.x) + (p.y - a.y) * (b.y - a.y)
  if progress <= 0 { return distance_squared(p, a) <= reach * reach }
  if progress >= distance_squared(a, b) { return distance_squared(p, b) <= reach * reach }
  turn(a, b, p).pow(2) <= reach * reach * distance_squared(a, b)
}

pub fn are_within(one: Line, other: Line, reach: Int) -> Bool {
  do_cross = turn(one.a, one.b, other.a) * turn(one.a, one.b, other.b) < 0
    and turn(other.a, other.b, one.a) * turn(other.a, other.b, one.b) < 0
  do_cross
    or [one.a, one.b].any(end => is_point_within(end, other, reach))
    or [other.a, other.b].any(end => is_point_within(end, one, reach))
}

pub fn path_lines(corners: [Corner]) -> List<Line> {
  List.filled_by(corners.size - 1, at => Line { a: corners[at], b: corners[at + 1] })
}

// A ring lists each corner once, and its last side leads back to the first.
pub fn ring_lines(ring: [Corner]) -> List<Line> { path_lines(ring + [ring[0]]) }

pub fn is_simple(ring: [Corner]) -> Bool {
  sides = ring_lines(ring).filter(side => side.a != side.b)
  for i, one in sides {
    for step in 1..sides.size {
      other = sides[(i + step) % sides.size]
      if step == 1 {
        if is_point_within(one.a, other, 0) or is_point_within(other.b, one, 0) { return false }
      } else if step < sides.size - 1 and are_within(one, other, 0) {
        return false
      }
    }
  }

  sides.size >= 3
}

// Whether a ring winds around the point (x / scale, y / scale), which isn't on its border.
fn winds_around(ring: [Corner], x: Int, y: Int, scale: Int) -> Bool {
  var winding = 0
  for line in ring_lines(ring) {
    Line { a, b } = line
    side = (b.x - a.x) * (y - a.y * scale) - (b.y - a.y) * (x - a.x * scale)
    if a.y * scale <= y < b.y * scale and side > 0 { winding += 1 }
    if b.y * scale <= y < a.y * scale and side < 0 { winding -= 1 }
  }

  winding != 0
}

// Whether a shape has the point (x / scale, y / scale), which isn't on its border.
pub fn is_inside(shape: Shape, x: Int, y: Int, scale: Int) -> Bool {
  winds_around(shape[0], x, y, scale)
    and not shape[1..].any(hole => winds_around(hole, x, y, scale))
}

pub fn border(shape: Shape) -> List<Line> { shape.flat_map(ring => ring_lines(ring)) }

pub fn is_well_formed(shape: Shape) -> Bool {
  for i, ring in shape {
    if not is_simple(ring) { return false }
    others = shape[..i] + shape[i + 1..]
    if ring_lines(ring).any(side => border(others).any(other => are_within(side, other, 0))) {
      return false
    }

    if i > 0 and not ring.all(corner => is_inside(others, corner.x, corner.y, 1)) { return false }
  }

  true
}

pub fn square(low: Int, high: Int) -> List<Corner> {
  [(low, low), (high, low), (high, high), (low, high)].map(((x, y)) => Corner { x, y })
}

pub fn rectangle_around(corners: [Corner]) -> List<Corner> {
  (xs, ys) = (corners.map(corner => corner.x).sorted(), corners.map(corner => corner.y).sorted())
  last = corners.size - 1
  [(0, 0), (last, 0), (last, last), (0, last)].map(((i, j)) => Corner { x: xs[i], y: ys[j] })
}

pub fn random_corners(edit rng: random.Rng, count: Int) -> List<Corner> {
  var corners = List<Corner>()
  for _ in 0..count { corners.push(Corner { x: rng.below(9), y: rng.below(9) }) }
  corners
}

// Corners that are all in one square of this size.
pub fn random_huddle(edit rng: random.Rng, count: Int, size: Int) -> List<Corner> {
  (left, bottom) = (rng.below(9 - size), rng.below(9 - size))
  var corners = List<Corner>()
  for _ in 0..count {
    corners.push(Corner { x: left + rng.below(size + 1), y: bottom + rng.below(size + 1) })
  }

  corners
}

pub fn random_simple_ring(edit rng: random.Rng) -> List<Corner> {
  count = 3 + rng.below(4)
  loop {
    ring = random_corners(edit rng, count)
    if is_simple(ring) { return ring }
  }
}

// A ring that takes up most of the grid, and so has room for holes.
pub fn random_roomy_ring(edit rng: random.Rng) -> List<Corner> {
  var ring = List<Corner>()
  for (x, y) in [(0, 0), (7, 0), (7, 7), (0, 7)] {
    ring.push(Corner { x: x + rng.below(2), y: y + rng.below(2) })
  }

  ring
}

// Adds up to two holes to a ring, if it finds room for them.
pub fn with_random_holes(edit rng: random.Rng, ring: List<Corner>) -> Shape {
  var shape: Shape = [ring]
  for _ in 0..10 {
    size = 2 + rng.below(4)
    holed = shape + [random_huddle(edit rng, 3, size)]
    if holed.size <= 3 and is_well_formed(holed) { shape = holed }
  }

  shape
}

// A well-formed shape. About half of them have holes.
pub fn random_shape(edit rng: random.Rng) -> Shape {
  ring = if rng.below(2) == 0 { random_roomy_ring(edit rng) } else { random_simple_ring(edit rng) }
  with_random_holes(edit rng, ring)
}

pub fn path_text(corners: [Corner]) -> Text {
  "({corners.map(corner => "{corner.x} {corner.y}").join(", ")})"
}

pub fn rings_text(rings: Shape) -> Text {
  rings.map(ring => path_text(ring + [ring[0]])).join(", ")
}

pub fn polygon_text(rings: Shape) -> Text { "POLYGON ({rings_text(rings)})" }

// `distance` is the route's uncertainty plus the dig's reach.
pub fn needs_locate(dig: Shape, route: [Corner], distance: Int) -> Bool {
  passes_near(border(dig), route, distance)
    or route.all(corner => is_inside(dig, corner.x, corner.y, 1))
}

pub fn passes_near(sides: [Line], route: [Corner], distance: Int) -> Bool {
  sides.any(side => path_lines(route).any(line => are_within(side, line, distance)))
}

// One corner makes a line of no length.
pub fn trench_lines(corners: [Corner]) -> List<Line> { path_lines([corners[0]] + corners) }

// The fraction `part / whole` of the way along a line.
data Share { part: Int, whole: Int }

// A piece of a line, between two cuts.
data Piece { line: Line, before: Share, after: Share }

// Cuts every side wherever the line of another crosses it.
fn pieces_of(lines: [Line]) -> List<Piece> {
  var pieces = List<Piece>()
  for line in lines {
    cuts = cuts_along(line, lines)
    for at in 1..cuts.size {
      (before, after) = (cuts[at - 1], cuts[at])
      if line.a == line.b or before.part * after.whole == after.part * before.whole { continue }
      pieces.push(Piece { line, before, after })
    }
  }

  pieces
}

// Probes a hair's breadth to each side of the piece's middle.
fn Piece.is_beside(self, has: fn(Int, Int, Int) -> Bool) -> Bool {
  hair = 1_000_000
  Line { a, b } = @line
  part = (@before.part * @after.whole + @after.part * @before.whole) * hair
  scale = 2 * @before.whole * @after.whole * hair
  [-1, 1].any(side => {
    x = a.x * scale + (b.x - a.x) * part - (b.y - a.y) * side
    y = a.y * scale + (b.y - a.y) * part + (b.x - a.x) * side
    has(x, y, scale)
  })
}

// Any unmapped patch has a piece of some side on its border.
pub fn is_covered(dig: Shape, areas: [Shape]) -> Bool {
  not pieces_of(border(dig) + areas.flat_map(area => border(area)))
    .any(piece => piece.is_beside((x, y, scale) => is_dug_and_unmapped(dig, areas, x, y, scale)))
}

pub fn is_mapped(areas: [Shape], x: Int, y: Int, scale: Int) -> Bool {
  areas.any(area => is_inside(area, x, y, scale))
}

pub fn is_dug_and_unmapped(dig: Shape, areas: [Shape], x: Int, y: Int, scale: Int) -> Bool {
  is_inside(dig, x, y, scale) and not is_mapped(areas, x, y, scale)
}

fn cuts_along(line: Line, others: [Line]) -> List<Share> {
  var cuts: List<Share> = [Share { part: 0, whole: 1 }, Share { part: 1, whole: 1 }]
  for other in others {
    (start, end) = (turn(other.a, other.b, line.a), turn(other.a, other.b, line.b))
    if start * end < 0 {
      cuts.push(Share { part: start.abs(), whole: (end - start).abs() })
    }
  }

  cuts.sort_with((p, q) => p.part * q.whole < q.part * p.whole)
  cuts
}

// Distances aren't whole numbers, so the rest is only good to within `blur`.
pub const blur = 1e-9

pub data Spot { x: F64, y: F64 }

fn spot_on(line: Line, share: Share) -> Spot {
  progress = F64(share.part) / F64(share.whole)
  Spot {
    x: F64(line.a.x) + F64(line.b.x - line.a.x) * progress,
    y: F64(line.a.y) + F64(line.b.y - line.a.y) * progress,
  }
}

fn ends(line: Line) -> (Spot, Spot) {
  (Spot { x: F64(line.a.x), y: F64(line.a.y) }, Spot { x: F64(line.b.x), y: F64(line.b.y) })
}

fn distance_between(p: Spot, a: Spot, b: Spot) -> F64 {
  (run, rise) = (b.x - a.x, b.y - a.y)
  progress = (p.x - a.x) * run + (p.y - a.y) * rise
  share = if progress <= 0.0 { 0.0 } else { min(progress / (run * run + rise * rise), 1.0) }
  ((a.x + run * share - p.x).powi(2) + (a.y + rise * share - p.y).powi(2)).sqrt()
}

pub fn distance_to(spot: Spot, lines: [Line]) -> F64 {
  lines.map(line => distance_between(spot, ends(line).0, ends(line).1)).min() else F64.infinity()
}

// How far some lines that join up are from the nearest unmapped ground. The maps' sides are cut
// where the lines cross them, so the nearest spots include an end of a piece or of a line.
pub fn clearance(lines: [Line], areas: [Shape]) -> F64 {
  if not is_mapped(areas, lines[0].a.x, lines[0].a.y, 1) { return 0.0 }
  var least = F64.infinity()
  for piece in pieces_of(lines + areas.flat_map(area => border(area))) {
    if not piece.is_beside((x, y, scale) => not is_mapped(areas, x, y, scale)) { continue }
    (from, to) = (spot_on(piece.line, piece.before), spot_on(piece.line, piece.after))
    least = min(least, min(distance_to(from, lines), distance_to(to, lines)))
    for line in lines {
      (a, b) = ends(line)
      least = min(least, min(distance_between(a, from, to), distance_between(b, from, to)))
    }
  }

  least
}

// Ground up to this far from a shape may be taken as dug.
pub fn larger_reach(reach: F64) -> F64 { max(reach * 1.02, reach + 0.001) }
