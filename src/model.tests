// A slow and plain account of the spec's geometry, on small whole numbers. It calls nothing of the
// program's, and uses other methods.
import random

pub type Small = Int where 0 <= it <= 8
pub data Corner { x: Small, y: Small }
pub data Line { a: Corner, b: Corner }

fn turn(a: Corner, b: Corner, p: Corner) -> Int {
  (b.x - a.x) * (p.y - a.y) - (b.y - a.y) * (p.x - a.x)
}

fn distance_squared(a: Corner, b: Corner) -> Int { (a.x - b.x).pow(2) + (a.y - b.y).pow(2) }

pub fn is_point_within(p: Corner, line: Line, reach: Int) -> Bool {
  Line { a, b } = line
  progress = (p.x - a.x) * (b.x - a.x) + (p.y - a.y) * (b.y - a.y)
  if progress <= 0 { return distance_squared(p, a) <= reach * reach }
  if progress >= distance_squared(a, b) { return distance_squared(p, b) <= reach * reach }
  turn(a, b, p).pow(2) <= reach * reach * distance_squared(a, b)
}

pub fn are_within(one: Line, other: Line, reach: Int) -> Bool {
  do_cross = turn(one.a, one.b, other.a) * turn(one.a, one.b, other.b) < 0
    and turn(other.a, other.b, one.a) * turn(other.a, other.b, one.b) < 0
  do_cross
    or [one.a, one.b].any(end => is_point_within(end, other, reach))
    or [other.a, other.b].any(end => is_point_within(end, one, reach))
}

pub fn path_lines(corners: [Corner]) -> List<Line> {
  List.filled_by(corners.size - 1, at => Line { a: corners[at], b: corners[at + 1] })
}

// A ring lists each corner once, and its last side leads back to the first.
pub fn ring_lines(ring: [Corner]) -> List<Line> { path_lines(ring + [ring[0]]) }

pub fn is_simple(ring: [Corner]) -> Bool {
  sides = ring_lines(ring).filter(side => side.a != side.b)
  for i, one in sides {
    for step in 1..sides.size {
      other = sides[(i + step) % sides.size]
      if step == 1 {
        if is_point_within(one.a, other, 0) or is_point_within(other.b, one, 0) { return false }
      } else if step < sides.size - 1 and are_within(one, other, 0) {
        return false
      }
    }
  }

  sides.size >= 3
}

// Whether a ring winds around the point (x / scale, y / scale), which isn't on its border.
pub fn winds_around(ring: [Corner], x: Int, y: Int, scale: Int) -> Bool {
  var winding = 0
  for line in ring_lines(ring) {
    Line { a, b } = line
    side = (b.x - a.x) * (y - a.y * scale) - (b.y - a.y) * (x - a.x * scale)
    if a.y * scale <= y < b.y * scale and side > 0 { winding += 1 }
    if b.y * scale <= y < a.y * scale and side < 0 { winding -= 1 }
  }

  winding != 0
}

pub fn random_corners(edit rng: random.Rng, count: Int) -> List<Corner> {
  var corners = List<Corner>()
  for _ in 0..count { corners.push(Corner { x: rng.below(9), y: rng.below(9) }) }
  corners
}

pub fn random_simple_ring(edit rng: random.Rng) -> List<Corner> {
  count = 3 + rng.below(4)
  loop {
    ring = random_corners(edit rng, count)
    if is_simple(ring) { return ring }
  }
}

pub fn path_text(corners: [Corner]) -> Text {
  "({corners.map(corner => "{corner.x} {corner.y}").join(", ")})"
}

pub fn polygon_text(rings: [List<Corner>]) -> Text {
  "POLYGON ({rings.map(ring => path_text(ring + [ring[0]])).join(", ")})"
}

pub fn needs_locate(ring: [Corner], route: [Corner], uncertainty: Int) -> Bool {
  ring_lines(ring).any(side => path_lines(route).any(line => are_within(side, line, uncertainty)))
    or route.all(corner => winds_around(ring, corner.x, corner.y, 1))
}

// The fraction `part / whole` of the way along a line.
data Share { part: Int, whole: Int }

// Cuts every side wherever the line of another crosses it, and probes a hair's breadth to each side
// of each piece's middle. Any unmapped patch has such a piece on its border. An area is its outer
// ring followed by its holes.
pub fn is_covered(ring: [Corner], areas: [List<List<Corner>>]) -> Bool {
  hair = 1_000_000
  lines = ring_lines(ring) + areas.flat_map(area => area.flat_map(each => ring_lines(each)))
  for line in lines {
    Line { a, b } = line
    cuts = cuts_along(line, lines)
    for at in 1..cuts.size {
      (before, after) = (cuts[at - 1], cuts[at])
      if a == b or before.part * after.whole == after.part * before.whole { continue }
      part = (before.part * after.whole + after.part * before.whole) * hair
      scale = 2 * before.whole * after.whole * hair
      for side in [-1, 1] {
        x = a.x * scale + (b.x - a.x) * part - (b.y - a.y) * side
        y = a.y * scale + (b.y - a.y) * part + (b.x - a.x) * side
        is_mapped = areas.any(area => {
          winds_around(area[0], x, y, scale)
            and not area[1..].any(hole => winds_around(hole, x, y, scale))
        })

        if winds_around(ring, x, y, scale) and not is_mapped { return false }
      }
    }
  }

  true
}

fn cuts_along(line: Line, others: [Line]) -> List<Share> {
  var cuts: List<Share> = [Share { part: 0, whole: 1 }, Share { part: 1, whole: 1 }]
  for other in others {
    (start, end) = (turn(other.a, other.b, line.a), turn(other.a, other.b, line.b))
    if start * end < 0 {
      cuts.push(Share { part: start.abs(), whole: (end - start).abs() })
    }
  }

  cuts.sort_with((p, q) => p.part * q.whole < q.part * p.whole)
  cuts
}
