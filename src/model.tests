// A slow and plain account of the spec's geometry, on small whole numbers. It calls nothing of the
// program's, and uses other methods.
pub type Small = Int where 0 <= it <= 8
pub data Corner { x: Small, y: Small }
pub data Line { a: Corner, b: Corner }

fn turn(a: Corner, b: Corner, p: Corner) -> Int {
  (b.x - a.x) * (p.y - a.y) - (b.y - a.y) * (p.x - a.x)
}

fn distance_squared(a: Corner, b: Corner) -> Int { (a.x - b.x).pow(2) + (a.y - b.y).pow(2) }

pub fn is_point_within(p: Corner, line: Line, reach: Int) -> Bool {
  Line { a, b } = line
  progress = (p.x - a.x) * (b.x - a.x) + (p.y - a.y) * (b.y - a.y)
  if progress <= 0 { return distance_squared(p, a) <= reach * reach }
  if progress >= distance_squared(a, b) { return distance_squared(p, b) <= reach * reach }
  turn(a, b, p).pow(2) <= reach * reach * distance_squared(a, b)
}

pub fn are_within(one: Line, other: Line, reach: Int) -> Bool {
  do_cross = turn(one.a, one.b, other.a) * turn(one.a, one.b, other.b) < 0
    and turn(other.a, other.b, one.a) * turn(other.a, other.b, one.b) < 0
  do_cross
    or [one.a, one.b].any(end => is_point_within(end, other, reach))
    or [other.a, other.b].any(end => is_point_within(end, one, reach))
}
