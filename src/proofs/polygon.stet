// Why the index and the extent hide nothing from the test of what's inside.
part of polygon

pub proof fn inside_is_in_extent(polygon: Polygon, point: Point) {
  claim if polygon.has_inside(point) { polygon.index.extent.holds_point(point, 0) }

  if polygon.has_inside(point) {
    if polygon.sides.find_where(side => side.offset_from(point) < 0) is some(at) {
      geometry.offset_follows_an_end(polygon.sides[at], point)
      prove polygon.index.extent.contains(polygon.index.boxes[at])
    }

    if polygon.sides.find_where(side => side.offset_from(point) > 0) is some(at) {
      geometry.offset_follows_an_end(polygon.sides[at], point)
      prove polygon.index.extent.contains(polygon.index.boxes[at])
    }
  }
}

// Counting among the candidates is as good as counting among all the sides.
proof fn candidates_suffice(sides: [Segment], candidates: [Int], point: Point) {
  require index.has_no_repeats(candidates), every at in candidates { 0 <= at < sides.size }
  require every at, side in sides {
    if side.offset_from(point) < 0 { candidates.has(at) }
  }

  claim candidates.count(at => sides[at].offset_from(point) < 0)
    == sides.count(side => side.offset_from(point) < 0)
  decreases candidates.size

  if candidates.last() is some(last) {
    dot = Segment { start: point, end: point }
    rest = candidates[..candidates.size - 1]
    others = sides.with_item_at(last, dot)
    candidates_suffice(others, rest, point)
  }
}
