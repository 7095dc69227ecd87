// Why the boxes rule out only routes that need no locate.
part of cables

proof fn near_sides_overlap(segment: Segment, box: Bounds, reach: Int, dig: Polygon) {
  require reach >= 0, box.holds(segment, reach)
  claim every at, side in dig.sides {
    if geometry.come_within(side, segment, reach) { dig.index.boxes[at].overlaps(box) }
  } by {
    bounds.near_segments_overlap(side, dig.index.boxes[at], segment, box, reach)
  }
}

proof fn within_extent(segment: Segment, box: Bounds, reach: Int, dig: Polygon) {
  require reach >= 0, box.holds(segment, reach)
  claim if segment_needs_locate(segment, reach, dig) { box.overlaps(dig.index.extent) }

  near_sides_overlap(segment, box, reach, dig)
  polygon.inside_is_in_extent(dig, segment.start)
}

proof fn route_within_extent(route: Route, dig: Polygon) {
  claim every at, segment in route.segments {
    if segment_needs_locate(segment, route.uncertainty.value(), dig) {
      route.index.boxes[at].overlaps(dig.index.extent)
    }
  } by {
    within_extent(segment, route.index.boxes[at], route.uncertainty.value(), dig)
  }

  claim if route.needs_locate(dig) { route.index.extent.overlaps(dig.index.extent) }
}
