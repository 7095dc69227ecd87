// Why the boxes rule out only routes that need no locate.
part of cables

proof fn near_sides_overlap(segment: Segment, box: Bounds, reach: Int, dig: Part) {
  require reach >= 0, box.holds(segment, reach)
  claim every at, side in dig.sides() {
    if geometry.come_within(side, segment, reach) { dig.index().boxes[at].overlaps(box) }
  } by {
    bounds.near_segments_overlap(side, dig.index().boxes[at], segment, box, 0, reach)
  }
}

proof fn within_extent(
  segment: Segment,
  box: Bounds,
  uncertainty: Int,
  dig: Part,
  reach: Int,
  extent: Bounds,
) {
  require uncertainty >= 0, box.holds(segment, uncertainty)
  require reach >= 0, extent.surrounds(dig.index().extent, reach)
  claim if segment_needs_locate(segment, uncertainty + reach, dig) { box.overlaps(extent) }

  prove every at, side in dig.sides() {
    if geometry.come_within(side, segment, uncertainty + reach) { box.overlaps(extent) }
  } by {
    prove dig.index().extent.contains(dig.index().boxes[at])
    bounds.near_segments_overlap(side, extent, segment, box, reach, uncertainty)
  }

  if dig is :area(area) { polygon.inside_is_in_extent(area, segment.start) }
}

proof fn route_within_extent(route: Route, dig: Part, reach: Int, extent: Bounds) {
  require reach >= 0, extent.surrounds(dig.index().extent, reach)
  claim every at, segment in route.segments {
    if segment_needs_locate(segment, route.uncertainty.value() + reach, dig) {
      route.index.boxes[at].overlaps(extent)
    }
  } by {
    within_extent(segment, route.index.boxes[at], route.uncertainty.value(), dig, reach, extent)
  }

  claim if route.needs_locate(dig, reach) { route.index.extent.overlaps(extent) }
}
