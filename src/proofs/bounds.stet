// Why segments that are near each other are also near along each axis.
part of bounds

spec fn ranges_are_near(a1: Integer, a2: Integer, b1: Integer, b2: Integer, reach: Int) -> Bool {
  min(a1.value(), a2.value()) <= max(b1.value(), b2.value()) + reach
    and min(b1.value(), b2.value()) <= max(a1.value(), a2.value()) + reach
}

proof fn near_on_each_axis(a: Segment, b: Segment, reach: Int) {
  require reach >= 0, geometry.come_within(a, b, reach)
  claim ranges_are_near(a.start.x, a.end.x, b.start.x, b.end.x, reach)
  claim ranges_are_near(a.start.y, a.end.y, b.start.y, b.end.y, reach)

  if not ranges_are_near(a.start.x, a.end.x, b.start.x, b.end.x, reach) {
    geometry.wide_gap_keeps_apart(1, 0, a, b, reach, reach + 1)
  }

  if not ranges_are_near(a.start.y, a.end.y, b.start.y, b.end.y, reach) {
    geometry.wide_gap_keeps_apart(0, 1, a, b, reach, reach + 1)
  }
}
