import ./model { Corner, Line, Small }
import ./sample_shapes { dot, grid_segment, point }

test "nearness agrees with the model" (one: Line, other: Line, reach: Small) {
  expect are_near(grid_segment(one), grid_segment(other), length.parse("{reach}"))
    == model.are_within(one, other, reach)
}

test "nearness agrees with the model for every two segments of a small grid" {
  corners = List.filled_by(12, i => Corner { x: i % 4, y: i / 4 })
  lines = corners.flat_map(a => corners.map(b => Line { a, b }))
  segments = lines.map(line => grid_segment(line))
  reach = each(0..3)
  exact_reach = length.parse("{reach}")
  for i, one in lines {
    for j, other in lines {
      expect are_near(segments[i], segments[j], exact_reach) == model.are_within(one, other, reach)
    }
  }
}

test "a tie counts as near, and the least bit more doesn't" {
  // The spot is exactly 0.5 from the middle of the slope.
  slope = Segment { start: point("500000.1", "4000000.1"), end: point("500008.1", "4000006.1") }
  spot = dot(point("500003.8", "4000003.5"))
  expect are_near(slope, spot, length.parse("0.5"))
  expect not are_near(slope, spot, length.parse("0.4{"9".repeat(39)}"))
}
