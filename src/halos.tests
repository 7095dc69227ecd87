import ./length
import ./model { Line }
import ./sample_shapes { dot, grid_segment, path_of, point }
import ./shapes

const least = "1e-40"

fn expect_close_fit(side: Segment, reach: Integer) {
  halo = around(side, reach)
  expect halo.encloses(side.start) and halo.encloses(side.end)
  expect not halo.sides.any(edge => geometry.are_near(edge, side, reach.sub_int(1)))
  expect halo.sides.all(edge => geometry.are_near(dot(edge.start), side, outer_reach(reach)))

  more = reach.mul_int(102).div_rounded(Integer.from_int(100), :half_even) else panic("not zero")
  expect halo.sides.all(edge => {
    geometry.are_near(dot(edge.start), side, more)
      or geometry.are_near(dot(edge.start), side, reach.add(length.parse("0.001")))
  })
}

test "a halo has all that's within reach, and at most 2% or 0.001 more" (line: Line) {
  reach = each(least, "101e-40", "0.001", "0.05", "1", "7.{"3".repeat(40)}", "{"9".repeat(15)}")
  expect_close_fit(grid_segment(line, shift: -4, exponent: each(-40, 0, 14)), length.parse(reach))
}

test "a halo fits a side on any course" {
  (x, y) = (each(-31, -26, -19, -9, 0, 1, 9, 19, 26, 31), each(-31, -26, -19, -9, 0, 9, 19, 26, 31))
  expect_close_fit(Segment { start: point(0, 0), end: point(x, y) }, length.parse("2"))
}

test "a halo is within its box, and within any halo of a greater reach" (line: Line, steps: u16) {
  side = grid_segment(line, shift: -4, exponent: each(-40, 0))
  reach = length.parse(each(least, "0.05", "3")).add_int(steps)
  halo = around(side, reach)
  box = bounds_of([side], reach)
  expect box.union(halo.index.extent) == box

  // Halos are convex, and go round anticlockwise.
  for edge in around(side, reach.add_int(each(1, 99, 100, 12345))).sides {
    expect halo.sides.all(inner => geometry.turn(edge.start, edge.end, inner.start).sign() >= 0)
  }
}

test "a box isn't checked for a diagonal that crosses few of its areas" {
  reach = length.parse("1")
  (points, area_count, expected) = each(
    ("(0 0, 9000 9000)", 8100, false),
    ("(0 0, 9000 9000)", 2, true),
    ("(0 0, 9000 0)", 90, true),
    ("(0 0)", 100, true),
  )
  sides = shapes.Line(path_of(points)).sides
  expect are_snug_in(bounds_of(sides, reach), sides, reach, area_count) == expected
}
