import ./sample_shapes { point, polygon_of }

fn box(low: Point, high: Point) -> Bounds { Bounds.of_segment(Segment { start: low, end: high }) }

test "sides that are clear of the window are joined, and a ring that's clear of it is dropped" {
  shape = polygon_of("(0 0, 3 1, 6 0, 9 1, 9 20, 6 19, 3 20, 0 19, 0 0), (4 3, 5 3, 4 4, 4 3)")
  expect simplified(shape, box(point(0, 9), point(9, 11))).sides.map(side => side.text())
    == ["(0 0)-(9 1)", "(9 1)-(9 20)", "(9 20)-(0 19)", "(0 19)-(0 0)"]
  expect simplified(shape, shape.index.extent).sides == shape.sides
  expect simplified(shape, box(point(50, 0), point(60, 20))).sides.is_empty()
}

test "blinds cover what's around the window" {
  extent = box(point(0, 0), point(10, 10))
  around = blinds(extent, box(point(3, 3), point(7, 7)))
  (x, y) = (each(1, 5, 9), each(1, 5, 9))
  expect around.any(blind => blind.encloses(point(x, y))) == ((x, y) != (5, 5))
  expect blinds(extent, extent).is_empty()
}
