import ./sample_shapes { path_of, polygon_of }

fn around(points: Str, reach: Str) -> Hull {
  sides = geometry.segments_through(path_of(points))
  distance = length.parse(reach)
  Hull.around(sides, distance, Bounds.of_all(sides.map(side => Bounds.around(side, distance))))
}

// It's 10 wide, and its middle passes (37 34) and (77 64).
const street = "(0 0, 160 120, 154 128, -6 8, 0 0)"

test "a slanted street has all of a hull that's inside it, and none of one that's beside it" {
  expect around("(37 34, 57 49, 77 64)", "4.999").share_in(polygon_of(street)) == :all
  expect around(each("(100 20, 140 30)", "(20 100, 20 100)"), "9").share_in(polygon_of(street))
    == :nothing
  expect Hull.of_polygon(polygon_of("(37 34, 77 64, 76 66, 37 34)")).share_in(polygon_of(street))
    == :all
}

test "a side that even touches a hull isn't passed over" {
  expect around("(37 34, 77 64)", "5").share_in(polygon_of(street)) == :unknown
  expect Hull.of_polygon(polygon_of("(40 30, 50 20, 60 20, 40 30)"))
      .sides_near(polygon_of(street))
      .map(side => side.text())
    == ["(0 0)-(160 120)"]
}

test "a hole beside a long hull is passed over, though its sides point at it" {
  pitted = polygon_of("(-99 -99, 199 -99, 199 199, -99 199, -99 -99), (55 45, 70 30, 80 40, 55 45)")
  expect around(each("(0 0, 100 100)", "(100 100, 0 0)"), "7").share_in(pitted) == :all
  expect around("(0 0, 100 100)", "7.1").share_in(pitted) == :unknown
}

test "a box that's inside out has nothing in it" {
  expect Hull.of_box(Bounds.of_all([])).share_in(polygon_of(street)) == :nothing
}
