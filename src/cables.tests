import random
import ./length
import ./model
import ./polygon { Polygon }
import ./sample_shapes { path_of }
import ./shapes { Line }
import ./wkt

const square = "POLYGON ((0 0, 10 0, 10 10, 0 10, 0 0))"

fn route(cable: Str, uncertainty: Str, points: Str) -> Route {
  Route(cable, length.parse(uncertainty), path_of(points))
}

fn listed(outline: Str, routes: List<Route>, reach: Str = "0") -> List<Text> {
  parts = wkt.polygons(outline).map(drawing => Part.area(Polygon(drawing.rings)))
  CableMap(routes).cables_touching(parts, length.parse(reach))
}

fn listed_along(points: Str, routes: List<Route>, reach: Str) -> List<Text> {
  line = Line(path_of(points))
  CableMap(routes).cables_touching([:line(line)], length.parse(reach))
}

fn is_listed(outline: Str, uncertainty: Str, points: Str) -> Bool {
  listed(outline, [route("a", uncertainty, points)]) == ["a"]
}

test "a cable that crosses, grazes or lies inside the outline is listed" {
  expect is_listed(square, "0", each("(-5 5, 15 5)", "(10 10, 20 20)", "(0 -5, 0 15)"))
  expect is_listed(square, "0", each("(4 4, 6 6)", "(5 5, 5 5)"))
}

test "an outline that lies inside the widened route is listed" {
  expect is_listed(square, "100", "(-500 50, 500 50)")
}

test "touching the widened route is enough, and its ends are round" {
  expect is_listed(square, "0.3", "(10.3 -5, 10.3 15)")
  expect not is_listed(square, "0.2{"9".repeat(39)}", "(10.3 -5, 10.3 15)")
  expect is_listed(square, "5", "(13 14, 30 14)")
  expect not is_listed(square, "4.999", "(13 14, 30 14)")
}

test "a cable in a hole is listed only if it may reach the dig" {
  frame = "POLYGON ((0 0, 10 0, 10 10, 0 10, 0 0), (2 2, 8 2, 8 8, 2 8, 2 2))"
  expect not is_listed(frame, "1.9", "(4 5, 6 5)")
  expect is_listed(frame, "2", "(4 5, 6 5)")
}

test "the reach adds to the uncertainty, exactly, and is round" {
  routes: List<Route> = [route("a", "1", "(13 14, 30 14)")]
  (reach, expected) = each(("4", 1), ("3.{"9".repeat(40)}", 0))
  expect listed(square, routes, reach).size == expected
  expect listed_along(each("(10 10)", "(10 10, 10 10)", "(0 0, 10 10, 18 4)"), routes, reach).size
    == expected
}

test "a line has no inside" {
  expect listed_along("(0 0, 0 10, 10 10, 10 0, 0 1)", [route("a", "1", "(4 5, 6 5)")], "1") == []
}

test "every part of an outline counts, and a cable is named once" {
  parts = "MULTIPOLYGON (((0 0, 9 0, 0 9, 0 0)), ((20 0, 29 0, 20 9, 20 0)))"
  routes: List<Route> = [
    route("b", "0", "(1 1, 21 1)"),
    route("between", "1", "(15 0, 15 9)"),
    route("a", "0", "(21 2, 22 2)"),
    route("b", "0", "(1 2, 2 2)"),
  ]
  expect listed(parts, routes) == ["a", "b"]
}

test "the model lists the same cables" (seed: u64) {
  var rng = random.new(seed), routes = List<Route>(), expected = List<Text>()
  var expected_along = List<Text>()
  dig = model.random_shape(edit rng)
  trench = model.random_huddle(edit rng, each(1, 4), 4)
  reach = each(0..3)
  for number in 10..50 {
    count = 2 + rng.below(2)
    size = if number % 2 == 0 { 8 } else { 1 }  // A short route may fit in a hole.
    corners = model.random_huddle(edit rng, count, size)
    uncertainty = rng.below(3)
    routes.push(route("{number}", "{uncertainty}", model.path_text(corners)))
    if model.needs_locate(dig, corners, uncertainty + reach) { expected.push("{number}") }
    if model.passes_near(model.trench_lines(trench), corners, uncertainty + reach) {
      expected_along.push("{number}")
    }
  }

  expect listed(model.polygon_text(dig), routes, "{reach}") == expected
  expect listed_along(model.path_text(trench), routes, "{reach}") == expected_along
}

// The model and the claims both reason from the border. This asks only what a spade could hit.
test "a cable that may lie at any spot that's dug is listed" (seed: u64) {
  var rng = random.new(seed)
  dig = model.random_shape(edit rng)
  outline = model.polygon_text(dig)
  for spot in model.random_corners(edit rng, 10) {
    is_on_border = model.border(dig).any(side => model.is_point_within(spot, side, 0))
    if not is_on_border and not model.is_inside(dig, spot.x, spot.y, 1) { continue }

    ends = model.random_corners(edit rng, 2)
    var uncertainty = 0
    while not model.is_point_within(spot, model.path_lines(ends)[0], uncertainty) {
      uncertainty += 1
    }

    expect is_listed(outline, "{uncertainty}", model.path_text(ends))
  }
}
