import big { Integer }
import random
import ./length
import ./model { Corner, Shape }
import ./sample_shapes { grid_point, path_of, polygon_of }
import ./shapes { Line }

fn box(left: Str, bottom: Str, right: Str, top: Str) -> Text {
  "({left} {bottom}, {right} {bottom}, {right} {top}, {left} {top}, {left} {bottom})"
}

fn longest(digit: Str) -> Text { "{digit.repeat(15)}.{digit.repeat(39)}1" }

// Returns the unmapped spot, or "covered".
fn check(dig: Str, areas: [Text]) -> Text {
  coverage = Coverage(areas.map(rings => polygon_of(rings)))
  coverage.spot_in_polygon(polygon_of(dig)).map(spot => spot.text()) else "covered"
}

test "an area covers what's inside it, up to its border" {
  area = box("0", "0", "10", "10")
  expect check(each(area, box("2", "2", "8", "8")), [area]) == "covered"
  expect check(box("0", "0", "10", "12"), [area]) == "(5 11)"
  expect check(box("10", "0", "12", "10"), [area]) == "(11 5)"
  expect check(area, []) == "(5 5)"
}

test "covered corners aren't enough where the map has a notch" {
  notched = "(0 0, 10 0, 10 10, 6 10, 6 3, 4 3, 4 10, 0 10, 0 0)"
  expect check(box("1", "5", "9", "7"), [notched]) == "(5 6)"
}

test "a covered border isn't enough where there's a hole" {
  dig = box("1", "1", "9", "9")
  expect check(dig, ["{box("0", "0", "10", "10")}, {box("4", "4", "6", "6")}"]) == "(5 5)"

  frame = [
    box("0", "0", "10", "4"),
    box("0", "6", "10", "10"),
    box("0", "0", "4", "10"),
    box("6", "0", "10", "10"),
  ]
  expect check(dig, frame) == "(5 5)"
  expect check(dig, frame + [box("4", "4", "6", "6")]) == "covered"
  expect check("{dig}, {box("3", "3", "7", "7")}", frame) == "covered"
}

test "a dig may cross a seam, but not the thinnest gap" {
  dig = box("1", "1", "9", "9")
  expect check(dig, [box("0", "0", "5", "10"), box("5", "0", "10", "10")]) == "covered"
  expect check(dig, [box("0", "0", "10", "5"), box("0", "5", "10", "10")]) == "covered"
  expect check(dig, ["(0 0, 10 0, 10 10, 0 0)", "(0 0, 3.3 3.3, 10 10, 0 10, 0 0)"]) == "covered"

  beyond_five = "5.{"0".repeat(39)}1"
  expect check(dig, [box("0", "0", "5", "10"), box(beyond_five, "0", "10", "10")]) == "(5 5)"
  expect check(dig, [box("0", "0", "10", "5"), box("0", beyond_five, "10", "10")]) == "(5 5)"
}

test "a gap is found even where only crossings bound it" {
  areas: List<Text> = [
    "(-99 -99, 99 -99, 99 0, -99 0, -99 -99)",
    "(-99 -98, 99 100, -99 100, -99 -98)",
    "(-99 106, 99 -92, 99 106, -99 106)",
  ]
  expect check(box("-9", "-9", "50", "9"), areas) == "(1 1)"
}

test "the longest coordinates don't outgrow a fraction" {
  (a, b, c) = (longest("9"), longest("7"), longest("3"))
  dig = "(-{a} -{b}, {b} -{c}, {c} {a}, -{a} -{b})"
  expect check(dig, ["(-{b} {c}, -{c} -{a}, {a} {b}, -{b} {c})"]) != "covered"
  expect check(dig, ["(-{b} {c}, -{c} -{a}, {a} {b}, -{b} {c})", dig]) == "covered"
}

// Moves the model's grid to lie around the origin, and scales it. Neither changes what's covered.
fn placed(rings: Shape, exponent: Int) -> Polygon {
  Polygon(rings.map(ring => placed_points(ring + [ring[0]], exponent)))
}

fn placed_points(corners: [Corner], exponent: Int) -> List<Point> {
  corners.map(corner => grid_point(corner, shift: -4, exponent: exponent))
}

fn whole_grid_with_a_hole(edit rng: random.Rng) -> Shape {
  loop {
    shape: Shape = [model.square(0, 8), model.random_simple_ring(edit rng)]
    if model.is_well_formed(shape) { return shape }
  }
}

const fine_scale = 1_000_000_000_000

// Undoes `placed`, and gives a coordinate in steps far finer than any sliver that the grid can
// make.
fn on_fine_grid(coordinate: Integer, exponent: Int) -> Int {
  steps = coordinate.mul_int(fine_scale).div_rounded(length.parse("1e{exponent}"), :half_even)
  (steps?.to_int() else panic("the spot is near the grid")) + 4 * fine_scale
}

// Returns whether the dig is covered.
fn compare_with_model(dig: Shape, areas: [Shape], exponent: Int) -> Bool {
  coverage = Coverage(areas.map(area => placed(area, exponent)))
  found = coverage.spot_in_polygon(placed(dig, exponent))
  expect (found is none) == model.is_covered(dig, areas)

  // At the smallest scale, a spot can only be given as a corner of the grid.
  if found is some(spot) and exponent > -40 {
    (x, y) = (on_fine_grid(spot.x, exponent), on_fine_grid(spot.y, exponent))
    expect model.is_dug_and_unmapped(dig, areas, x, y, fine_scale)
  }

  found is none
}

// Adds random areas one at a time until the dig is covered, so that many of the cases are close.
test "the model agrees on what's covered, at any scale" (seed: u64, starts_with_hole: Bool) {
  var rng = random.new(seed), areas = List<Shape>()
  if starts_with_hole { areas.push(whole_grid_with_a_hole(edit rng)) }
  dig = model.random_shape(edit rng)
  exponent = each(-40, 0, 14)
  for _ in 0..12 {
    ring = model.random_simple_ring(edit rng)
    areas.push(model.with_random_holes(edit rng, ring))
    if compare_with_model(dig, areas, exponent) { break }
  }
}

test "a hole in the map matters only where the dig has no hole of its own" (seed: u64) {
  var rng = random.new(seed)
  ring = model.random_roomy_ring(edit rng)
  dig = model.with_random_holes(edit rng, ring)
  expect compare_with_model(dig, [[model.square(0, 8)] + dig[1..]], 0)
  expect compare_with_model([ring], [dig], 0) == (dig.size == 1)
  _ = compare_with_model(dig, [model.with_random_holes(edit rng, model.square(0, 8))], 0)
}

// The model's shapes are never crowded, so this picks the bands itself.
test "the model agrees on what's covered when a dig is checked in bands" (seed: u64) {
  var rng = random.new(seed), areas = List<Shape>()
  dig = model.random_shape(edit rng)
  for _ in 0..=rng.below(8) { areas.push(model.random_shape(edit rng)) }
  (outline, coverage) = (placed(dig, 0), Coverage(areas.map(area => placed(area, 0))))
  extent = outline.index.extent
  level = extent.bottom + rng.below(extent.top - extent.bottom)
  spots = [Bounds { ..extent, top: level }, Bounds { ..extent, bottom: level + 1 }].filter_map(
    band => coverage.spot_in_band(outline, band)
  )
  expect spots.is_empty() == model.is_covered(dig, areas)
  for spot in spots {
    (x, y) = (on_fine_grid(spot.x, 0), on_fine_grid(spot.y, 0))
    expect model.is_dug_and_unmapped(dig, areas, x, y, fine_scale)
  }
}

// Runs north from y = 0 to 400, and no two of its corners have the same x.
fn ragged_edge(x: Int) -> List<Text> {
  List.filled_by(401, y => "{x + y % 2}.{(y * 37 % 401).zero_pad(3)} {y}")
}

test "the thinnest gap is found anywhere along a ragged trench" {
  corners = ragged_edge(1) + ragged_edge(5).reversed()
  dig = "({corners.join(", ")}, {corners[0]})"
  y = each(1, 100, 200, 399)
  south = box("0", "0", "9", "{y}")
  outline = polygon_of(dig)
  expect Coverage([]).survey(outline, outline.index.extent).level_to_halve_at() is not none
  expect check(dig, [south, box("0", "{y}", "9", "400")]) == "covered"
  expect check(dig, [south, box("0", "{y}.{"0".repeat(39)}1", "9", "400")]).ends_with(" {y})")
}

test "a dig isn't halved for areas that would be in both halves" {
  diamond = polygon_of("(0 5, 3 1, 5 0, 7 1, 10 5, 7 9, 5 10, 3 9, 0 5)")
  expect not Coverage(List.filled(100, diamond)).survey(diamond, diamond.index.extent).is_crowded()
}

fn line_through(points: Str) -> Part { :line(Line(path_of(points))) }

fn check_near(dig: Part, reach: Str, areas: [Text]) -> Text {
  coverage = Coverage(areas.map(rings => polygon_of(rings)))
  coverage.unmapped_spot_near(dig, length.parse(reach)).map(spot => spot.rough_text())
    else "covered"
}

test "a reach may end on the edge of the maps, but not the least bit beyond" {
  area = box("0", "0", "10", "10")
  inner = polygon_of(box("2", "2", "8", "8"))
  dig = each(line_through("(8 5)"), line_through("(5 5, 5 2, 4 4)"), Part.area(inner))
  expect check_near(dig, "2", [area]) == "covered"
  expect check_near(dig, "2.{"0".repeat(39)}1", [area]) != "covered"
}

test "a reach shrinks a polygon's hole, and a line has no inside" {
  pitted = "{box("-9", "-9", "19", "19")}, (5 5, 5.0002 5, 5 5.0002, 5 5)"
  frame = polygon_of("{box("0", "0", "10", "10")}, {box("2", "2", "8", "8")}")
  dig = each(Part.area(frame), line_through("(2 2, 8 2, 8 8, 2 8, 2 3)"))
  expect check_near(dig, "2.9", [pitted]) == "covered"
  expect check_near(dig, "3", [pitted]) == "(5 5)"
  expect check_near(:area(polygon_of(box("0", "0", "10", "10"))), "1", [pitted]) == "(5 5)"
}

test "the longest reach doesn't outgrow a box or a fraction" {
  (a, b, c) = (longest("9"), longest("7"), longest("3"))
  area = "(-{b} {c}, -{c} -{a}, {a} {b}, -{b} {c})"
  dig = line_through("(-{a} -{a}, {b} -{c}, {a} {a})")
  expect Coverage([polygon_of(area)]).unmapped_spot_near(dig, length.parse(a).mul_int(2))
    is not none
}

// Most of the grid, so that many digs have room for some reach.
fn random_roomy_maps(edit rng: random.Rng) -> List<Shape> {
  var areas: List<Shape> = [model.with_random_holes(edit rng, model.square(0, 8))]
  if rng.below(2) == 0 { areas = [[model.random_roomy_ring(edit rng)]] }
  for _ in 0..rng.below(4) { areas.push(model.random_shape(edit rng)) }
  areas
}

// The reaches are just around the two limits, and between them, where either answer is allowed.
fn compare_reaches_with_model(corners: List<Corner>, areas: [Shape]) {
  is_area = corners.size == 3 and model.is_simple(corners) and model.is_covered([corners], areas)
  dig: Part = if is_area {
    :area(placed([corners], 0))
  } else {
    :line(Line(placed_points(corners, 0)))
  }

  lines = if is_area { model.ring_lines(corners) } else { model.trench_lines(corners) }
  clearance = model.clearance(lines, areas)
  coverage = Coverage(areas.map(area => placed(area, 0)))

  var was_covered = true
  for share in [0.5, 0.98, 0.985, 0.99, 0.995, 1.0, 1.000001, 2.0] {
    text = (clearance * share + 1e-7).to_fixed(12)
    reach = text.to_float() else panic("it was a float")
    found = coverage.unmapped_spot_near(dig, length.parse(text))
    if found is some(spot) {
      (x, y) = (on_fine_grid(spot.x, 0), on_fine_grid(spot.y, 0))
      expect not model.is_mapped(areas, x, y, fine_scale)
      on_grid = model.Spot { x: F64(x) / F64(fine_scale), y: F64(y) / F64(fine_scale) }
      expect model.distance_to(on_grid, lines) <= model.larger_reach(reach)
    } else {
      expect was_covered and reach < clearance + model.blur
    }

    was_covered = found is none
  }
}

test "the model agrees on how far a dig may reach, and more reach never helps" (seed: u64) {
  var rng = random.new(seed)
  areas = random_roomy_maps(edit rng)
  compare_reaches_with_model(model.random_huddle(edit rng, each(1, 2, 3, 7), 3), areas)
}

// All but a few of the grid's squares, and some shapes that overlap them.
fn random_patchwork(edit rng: random.Rng) -> List<Shape> {
  var areas = List<Shape>()
  for at in 0..64 {
    (x, y) = (at % 8, at / 8)
    square = model.rectangle_around([Corner { x, y }, Corner { x: x + 1, y: y + 1 }])
    if rng.below(16) > 0 { areas.push([square]) }
  }

  for _ in 0..rng.below(3) { areas.push(model.random_shape(edit rng)) }
  areas
}

test "the model agrees on a long dig whose box has many areas that it misses" (seed: u64) {
  var rng = random.new(seed)
  areas = random_patchwork(edit rng)
  _ = compare_with_model([model.random_simple_ring(edit rng)], areas, 0)
  compare_reaches_with_model(model.random_huddle(edit rng, each(2, 4), 6), areas)
}
