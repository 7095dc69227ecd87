import random

fn shown(chains: [List<Point>]) -> Text {
  chains.map(chain => chain.map(point => point.text()).join("")).join(" ")
}

fn complaint(text: Str) -> Text {
  _ = polygons(text) catch e { return e.why }
  "none"
}

test "lines are read in any case and spacing" {
  expect shown(lines(each("LINESTRING (0 1, 2.5 -3)", " LineString(0\t1,2.5  -3 ) ")))
    == "(0 1)(2.5 -3)"
  expect shown(lines("MULTILINESTRING ((0 1, 2 3), (4 5, 6 7))")) == "(0 1)(2 3) (4 5)(6 7)"
}

test "polygons keep their rings apart" {
  expect polygons("POLYGON ((0 1), (2 3))").map(each => shown(each.rings)) == ["(0 1) (2 3)"]
  expect polygons("MULTIPOLYGON (((0 1), (2 3)), ((4 5)))").map(each => shown(each.rings))
    == ["(0 1) (2 3)", "(4 5)"]
}

test "a mistake is named" {
  expect complaint(each("", "POINT (1 2)", "LINESTRING (0 0, 1 1)"))
    == "expected POLYGON or MULTIPOLYGON"
  expect complaint("POLYGON EMPTY") == "expected '(' at 'EMPTY'"
  expect complaint("POLYGON (())") == "expected a coordinate at '))'"
  expect complaint("POLYGON ((0 0, 1))") == "expected a coordinate at '))'"
  expect complaint("POLYGON ((0 0 5))") == "expected ',' or ')' at '5))'"
  expect complaint("POLYGON ((0 0, 1 1") == "expected ',' or ')' at the end"
  expect complaint("POLYGON ((0 1-2))") == "'1-2' isn't a number"
  expect complaint("POLYGON ((0 0)), ((1 1))") == "expected nothing more at ', ((1 1))'"
}

test "a MULTIPOINT's points may have their own parentheses or not" {
  expect shape(each("POINT (0 1)", " point(0 1 ) ", "MULTIPOINT (0 1)")) is :points(one)
    and shown([one]) == "(0 1)"
  expect shape("MultiPoint {each("(0 1, 2 3)", "( (0 1),(2 3) )", "(0 1, (2 3))")}") is :points(two)
    and shown([two]) == "(0 1)(2 3)"
}

test "a mistake in a ticket's shape is named" {
  (text, message) = each(
    ("POINT 1 2", "expected '(' at '1 2'"),
    ("POINT EMPTY", "expected '(' at 'EMPTY'"),
    ("POINT (1 2 3)", "expected ')' at '3)'"),
    ("POINT (1 2, 3 4)", "expected ')' at ', 3 4)'"),
    ("MULTIPOINT ((1 2, 3 4))", "expected ')' at ', 3 4))'"),
    ("MULTIPOINT ((1 2)", "expected ',' or ')' at the end"),
    ("LINESTRING ()", "expected a coordinate at ')'"),
    ("POINTS (1 2)", "expected POLYGON, POINT, LINESTRING or a MULTI of one"),
  )
  expect shape(text) fails Unreadable { why, .. } and why == message
}

test "a shape that's cut short is never read as a smaller one" {
  whole = "MULTIPOLYGON (((0 0, 9 0, 0 9, 0 0)), ((20 0, 29 0, 20 9, 20 0)))"
  expect polygons(whole[..each(0..whole.size)]) fails Unreadable { .. }
}

test "nor is a point or a line" {
  whole = each("POINT (1 23)", "MULTIPOINT ((1 2), 3 4, (5 6))", "MULTILINESTRING ((1 2), (3 4))")
  expect is_shape(whole) and not is_shape(whole[..each(0..whole.size)])
}

fn listed(items: [Text]) -> Text { "({items.join(", ")})" }

// Returns the points, and how they're written. Each number counts steps of 10^-40.
fn random_chain(edit rng: random.Rng, most: Int) -> (List<Point>, Text) {
  var chain = List<Point>(), words = List<Text>()
  for _ in 0..=rng.below(most) {
    (x, y) = (rng.below(2_000_001) - 1_000_000, rng.below(2_000_001) - 1_000_000)
    chain.push(Point { x: Integer.from_int(x), y: Integer.from_int(y) })
    words.push("{x}e-40 {y}e-40")
  }

  (chain, listed(words))
}

// The proofs take this reader's word for what a shape holds.
test "every part, ring and point is read, however many there are" (seed: u64) {
  var rng = random.new(seed), drawings = List<Drawing>(), parts = List<Text>()
  (most_parts, most_rings, most_points) = each((6, 6, 6), (600, 1, 2), (1, 600, 2), (1, 1, 600))
  for _ in 0..=rng.below(most_parts) {
    var rings = List<List<Point>>(), texts = List<Text>()
    for _ in 0..=rng.below(most_rings) {
      (chain, text) = random_chain(edit rng, most_points)
      expect shape("MULTIPOINT {text}") == :points(chain)
      rings.push(chain)
      texts.push(text)
    }

    expect lines("MULTILINESTRING {listed(texts)}") == rings
    expect shape("MULTILINESTRING {listed(texts)}") == :lines(rings)
    drawings.push(Drawing { rings })
    parts.push(listed(texts))
  }

  expect polygons("MULTIPOLYGON {listed(parts)}") == drawings
  expect shape("MULTIPOLYGON {listed(parts)}") == :polygons(drawings)
}
