fn shown(chains: [List<Point>]) -> Text {
  chains.map(chain => chain.map(point => point.text()).join("")).join(" ")
}

fn complaint(text: Str) -> Text {
  _ = polygons(text) catch e { return e.why }
  "none"
}

test "lines are read in any case and spacing" {
  expect shown(lines(each("LINESTRING (0 1, 2.5 -3)", " LineString(0\t1,2.5  -3 ) ")))
    == "(0 1)(2.5 -3)"
  expect shown(lines("MULTILINESTRING ((0 1, 2 3), (4 5, 6 7))")) == "(0 1)(2 3) (4 5)(6 7)"
}

test "polygons keep their rings apart" {
  expect polygons("POLYGON ((0 1), (2 3))").map(each => shown(each.rings)) == ["(0 1) (2 3)"]
  expect polygons("MULTIPOLYGON (((0 1), (2 3)), ((4 5)))").map(each => shown(each.rings))
    == ["(0 1) (2 3)", "(4 5)"]
}

test "a mistake is named" {
  expect complaint(each("", "POINT (1 2)", "LINESTRING (0 0, 1 1)"))
    == "expected POLYGON or MULTIPOLYGON"
  expect complaint("POLYGON EMPTY") == "expected '(' at 'EMPTY'"
  expect complaint("POLYGON (())") == "expected a coordinate at '))'"
  expect complaint("POLYGON ((0 0, 1))") == "expected a coordinate at '))'"
  expect complaint("POLYGON ((0 0 5))") == "expected ',' or ')' at '5))'"
  expect complaint("POLYGON ((0 0, 1 1") == "expected ',' or ')' at the end"
  expect complaint("POLYGON ((0 1-2))") == "'1-2' isn't a number"
  expect complaint("POLYGON ((0 0)), ((1 1))") == "expected nothing more at ', ((1 1))'"
}

test "a shape that's cut short is never read as a smaller one" {
  whole = "MULTIPOLYGON (((0 0, 9 0, 0 9, 0 0)), ((20 0, 29 0, 20 9, 20 0)))"
  expect polygons(whole[..each(0..whole.size)]) fails Unreadable { .. }
}
