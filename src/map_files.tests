fn cable_complaint(row: Str) -> Text {
  _ = cable_map("cable,uncertainty,route\nfine,1,\"LINESTRING (0 0, 1 1)\"\n{row}\n") catch e {
    return "{e.line}: {e.why}"
  }

  "none"
}

test "each line of a cable becomes a route with the row's uncertainty" {
  map = cable_map(
    "route,uncertainty,cable\n\"MULTILINESTRING ((0 0, 1 1), (2 2, 3 3, 4 2))\",0.5,A\n"
  )
  expect map.routes.map(
    route => "{route.cable} {length.text(route.uncertainty)} {route.segments.size}"
  ) == ["A 0.5 1", "A 0.5 2"]
}

test "one bad route fails the whole map" {
  expect cable_complaint(`,1,"LINESTRING (0 0, 1 1)"`) == "3: the cable has no name"
  expect cable_complaint(`A,,"LINESTRING (0 0, 1 1)"`) == "3: the uncertainty '' isn't a number"
  expect cable_complaint(`A,-1e-40,"LINESTRING (0 0, 1 1)"`) == "3: the uncertainty is negative"
  expect cable_complaint(`A,1,LINESTRING (0 0)`) == "3: a route needs at least two points"
  expect cable_complaint(`A,1,POINT (0 0)`) == "3: expected LINESTRING or MULTILINESTRING"
  expect cable_complaint(`A,1,"LINESTRING (0 0, 1 1)`) == "3: a quote isn't closed"
  expect cable_complaint(`A,1,5,"LINESTRING (0 0, 1 1)"`)
    == "3: the row has 4 cells, but the header has 3"
}

test "a cable file is said to have no cables just when nothing follows its header" {
  header = each("cable,uncertainty,route", "\u{feff}\r\nroute,cable,uncertainty", "cable", "\"", "")
  blanks = each("", "\n", "\r\n \r\n")
  expect cable_map("{header}{blanks}") fails BadLine { why, .. } and why.ends_with("has no cables")
  expect cable_map("cable,route{blanks}\nA,\"LINESTRING (0 0, 1 1)\"\n") fails BadLine {
    why: "the header has no 'uncertainty' column",
    ..,
  }
}

test "one bad area fails the whole coverage" {
  good = "area\n\"MULTIPOLYGON (((0 0, 1 0, 0 1, 0 0)), ((5 5, 6 5, 5 6, 5 5)))\"\n"
  expect mapped_areas(good).areas.size == 2

  row = each(`"POLYGON ((0 0, 9 9, 9 0, 0 9, 0 0))"`, "north", `"POLYGON ((0 0, 1 0, 0 1, 0 0))",`)
  expect mapped_areas("{good}{row}\n") fails BadLine { line: 3, .. }
}
