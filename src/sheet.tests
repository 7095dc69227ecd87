fn complaint(text: Str) -> Text {
  _ = rows(text, ["a", "b"]) catch e { return "{e.line}: {e.why}" }
  "none"
}

test "columns are found by name, as a spreadsheet saves them" {
  expect rows("\u{feff}B,note, a\r\n\r\n\"1, 2\",x, 3 \r\n", ["a", "b"])
    == [Row { line: 3, cells: ["3", "1, 2"], fault: none }]
}

test "a damaged row is kept with its fault, and spoils no other" {
  expect rows("a,b\n1,\"x\n2,\"y\"\n3\n4,z,z", ["a", "b"]) == [
    Row { line: 2, cells: ["1", "x"], fault: "a quote isn't closed" },
    Row { line: 3, cells: ["2", "y"], fault: none },
    Row { line: 4, cells: ["3", ""], fault: "the row has 1 cell, but the header has 2" },
    Row { line: 5, cells: ["4", "z"], fault: "the row has 3 cells, but the header has 2" },
  ]
}

test "a file needs a header that names each column once" {
  expect complaint(each("", " \n")) == "1: expected a header with a, b"
  expect complaint("\na,c\n") == "2: the header has no 'b' column"
  expect complaint("a,b,A\n") == "1: the header has 'a' twice"
  expect complaint("a,\"b\n") == "1: a quote isn't closed"
}
