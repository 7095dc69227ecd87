import random

fn complaint(text: Str) -> Text {
  _ = rows(text, ["a", "b"]) catch e { return "{e.line}: {e.why}" }
  "none"
}

test "columns are found by name, as a spreadsheet saves them" {
  expect rows("\u{feff}B,note, a\r\n\r\n\"1, 2\",x, 3 \r\n", ["a", "b"])
    == [Row { line: 3, last_line: 3, cells: ["3", "1, 2"], fault: none }]
}

fn rows_with_optional_b(text: Str) -> List<Row> {
  parse(text, ["a", "b"], optional: ["b"], may_join: (_, _) => true).rows
}

test "an optional column is read like any other, and is blank if the header lacks it" {
  expect rows_with_optional_b("B,a\n 1 ,2\n")[0].cells == ["2", "1"]
  expect rows_with_optional_b("a,c\n2,{each("1", "\"1\n\"", "1,1")}\n")[0].cells == ["2", ""]
  expect rows_with_optional_b("a,b\n2,\"1\n\"\n").map(row => row.fault is none) == [false, false]
  expect rows_with_optional_b("a,b,B\n") fails BadLine { why: "the header has 'b' twice", .. }
  expect rows_with_optional_b("") fails BadLine { why: "expected a header with a", .. }
}

test "a damaged row is kept with its fault, and spoils no other" {
  expect rows("a,b\n1,\"x\n2,\"y\"\n3\n4,z,z", ["a", "b"]) == [
    Row {
      line: 2,
      last_line: 2,
      cells: ["1", "x"],
      fault: Fault { why: "a quote isn't closed", text: `1,"x` },
    },
    Row { line: 3, last_line: 3, cells: ["2", "y"], fault: none },
    Row {
      line: 4,
      last_line: 4,
      cells: ["3", ""],
      fault: Fault { why: "the row has 1 cell, but the header has 2", text: "3" },
    },
    Row {
      line: 5,
      last_line: 5,
      cells: ["4", "z"],
      fault: Fault { why: "the row has 3 cells, but the header has 2", text: "4,z,z" },
    },
  ]
}

test "a damaged line is cut at each comma, quote and CR, and nowhere else" {
  expect Fault { why: "", text: " a\u{a0},b c\"(d;e)\rf" }.pieces() == ["a", "b c", "(d;e)", "f"]
}

test "a file needs a header that names each column once" {
  expect complaint(each("", " \n")) == "1: expected a header with a, b"
  expect complaint("\na,c\n") == "2: the header has no 'b' column"
  expect complaint("a,b,A\n") == "1: the header has 'a' twice"
  expect complaint("a,\"b\n") == "1: a quote isn't closed"
}

// A cell as a spreadsheet saves it, with quotes only if it needs them.
fn random_cell(edit rng: random.Rng) -> Text {
  choices = ["", "7", "12.5", "Mill Lane", `"Main, north"`, `"LINESTRING (0 0, 1 1)"`]
  choices[rng.below(choices.size)]
}

test "a file that's cut anywhere gives no sound row that the whole one doesn't" (seed: u64) {
  var rng = random.new(seed), text = each("a,b,c\n", "c,b,a\n", "a,c,b\r\n")
  ignored = text[..text.find_or_end('c')].count(",")
  for _ in 0..3 {
    var cells = List<Text>()
    for _ in 0..3 { cells.push(random_cell(edit rng)) }
    if rng.below(3) == 0 { cells[ignored] = "\"Call first.\r\n\nUse the gate.\"" }
    text.add("{cells.join(",")}\n")
  }

  whole = rows(text, ["a", "b"])
  expect whole.size == 3 and whole.all(row => row.fault is none)
  for size in 0..text.size {
    part = text[..size]
    found = rows(part, ["a", "b"]) catch BadLine(_) { continue }
    sound = found.filter(row => row.fault is none)
    expect sound == whole[..sound.size]

    // Only a cut after a whole line or a closing quote can go unnoticed.
    if sound == found { expect part.ends_with("\n") or part.ends_with(`"`) }
  }
}

// Every character that shows as nothing, apart from the one that ends a row.
fn blank_characters() -> List<Text> {
  List
    .filled_by(0x10000, code => Char.of(u32(code)).map(char => "{char}") else "?")
    .filter(text => text.is_blank() and text != "\n")
}

test "no kind of space around a cell is part of it, and any inside it is" {
  for space in blank_characters() {
    (before, after) = (space, " {space}{space}")
    expect rows("a,b\n\"{before}é{space}1{after}\",\"{before}{after}\"\n", ["a", "b"])
      == [Row { line: 2, last_line: 2, cells: ["é{space}1", ""], fault: none }]
  }
}

test "a damaged row's cells lose every kind of space too" {
  for space in blank_characters() {
    cell = "{space}é 1{space}"
    for line in ["{cell}\",x", "\"{cell},x", "{cell},6\" pipe", "\"{cell}\",x,y"] {
      expect rows("a,b\n{line}\n", ["a"]) is [Row { cells: ["é 1"], fault: some(_), .. }]
    }
  }
}

const shape = `"POLYGON ((0 0, 1 0, 0 1, 0 0))"`
const bits: List<Text> = ["", "", "x", "x", `"`, `"x`, `x"`, `""`, `x""`, `","`, `"x"`, "\rx"]

// Lines for a file of three columns, which open and close quotes at random.
fn random_lines(edit rng: random.Rng) -> List<Text> {
  var lines = List<Text>()
  for _ in 0..40 {
    var cells = List<Text>()
    for _ in 0..=rng.below(3) { cells.push(bits[rng.below(bits.size)]) }
    if rng.below(3) == 0 { cells[rng.below(cells.size)] = shape }
    lines.push(cells.join(","))
  }

  lines
}

// The cell in this column, if the lines make one row of three cells with no line break in it.
fn plain_cell(lines: [Text], column: Size) -> Text? {
  table_rows = csv.rows(lines.join("\n"), ',') catch _ { return none }
  [cells] = table_rows else return none
  if cells.size == 3 and not cells[column].has('\n') { cells[column].trim() } else { none }
}

// Each row's line and cell, or none for a damaged row. It tries every line as the row's last.
fn plain_rows(lines: [Text], column: Size) -> List<(Int, Text?)> {
  var found = List<(Int, Text?)>(), next = 0
  for first, line in lines {
    if first < next or line.is_blank() { continue }
    var cell: Text? = none
    for end in first + 1..=lines.size {
      cell = plain_cell(lines[first..end], column)
      if cell is none { continue }
      next = end
      break
    }

    found.push((first + 2, cell))
  }

  found
}

test "lines are joined just where they make an undamaged row" (seed: u64) {
  var rng = random.new(seed)
  lines = random_lines(edit rng)
  (column, name) = each((0, "a"), (1, "b"), (2, "c"))
  line_end = each("\n", "\r\n")
  found = rows("a,b,c{line_end}{lines.join(line_end)}{line_end}", [name])
  expect found.map(row => (row.line, if row.fault is none { some(row.cells[0]) } else { none }))
    == plain_rows(lines, column)
}

test "stray quotes never swallow an undamaged row that has a quoted shape" {
  name = each("a", "b", "c")
  (before, after) = each((`"x`, `x",x,x`), (`x,"x`, `x",x`), (`x,x,"x`, `x"`))
  for one in bits {
    for other in bits {
      for line in ["{shape},{one},{other}", "{one},{shape},{other}", "{one},{other},{shape}"] {
        [Row { cells, fault: none, .. }] = rows("a,b,c\n{line}\n", [name]) else continue
        expect rows("a,b,c\n{before}\n{line}\n{after}\n", [name])
          .any(row => row.line == 3 and row.cells == cells and row.fault is none)
      }
    }
  }
}

test "a line break is refused at the edge of a cell that's read, and in the header" {
  expect rows("a,b\n{each("\"1\n\",2", "1,\"\r\n2\"")}\n", ["a", "b"])
    is [Row { line: 2, fault: some(_), .. }, Row { line: 3, fault: some(_), .. }]
  expect complaint("a,b,\"long\nremark\"\n") == "1: a quote isn't closed"
}

test "lines aren't joined into a row that may be cut short" {
  text = "c,d,a\n\"one\ntwo\",\"three\n\nfour\",12"
  expect rows("{text}\n", ["a"]) == [Row { line: 2, last_line: 5, cells: ["12"], fault: none }]
  expect rows(text, ["a"]).map(row => (row.line, row.fault is none))
    == [(2, false), (3, false), (5, false)]
}
