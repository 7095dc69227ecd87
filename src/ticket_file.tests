import random

test "a damaged row makes a malformed ticket, even if its outline can be read" {
  outline = `"POLYGON ((0 0, 1 0, 0 1, 0 0))"`
  expect tickets("ticket,outline\nA,{outline},{outline}\nB,{outline}") is [
    Ticket { id: "A", line: 2, outline: :unreadable(_), .. },
    Ticket { id: "B", line: 3, outline: :well_formed(_), .. },
  ]
}

fn ticket_with(outline: Str, buffer: Str) -> Ticket {
  tickets("ticket,outline,buffer\nA,\"{outline}\",\"{buffer}\"\n")[0]
}

const triangle = "POLYGON ((0 0, 1 0, 0 1, 0 0))"

test "a buffer is a number of 0 or more, or blank" {
  (cell, expected) = each(("", "0"), ("\u{a0}", "0"), ("-0", "0"), (" 25e-1 ", "2.5"))
  ticket = ticket_with(triangle, cell)
  expect ticket.outline is :well_formed(_) and length.text(ticket.buffer) == expected
}

test "any other buffer counts as 0, and makes a sound outline malformed" {
  cell = each("-1e-40", "2 m", "1,5", "1e15", "1e-41")
  expect ticket_with(triangle, cell).buffer.is_zero()
  expect ticket_with(triangle, cell).outline
    is :misshapen("the buffer isn't a number of 0 or more", [_])
  expect ticket_with("POLYGON ((0 0))", cell).outline
    is :misshapen("the ring from (0 0) has fewer than three corners", _)
  expect ticket_with("POLYGON", cell).outline is :unreadable("expected '(' at the end")
}

test "ids that only look alike are different, even on a damaged line" {
  twin = each("É-1", "e\u{301}-1", "é\u{200b}-1")
  expect tickets("ticket,outline\né-1,none\n{twin},none{each("", ",")}\n") is [
    Ticket { is_id_shared: false, id_also_on_line: none, .. },
    Ticket { is_id_shared: false, .. },
  ]
}

// Spoils the quotes of a ticket's outline or remark, as a hand or a careless program might.
fn with_slip(edit rng: random.Rng, outline: Str) -> (Text, Text) {
  remark = "by the gate (north)"
  at = rng.below(remark.size + 1)
  intact = `"see ""map"" :(, p. 2"`
  match rng.below(6) {
    0 => ("\"{outline}\"", "{remark[..at]}\"{remark[at..]}")
    1 => ("\"{outline}", intact)
    2 => ("{outline}\"", intact)
    3 => (outline, intact)
    4 => (" \"{outline}\"", intact)
    else => ("\"{outline}\" ", intact)
  }
}

test "a slip in another cell's quotes never changes a ticket's id" (seed: u64) {
  var rng = random.new(seed), order: List<Size> = [0, 1, 2]
  rng.shuffle(edit order)
  (id, id_cell) = each(("T-1", "T-1"), ("T-1", `"T-1"`), (`Main, 6"`, `"Main, 6"""`))
  outline = "MULTIPOLYGON (((0 0, 9 0, 0 9, 0 0), (1 1, 2 1, 1 2, 1 1)), ((9 9, 8 9, 9 8, 9 9)))"
  (spoiled, remark) = with_slip(edit rng, outline)
  rows: List<List<Text>> = [
    ["ticket", "outline", "remark"],
    [id_cell, spoiled, remark],
    [id_cell, "\"{outline}\"", ""],
  ]
  found = tickets(rows.map(cells => "{order.map(at => cells[at]).join(",")}\n").join(""))
  expect found.map(ticket => ticket.id) == [id, id]
  expect found is [
    Ticket { outline: :unreadable(_), is_id_shared: true, .. },
    Ticket { outline: :well_formed(_), is_id_shared: true, .. },
  ]
}

// With no id to read, every other column may have line breaks.
fn outline_rows(text: Str) -> List<Row> {
  sheet.parse(text, ["outline"], optional: [], may_join: hides_no_shape).rows
}

fn last_lines(text: Str) -> List<Int> {
  sheet_of("ticket,outline,c,d\n{text}\n").rows.map(row => row.last_line)
}

test "lines aren't joined by a cell that has a shape as a piece" {
  piece = each("POINT (3 4)", "\u{a0}multipoint((3 4)) ", "LINESTRING (3 4)", "POLYGON ((3 4))")
  cut = each(",", `""`, "\r")
  remark = each("{piece}\nx", "x\r\n{piece}", "x{cut}{piece}{cut}x\nx")
  expect last_lines("1,2,\"{remark}\",") == [2, 3]
  expect sheet.rows("a,b\n1,\"{remark}\"\n", ["a"]).size == 1
}

test "a shape that's in other text, or in a cell of one line, doesn't keep lines apart" {
  expect last_lines("1,2,\"x\n{each("at POINT (3 4)", "POINT (3", "Point, (3 4)")}\nx\",") == [4]
  expect last_lines("1,POINT (3 4),\"x\n\nx\",\"POINT (3 4)\"") == [4]
  expect last_lines("1,2,\"x\nx\",POINT (3 4)") == [3]
  expect outline_rows("a,outline,c\n\"x\nx\",POINT (3 4),\"x\nx\"\n")
    == [Row { line: 2, last_line: 4, cells: ["POINT (3 4)"], fault: none }]
}

// A cell of one comma closes a stray quote and opens another.
test "stray quotes never swallow an undamaged row that has a bare shape" {
  column = each(0..5)
  header = List.filled_by(5, at => if at == column { "outline" } else { "{at}" }).join(",")
  (before, after) = ("x,".repeat(each(0..5)) + `"x`, `x"` + ",x".repeat(each(0..5)))
  choices: List<Text> = ["x", `""`, `","`]
  for choice in 0..81 {
    var cells = List.filled_by(4, at => choices[choice / 3.pow(at) % 3])
    cells.insert(column, "POINT (3 4)")
    expect outline_rows("{header}\n{before}\n{cells.join(",")}\n{after}\n")
      .has(Row { line: 3, last_line: 3, cells: ["POINT (3 4)"], fault: none })
  }
}

fn in_any_case(edit rng: random.Rng, word: Str) -> Text {
  var text = ""
  for at in 0..word.size {
    text.add(if rng.below(2) == 0 { word[at..at + 1] } else { word[at..at + 1].upper_ascii() })
  }

  text
}

test "a buffer is never lost, however its column is spelled" (seed: u64) {
  var rng = random.new(seed)
  extras: List<Text> = ["", "", "s", "_m", "2", " (m)", "Dig ", "é", ", ", "\u{a0}", "buffer"]
  (before, after) = (extras[rng.below(extras.size)], extras[rng.below(extras.size)])
  name = "{before}{in_any_case(edit rng, "buffer")}{after}"
  var columns: List<(Text, Text)> = [
    ("ticket", "A"),
    ("outline", triangle),
    ("depth", "2"),
    (name, "5"),
  ]
  rng.shuffle(edit columns)
  header = columns.map(column => "\"{column.0}\"").join(",")
  found = tickets("{header}\n{columns.map(column => "\"{column.1}\"").join(",")}\n") catch e {
    expect e.why.contains("'{sheet.trimmed(name)}'") and sheet.trimmed(name).size > "buffer".size
    return
  }

  expect length.text(found[0].buffer) == "5"
}

// A file of one ticket whose buffer is 5, with its columns in any order and any case.
fn random_ticket_file(edit rng: random.Rng, id: Str) -> (List<Text>, Text) {
  var columns: List<(Text, Text)> = [("ticket", id), ("outline", "POINT (5 45)"), ("buffer", "5")]
  if rng.below(4) > 0 { columns.push(("depth", "1")) }
  if rng.below(2) == 0 { rng.shuffle(edit columns[2..]) } else { rng.shuffle(edit columns) }
  var header = List<Text>()
  for (name, _) in columns {
    quote = if rng.below(2) == 0 { `"` } else { "" }
    header.push("{quote}{in_any_case(edit rng, name)}{quote}")
  }

  (mark, end) = if rng.below(2) == 0 { ("\u{feff}", "\r\n") } else { ("", "\n") }
  text = "{mark}{header.join(",")}{end}{columns.map(column => column.1).join(",")}{end}"
  (columns.map(column => column.0), text)
}

test "joined files are refused unless each ticket is read as it is by itself" (seed: u64) {
  var rng = random.new(seed)
  (first_names, first) = random_ticket_file(edit rng, "A")
  (second_names, second) = random_ticket_file(edit rng, "B")
  found = tickets("{first}{second}") catch e {
    expect e.line == 3 and e.why.starts_with("a second header") and first_names != second_names
    return
  }

  expect found is [_, _, Ticket { id: "B", outline: :well_formed(_), .. }]
  expect length.text(found[2].buffer) == "5" and first_names == second_names
}
