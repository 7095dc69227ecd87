// Reads CSV with a header. Lines are joined only where they make an undamaged row, so that a stray
// quote spoils only its own line and can't swallow the next.
import csv

const padding = ascii_set(" \"")
const ends_of_pieces = ascii_set(",\"\r\n")
const cut_short = "the file may be cut short, since no line break ends it"

// `lines` has all of the file's, without their endings. Rows and headers number them from 1.
pub data Sheet { lines: List<Str>, header: Header, rows: List<Row> }

// `cells` has one for each column that was asked for. If the row has a `fault`, they're guesses.
pub data Row { line: Int, last_line: Int, cells: List<Text>, fault: Fault? }

// `text` is the whole damaged line, without its ending.
pub data Fault { why: Text, text: Text }

// A damaged row's cells are only guesses, so any of these may be one.
pub fn Fault.pieces(self) -> List<Text> { pieces_of(@text) }

pub fn Fault.may_hide(self, cell: Text) -> Bool { @pieces().has(cell) }

// `columns` has the names as they're compared with a column that's asked for. Those are all ASCII,
// so only ASCII's cases are ignored.
pub type Header {
  pub readonly line: Size,
  pub readonly names: List<Text>,
  pub readonly columns: List<Text>,
}
  claim @columns == @names.map(name => name.lower_ascii())

pub data BadLine { line: Int, why: Text }

pub fn Row.bad_line(self, why: Str) -> BadLine { BadLine { line: @line, why } }

// Lines that could be read as one undamaged row. `cells` has all of that row's, and `inner_lines`
// are those between its first line and its last.
pub data Join { cells: [Text], inner_lines: [Str] }

// How many cells the header has, and where the columns that were asked for are, if it has them.
data Layout { width: Size, positions: List<Size?> }

// The rows are in order, and each line after the header that isn't blank is in just one of them.
spec fn are_rows_of(found: [Row], lines: [Str]) -> Bool {
  lines.find_where(line => not line.is_blank()) is some(header)
    and are_rows_before(found, lines, header, lines.size)
}

spec fn are_rows_before(found: [Row], lines: [Str], header: Size, end: Size) -> Bool {
  end <= lines.size
    and (every row in found {
      row.line > header + 1 and row.last_line <= end and is_row_of(row, lines)
    })
    and (every at in 1..found.size { found[at - 1].last_line < found[at].line })
    and every at in header + 1..end {
      lines[at].is_blank() or any row in found { row.line <= at + 1 <= row.last_line }
    }
}

// A damaged row has one line. Any other goes on to the next line only inside a quote.
spec fn is_row_of(row: Row, lines: [Str]) -> Bool {
  1 <= row.line <= row.last_line <= lines.size
    and not lines[row.line - 1].is_blank()
    and if row.fault is some(fault) {
      row.last_line == row.line and fault.text == lines[row.line - 1]
    } else {
      row.last_line == row.line or every at in row.line - 1..row.last_line {
        (lines[at].count(`"`) % 2 == 1) == (at + 1 == row.line or at + 1 == row.last_line)
      }
    }
}

// Ignores blank lines between the rows, and columns that aren't asked for. The header may lack
// those that are `optional`, and their cells are then blank. Lines are only joined if `may_join`
// agrees.
pub fn parse(
  text: Str,
  columns: [Str],
  optional: [Str],
  may_join: fn(Join, Header) -> Bool,
) -> Sheet {
  claim if succeeds {
    result.lines == text.lines() and are_rows_of(result.rows, text.lines())
  }

  claim if succeeds {
    header_of(text.lines()) returns some(first) and result.header == first
  }

  claim if succeeds {
    every row in result.rows { row.cells.size == columns.size }
  }

  lines = text.lines()
  required = columns.filter(column => not optional.has(column))
  header = header_of(lines)
    else fail BadLine { line: 1, why: "expected a header with {required.join(", ")}" }
  start = header.line - 1
  positions = columns.map(column => position_of(column, header, required.has(column)))
  if may_be_cut(text, lines, start) { fail BadLine { line: start + 1, why: cut_short } }

  layout = Layout { width: header.names.size, positions }
  var all = List<Row>(), at = start + 1
  while at < lines.size {
    invariant start < at <= lines.size and are_rows_before(all, lines, start, at)

    if lines[at].is_blank() {
      at += 1
    } else {
      row = joined_row(text, lines, at, layout, join => may_join(join, header))
        else one_line_row(text, lines, at, layout)
      at = row.last_line
      all.push(row)
    }
  }

  Sheet { lines, header, rows: all }
}

// The rows of a file that needs all of these columns, and has no rules of its own for joining
// lines.
pub fn rows(text: Str, columns: [Str]) -> List<Row> {
  claim if succeeds { are_rows_of(result, text.lines()) }
  claim if succeeds {
    every row in result { row.cells.size == columns.size }
  }

  parse(text, columns, optional: [], may_join: (_, _) => true).rows
}

// The first line that isn't blank, if there is one.
fn header_of(lines: [Str]) -> Header? {
  at = try lines.find_where(line => not line.is_blank())
  names = split_cells(lines[at]) catch e {
    fail BadLine { line: at + 1, why: "{e.kind.message()}" }
  }

  Header { line: at + 1, columns: names.map(name => name.lower_ascii()), names }
}

// Returns a cell for each column, or none if the line isn't a row by itself.
pub fn Header.cells_in(self, line: Str) -> List<Text>? {
  cells = split_cells(line) catch _ { return none }
  if cells.size == @names.size { cells } else { none }
}

// The row that starts on this line and ends on a later one, if there is an undamaged one whose line
// breaks are all in ignored columns, and `may_join` agrees.
fn joined_row(
  text: Str,
  lines: [Str],
  first: Size,
  layout: Layout,
  may_join: fn(Join) -> Bool,
) -> Row? {
  require first < lines.size, not lines[first].is_blank()
  claim if result is some(row) {
    row.line == first + 1 and is_row_of(row, lines) and row.cells.size == layout.positions.size
  }

  if not has_odd_quote(lines[first]) { return none }

  // Quotes come in pairs, so no other line can end the row, and no line is searched twice.
  last = first + 1 + (try lines[first + 1..].find_where(line => has_odd_quote(line)))
  records = csv.rows(lines[first..last + 1].join("\n"), ',') catch _ { return none }
  [cells] = records else panic("each line break is inside a quote")
  if cells.size != layout.width or may_be_cut(text, lines, last) { return none }
  wanted = layout.pick(cells)
  if wanted.any(cell => cell.has('\n')) { return none }
  if not may_join(Join { cells, inner_lines: lines[first + 1..last] }) { return none }

  Row {
    line: first + 1,
    last_line: last + 1,
    cells: wanted.map(cell => trimmed(cell)),
    fault: none,
  }
}

// The cells that were asked for. Any that the header or a damaged row lacks is blank.
fn Layout.pick(self, cells: [Text]) -> List<Text> {
  claim result.size == @positions.size

  @positions.map(position => if position is some(at) { cells.get(at) else "" } else { "" })
}

fn has_odd_quote(line: Str) -> Bool { line.count(`"`) % 2 == 1 }

fn one_line_row(text: Str, lines: [Str], at: Size, layout: Layout) -> Row {
  require at < lines.size, not lines[at].is_blank()
  claim result.line == at + 1 and is_row_of(result, lines)
  claim result.cells.size == layout.positions.size

  (cells, why) = checked_cells(lines[at], layout.width, may_be_cut(text, lines, at))
  Row {
    line: at + 1,
    last_line: at + 1,
    cells: layout.pick(cells),
    fault: why.map(each => Fault { why: each, text: lines[at] }),
  }
}

// Whatever may have been a cell before the text was damaged.
pub fn pieces_of(text: Str) -> List<Text> {
  text.split_in(ends_of_pieces).map(piece => trimmed(piece))
}

// Whether anything follows the header, even if that can't be read.
pub fn has_rows(text: Str) -> Bool { text.lines().count(line => not line.is_blank()) > 1 }

// Only a line break or a closing quote shows that the last cell is all there. 1 may have been 12.5.
fn may_be_cut(text: Str, lines: [Str], at: Int) -> Bool {
  at == lines.size - 1 and not text.ends_with("\n") and not text.ends_with(`"`)
}

fn position_of(column: Str, header: Header, is_required: Bool) -> Size? {
  (line, names) = (header.line, header.columns[..])
  if not is_required and not names.has(column) { return none }
  position = names.find(column)
    else fail BadLine { line, why: "the header has no '{column}' column" }
  if names[position + 1..].has(column) {
    fail BadLine { line, why: "the header has '{column}' twice" }
  }

  position
}

// Returns the line's cells, or a best guess at them and what's wrong.
fn checked_cells(line: Str, expected: Size, is_cut: Bool) -> (List<Text>, Text?) {
  cells = split_cells(line) catch e { return (guessed_cells(line), "{e.kind.message()}") }
  if cells.size != expected {
    fault = "the row has {cells.size.with_noun("cell", "cells")}, but the header has {expected}"
    return (guessed_cells(line), fault)
  }

  if is_cut { (cells, cut_short) } else { (cells, none) }
}

// Keeps a damaged row's cells in their columns where it can, so that a ticket keeps its id.
fn guessed_cells(line: Str) -> List<Text> {
  var cells = List<Text>(), rest = line
  loop {
    size = quoted_size(rest) else unquoted_size(rest)
    cell = rest[..size]
    cells.push(split_cells(cell).join("") catch _ { trimmed(cell.trim_chars(padding)) })
    if size == rest.size { return cells }
    rest = rest[size + 1..]
  }
}

// The size of the first cell, if it's properly quoted.
fn quoted_size(text: Str) -> Int? {
  var size = 0
  while text[size..].starts_with(`"`) { size += 2 + (try text[size + 1..].find('"')) }
  if size > 0 and (size == text.size or text[size] == ',') { size } else { none }
}

// A shape that has lost its quotes is still one cell, since its commas are all in parentheses.
fn unquoted_size(text: Str) -> Int {
  var depth = 0
  for at, byte in text.bytes {
    match byte {
      '(' => depth += 1
      ')' => depth -= 1
      ',' if depth <= 0 => return at
      else => {}
    }
  }

  text.size
}

fn split_cells(line: Str) -> List<Text> {
  csv.rows(line, ',').flat_map(row => row.map(cell => trimmed(cell)))
}

// Unlike `trim`, this drops no-break and zero-width spaces too, which pasted text often has.
pub fn trimmed(cell: Str) -> Text {
  if cell.is_blank() { return "" }
  var rest = cell
  while rest.first_chars(1).is_blank() { _ = rest.next_char() }
  loop {
    var shorter = rest
    _ = shorter.next_back()
    if not rest[shorter.size..].is_blank() { return rest }
    rest = shorter
  }
}
