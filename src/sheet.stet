// Reads CSV with a header, one row to a line. Each line is parsed by itself, so that a stray quote
// spoils only its own row and can't swallow the next.
import csv

const padding = ascii_set(" \"")
const ends_of_pieces = ascii_set(",\"\r")
const cut_short = "the file may be cut short, since no line break ends it"

// `cells` has one for each column that was asked for. If the row has a `fault`, they're guesses.
pub data Row { line: Int, cells: List<Text>, fault: Fault? }

// `text` is the whole damaged line, without its ending.
pub data Fault { why: Text, text: Text }

pub data BadLine { line: Int, why: Text }

// The numbers of the lines that aren't blank, counting from 1.
pub spec fn filled_lines(lines: [Str]) -> [Int] {
  last = lines.last() else return []
  earlier = filled_lines(lines[..lines.size - 1])
  if last.is_blank() { earlier } else { earlier + [lines.size] }
}

// Returns a row for each line after the header that isn't blank. Other columns are ignored.
pub fn rows(text: Str, columns: [Str]) -> List<Row> {
  claim if succeeds {
    filled_lines(text.lines())[1..] == result.map(row => row.line)
  }

  claim if succeeds {
    every row in result { row.cells.size == columns.size }
  }

  claim if succeeds {
    every row in result {
      if row.fault is some(fault) {
        text.lines().get(row.line - 1) is some(line) and fault.text == line
      }
    }
  }

  lines = text.lines()
  start = lines.find_where(line => not line.is_blank())
    else fail BadLine { line: 1, why: "expected a header with {columns.join(", ")}" }
  header = split_cells(lines[start]) catch e {
    fail BadLine { line: start + 1, why: "{e.kind.message()}" }
  }

  positions = columns.map(column => position_of(column, header, start + 1))
  if may_be_cut(text, lines, start) { fail BadLine { line: start + 1, why: cut_short } }

  var all = List<Row>()
  prove every count in 0..start + 1 { filled_lines(lines[..count]).size == 0 }
  for at in start + 1..lines.size {
    invariant filled_lines(lines[..at]) == [start + 1] + all.map(row => row.line)

    if lines[at].is_blank() { continue }
    (cells, why) = checked_cells(lines[at], header.size, may_be_cut(text, lines, at))
    fault = why.map(each => Fault { why: each, text: lines[at] })
    all.push(Row { line: at + 1, cells: positions.map(column => cells.get(column) else ""), fault })
  }

  all
}

// Whatever may have been a cell before the line was damaged.
pub fn Fault.pieces(self) -> List<Text> {
  @text.split_in(ends_of_pieces).map(piece => trimmed(piece))
}

// Whether anything follows the header, even if that can't be read.
pub fn has_rows(text: Str) -> Bool { text.lines().count(line => not line.is_blank()) > 1 }

// Only a line break or a closing quote shows that the last cell is all there. 1 may have been 12.5.
fn may_be_cut(text: Str, lines: [Str], at: Int) -> Bool {
  at == lines.size - 1 and not text.ends_with("\n") and not text.ends_with(`"`)
}

fn position_of(column: Str, header: [Text], line: Int) -> Size {
  names = header.map(name => name.lower_ascii())
  position = names.find(column)
    else fail BadLine { line, why: "the header has no '{column}' column" }
  if names[position + 1..].has(column) {
    fail BadLine { line, why: "the header has '{column}' twice" }
  }

  position
}

// Returns the line's cells, or a best guess at them and what's wrong.
fn checked_cells(line: Str, expected: Size, is_cut: Bool) -> (List<Text>, Text?) {
  cells = split_cells(line) catch e { return (guessed_cells(line), "{e.kind.message()}") }
  if cells.size != expected {
    fault = "the row has {cells.size.with_noun("cell", "cells")}, but the header has {expected}"
    return (guessed_cells(line), fault)
  }

  if is_cut { (cells, cut_short) } else { (cells, none) }
}

// Keeps a damaged row's cells in their columns where it can, so that a ticket keeps its id.
fn guessed_cells(line: Str) -> List<Text> {
  var cells = List<Text>(), rest = line
  loop {
    size = quoted_size(rest) else unquoted_size(rest)
    cell = rest[..size]
    cells.push(split_cells(cell).join("") catch _ { trimmed(cell.trim_chars(padding)) })
    if size == rest.size { return cells }
    rest = rest[size + 1..]
  }
}

// The size of the first cell, if it's properly quoted.
fn quoted_size(text: Str) -> Int? {
  var size = 0
  while text[size..].starts_with(`"`) { size += 2 + (try text[size + 1..].find('"')) }
  if size > 0 and (size == text.size or text[size] == ',') { size } else { none }
}

// A shape that has lost its quotes is still one cell, since its commas are all in parentheses.
fn unquoted_size(text: Str) -> Int {
  var depth = 0
  for at, byte in text.bytes {
    match byte {
      '(' => depth += 1
      ')' => depth -= 1
      ',' if depth <= 0 => return at
      else => {}
    }
  }

  text.size
}

fn split_cells(line: Str) -> List<Text> {
  csv.rows(line, ',').flat_map(row => row.map(cell => trimmed(cell)))
}

// Unlike `trim`, this drops no-break and zero-width spaces too, which pasted text often has.
fn trimmed(cell: Str) -> Text {
  if cell.is_blank() { return "" }
  var rest = cell
  while rest.first_chars(1).is_blank() { _ = rest.next_char() }
  loop {
    var shorter = rest
    _ = shorter.next_back()
    if not rest[shorter.size..].is_blank() { return rest }
    rest = shorter
  }
}
