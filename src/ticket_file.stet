// Reads the ticket file. A bad row only sends its own ticket to review, so that it holds up no
// other. But the whole file is refused if its columns may be misread.
import unicode
import ./length { Distance }
import ./screening { Outline, Ticket }
import ./sheet { BadLine, Header, Join, Row, Sheet }
import ./wkt

// Each row is one ticket, whatever is wrong with it or with the others. It's told whether its id is
// shared, and if it's undamaged, of the first damaged line that has its id as a piece.
spec fn are_tickets_of(all: [Ticket], rows: [Row]) -> Bool {
  all.size == rows.size
    and (every at, row in rows { is_ticket_of(all[at], row) })
    and (every ticket in all {
      ticket.is_id_shared == (all.count(other => other.id == ticket.id) > 1)
    })
    and every ticket in all {
      if ticket.fault is none { is_first_to_hide(ticket.id_also_on_line, ticket.id, rows) }
    }
}

spec fn is_ticket_of(ticket: Ticket, row: Row) -> Bool {
  row.cells is [id, outline, buffer]
    and ticket.id == id
    and ticket.line == row.line
    and ticket.fault == row.fault
    and if row.fault is not none {
      ticket.outline is :unreadable(_)
    } else {
      ticket.outline.is_read_from(outline, ticket.buffer.value()) and has_buffer(ticket, buffer)
    }
}

// A buffer that can't be used counts as 0, and makes the outline malformed.
spec fn has_buffer(ticket: Ticket, cell: Str) -> Bool {
  if cell.is_empty() {
    ticket.buffer.value() == 0
  } else if length.parse(cell) returns number and not number.negative {
    ticket.buffer == number
  } else {
    ticket.buffer.value() == 0 and ticket.outline is not :well_formed(_)
  }
}

spec fn may_hide(row: Row, id: Text) -> Bool { row.fault is some(fault) and fault.pieces().has(id) }

// This is the line of the first row that may hide the id, or none if no row may.
spec fn is_first_to_hide(line: Int?, id: Text, rows: [Row]) -> Bool {
  if line is some(number) {
    any at, row in rows {
      row.line == number
        and may_hide(row, id)
        and every earlier in rows[..at] { not may_hide(earlier, id) }
    }
  } else {
    every row in rows { not may_hide(row, id) }
  }
}

// If any column speaks of a buffer, then there's one that buffers are read from.
spec fn has_buffers_in_sight(header: Header) -> Bool {
  (any name in header.names { name.lower_ascii() == "buffer" })
    or every name in header.names { not name.lower_ascii().contains("buffer") }
}

// The row is one line that names both columns, and it isn't a ticket with an outline to read.
spec fn is_like_header(row: Row, line: Str) -> Bool {
  row.line == row.last_line
    and (any piece in sheet.pieces_of(line) { piece.lower_ascii() == "ticket" })
    and (any piece in sheet.pieces_of(line) { piece.lower_ascii() == "outline" })
    and not (row.fault is none and row.cells is [_, outline, _] and wkt.is_shape(outline))
}

// Every row is under the same names as the first, and those say where its buffer is.
spec fn has_trusted_columns(file: Sheet) -> Bool {
  has_buffers_in_sight(file.header) and every row in file.rows {
    if file.lines.get(row.line - 1) is some(line) and is_like_header(row, line) {
      row.fault is none and repeats(line, file.header)
    }
  }
}

pub fn tickets(text: Str) -> List<Ticket> {
  claim if succeeds {
    sheet_of(text) returns file and has_trusted_columns(file) and are_tickets_of(result, file.rows)
  }

  // A file that can be read is only refused if its columns may be misread.
  claim if sheet_of(text) returns file {
    if has_trusted_columns(file) { succeeds }
  }

  file = sheet_of(text)
  check_columns(file)
  tickets_in(file.rows)
}

fn sheet_of(text: Str) -> Sheet {
  sheet.parse(text, ["ticket", "outline", "buffer"], optional: ["buffer"], may_join: hides_no_shape)
}

// Two stray quotes look just like a remark of several lines. A shape's own quotes would give them
// away, but a POINT has no commas, and so may have no quotes.
fn hides_no_shape(join: Join, header: Header) -> Bool {
  spanning = join.cells.filter(cell => cell.has('\n'))
  if spanning.any(cell => sheet.pieces_of(cell).any(piece => wkt.is_shape(piece))) { return false }

  // A row's own "," can close one stray quote and open another, and leave its shape between them.
  outline = header.columns.find("outline") else panic("the column is required")
  not join.inner_lines.any(
    line => header.cells_in(line) is some(own) and wkt.is_shape(own[outline])
  )
}

fn check_columns(file: Sheet) {
  claim succeeds == has_trusted_columns(file)

  if misnamed_buffer(file.header) is some(name) {
    fail BadLine { line: file.header.line, why: "the column '{name}' must be called 'buffer'" }
  }

  second =
    file.rows.first_where(row => is_second_header(row, file.lines[row.line - 1], file.header))
  if second is some(row) {
    fail row.bad_line("a second header; screen each file separately")
  }
}

// The rows after it would be read by the wrong columns.
fn is_second_header(row: Row, line: Str, first: Header) -> Bool {
  claim result == (is_like_header(row, line) and not (row.fault is none and repeats(line, first)))

  if row.line != row.last_line { return false }
  pieces = sheet.pieces_of(line).map(piece => piece.lower_ascii())
  if not (pieces.has("ticket") and pieces.has("outline")) { return false }
  [_, outline, _] = row.cells else panic("three columns were asked for")
  row.fault is not none or not (wkt.is_shape(outline) or repeats(line, first))
}

// Whether the line has the header's names in the same order, in any case. Unlike the columns that
// are read, these may be in any language, so ASCII's cases aren't enough: RÉF repeats Réf.
fn repeats(line: Str, header: Header) -> Bool {
  cells = header.cells_in(line) else return false
  cells.map(cell => unicode.fold_full(cell)) == header.names.map(name => unicode.fold_full(name))
}

// The buffer column is optional, so one under another name would leave every buffer at 0.
fn misnamed_buffer(header: Header) -> Text? {
  claim (result is none) == has_buffers_in_sight(header)

  if header.columns.has("buffer") { return none }
  header.names[try header.columns.find_where(column => column.contains("buffer"))]
}

fn tickets_in(rows: [Row]) -> List<Ticket> {
  claim are_tickets_of(result, rows)

  ids = rows.map(row => row.cells[0])
  var uses_of_id = Map<Text, Int>()
  for done, id in ids {
    invariant every each: Text {
      (uses_of_id.get(each) else 0) == ids[..done].count(other => other == each)
    }

    uses_of_id.increment(id)
  }

  hidden_on = first_lines_of_pieces(rows)
  all = rows.map(row => {
    id = row.cells[0]
    ticket_in(row, is_id_shared: uses_of_id.get(id) != 1, id_also_on_line: hidden_on.get(id))
  })

  prove all.map(ticket => ticket.id) == ids
  prove every ticket in all {
    ticket.is_id_shared == (ids.count(other => other == ticket.id) > 1)
  }

  all
}

// A damaged row's id is only a guess, so any piece of its line may be the id of a hidden ticket.
fn first_lines_of_pieces(rows: [Row]) -> Map<Text, Int> {
  claim every id: Text { is_first_to_hide(result.get(id), id, rows) }

  var lines = Map<Text, Int>()
  for done, row in rows {
    // The claim holds of the rows so far.
    invariant every id: Text { is_first_to_hide(lines.get(id), id, rows[..done]) }

    fault = row.fault else continue
    pieces = fault.pieces()
    spec before = lines
    for seen, piece in pieces {
      invariant every id: Text {
        lines.get(id)
          == if not before.has(id) and pieces[..seen].has(id) {
            some(row.line)
          } else {
            before.get(id)
          }
      }

      if not lines.has(piece) { lines[piece] = row.line }
    }
  }

  lines
}

fn ticket_in(row: Row, is_id_shared: Bool, id_also_on_line: Int?) -> Ticket {
  claim is_ticket_of(result, row) and result.is_id_shared == is_id_shared
  claim if row.fault is none { result.id_also_on_line == id_also_on_line }

  [id, text, buffer_text] = row.cells else panic("three columns were asked for")
  if row.fault is some(fault) {
    Ticket { id, line: row.line, outline: :unreadable(fault.why), is_id_shared, fault }
  } else {
    buffer: Distance? = if buffer_text.is_empty() {
      length.zero()
    } else {
      length.parse_distance(buffer_text)
    }

    Ticket {
      id,
      line: row.line,
      outline: Outline.parse(text, buffer),
      buffer: buffer else length.zero(),
      is_id_shared,
      id_also_on_line,
    }
  }
}
