// Damaged rows of the ticket file, and the ids that they may hide.
import random
import server/scenarios
import ../sample_files { corner_cable, example_cables, example_coverage, off_cable, on_cable }
import ./tool { printed, run }

test "an unreadable outline is reported as unchecked, and holds up no other ticket" with scenarios {
  tickets = """
    ticket,outline
    A,"POLYGON ((1 1, 9 1, 1 60
    B,"POLYGON ((1 1, 9 1, 1 9, 1 1))"
    """
  expected = """
    REVIEW  A
            why: malformed outline on line 2: a quote isn't closed
            note: no cables could be checked
            note: the line reads: A,"POLYGON ((1 1, 9 1, 1 60
    CLEAR   B
    2 tickets: 1 clear, 0 locate, 1 review

    """
  expect run(tickets, example_cables, example_coverage) == printed(expected)
}

test "a damaged row is reported under its own id, even if its outline comes first" with scenarios {
  tickets = """
    outline,ticket,remark
    "POLYGON ((1 1, 9 1, 1 9, 1 1))",A,fence
    "POLYGON ((1 1, 9 1, 1 60, 1 1))",A,6" pipe
    POLYGON ((1 1, 9 1, 1 60, 1 1)),B,pond

    """
  expect run(tickets, example_cables, example_coverage).stdout
      .lines()
      .filter(line => not line.starts_with(" "))
    == ["REVIEW  A", "REVIEW  A", "REVIEW  B", "3 tickets: 0 clear, 0 locate, 3 review"]
}

test "a ticket that has run onto another's line is shown, and its id isn't cleared" with scenarios {
  tickets = """
    ticket,outline
    A,{off_cable}B,{on_cable}
    B,{off_cable}
    C,{off_cable}
    D,"POLYGON ((1 1, 9 1"

    """
  expected = """
    REVIEW  A
            why: malformed outline on line 2: there's text after a cell's closing quote
            note: no cables could be checked
            note: the line reads: A,{off_cable}B,{on_cable}
    REVIEW  B
            why: its id is also on damaged line 2
    CLEAR   C
    REVIEW  D
            why: malformed outline on line 5: expected ',' or ')' at the end
            note: no cables could be checked
    4 tickets: 1 clear, 0 locate, 3 review

    """
  expect run(tickets, corner_cable) == printed(expected)
}

test "a stray comma before an id doesn't let another ticket with that id through" with scenarios {
  tickets = """
    street,ticket,outline
    High Street,T7,{on_cable}
    Mill Lane, rear, T7 ,{on_cable}
    Mill Lane, front,T7,{off_cable}
    High Street,T,{off_cable}
    High Street,T77,{on_cable}

    """
  expected = """
    REVIEW  T7
            why: its id is also on damaged line 3
            cable: Main
    REVIEW  rear
            why: malformed outline on line 3: the row has 4 cells, but the header has 3
            note: no cables could be checked
            note: the line reads: Mill Lane, rear, T7 ,{on_cable}
    REVIEW  front
            why: malformed outline on line 4: the row has 4 cells, but the header has 3
            note: no cables could be checked
            note: the line reads: Mill Lane, front,T7,{off_cable}
    CLEAR   T
    LOCATE  T77
            cable: Main
    5 tickets: 1 clear, 1 locate, 3 review

    """
  expect run(tickets, corner_cable) == printed(expected)
}

test "a lost LF doesn't hide the ticket after it" with scenarios {
  tickets = "ticket,outline\r\nB,{off_cable}\r\nA,{off_cable}\rB,{on_cable}\r\nC,{off_cable}\r\n"
  expected = """
    REVIEW  B
            why: its id is also on damaged line 3
    REVIEW  A
            why: malformed outline on line 3: a CR isn't followed by an LF
            note: no cables could be checked
            note: the line reads: A,{off_cable}\u{fffd}B,{on_cable}
    CLEAR   C
    3 tickets: 1 clear, 0 locate, 2 review

    """
  expect run(tickets, corner_cable) == printed(expected)
}

test "an id on a damaged line is the last reason, unless it's blank or shared" with scenarios {
  tickets = """
    ticket,outline,remark
    A,none,
    ,{off_cable},
    B,{off_cable},
    B,{off_cable},
    C,{off_cable},"A,,B" and mo
    D,{off_cable},C
    """
  expected = """
    REVIEW  A
            why: malformed outline on line 2: expected POLYGON, POINT, LINESTRING or a MULTI of one
            why: its id is also on damaged line 6
            note: no cables could be checked
    REVIEW  (no id)
            why: the ticket on line 3 has no id
    REVIEW  B
            why: the ticket on line 4 has the same id as another
    REVIEW  B
            why: the ticket on line 5 has the same id as another
    REVIEW  C
            why: malformed outline on line 6: there's text after a cell's closing quote
            note: no cables could be checked
            note: the line reads: C,{off_cable},"A,,B" and mo
    REVIEW  D
            why: malformed outline on line 7: the file may be cut short, since no line break ends it
            note: no cables could be checked
            note: the line reads: D,{off_cable},C
    6 tickets: 0 clear, 0 locate, 6 review

    """
  expect run(tickets, corner_cable) == printed(expected)
}

test "a no-break space before a stray quote is no part of an id" with scenarios {
  expected = """
    REVIEW  T7
            why: malformed outline on line 2: an unquoted cell contains a quote
            why: the ticket on line 2 has the same id as another
            note: no cables could be checked
            note: the line reads: T7\u{a0}",{on_cable}
    REVIEW  T7
            why: the ticket on line 3 has the same id as another
    2 tickets: 0 clear, 0 locate, 2 review

    """
  expect run("ticket,outline\nT7\u{a0}\",{on_cable}\nT7,{off_cable}\n", corner_cable)
    == printed(expected)
}

// Takes a street, an id and an outline, and leaves out one that's empty.
fn row_of(order: [Size], cells: [Text]) -> Text {
  order.map(at => cells[at]).filter(cell => not cell.is_empty()).join(",")
}

// A damaged line that has a dig on a cable under this id.
fn line_hiding(edit rng: random.Rng, order: [Size], id: Str) -> Text {
  id_cells: List<Text> = [id, "\"{id}\"", " {id}\u{a0}", "\u{200b}{id}\t"]
  id_cell = id_cells[rng.below(id_cells.size)]
  other = row_of(order, [`"High Street"`, "other", off_cable])
  hidden = row_of(order, [`"Mill Lane"`, id_cell, on_cable])
  match rng.below(7) {
    0 => other + hidden
    1 => hidden + other
    2 => "{other}\r{hidden}"
    3 => row_of(order, ["Mill Lane, rear", id_cell, on_cable])
    4 => row_of(order, [`6" main`, id_cell, on_cable])
    5 => row_of(order, [`"Mill Lane`, id_cell, on_cable])
    else => row_of(order, ["", id_cell, on_cable])
  }
}

test "each damaged line is shown, and holds back just the ids on it" (seed: u64) with scenarios {
  var rng = random.new(seed)
  var order: List<Size> = [0, 1, 2]
  var ids: List<Text> = ["T", "T7", "T 7", "é"]
  rng.shuffle(edit order)
  rng.shuffle(edit ids)
  var lines: List<Text> = [row_of(order, ["street", "ticket", "outline"])]
  var damaged_lines = List<Text>(), hidden_ids = List<Text>(), first_hidden_on = Map<Text, Int>()
  for id in ids {
    lines.push(row_of(order, ["High Street", id, off_cable]))
    if rng.below(3) == 0 { continue }
    hidden_id = ids[rng.below(ids.size)]
    line = line_hiding(edit rng, order, hidden_id)
    lines.push(line)
    damaged_lines.push(line)
    hidden_ids.push(hidden_id)
    if not first_hidden_on.has(hidden_id) { first_hidden_on[hidden_id] = lines.size }
  }

  tickets = "{lines.join("\n")}\n"
  report = run(tickets, corner_cable).stdout
  for id in ids {
    expect report.contains("CLEAR   {id}\n") == not first_hidden_on.has(id)
  }

  for id, line in first_hidden_on {
    expect report.contains("REVIEW  {id}\n        why: its id is also on damaged line {line}\n")
      == (report.count("REVIEW  {id}\n") == 1)
  }

  shown = report.lines().filter_map(line => line.strip_prefix("        note: the line reads: "))
  expect shown.join("\n")
    == damaged_lines.join("\n").replace("\r", "\u{fffd}").replace("\t", "\u{fffd}")

  // A lookup shows each of them too: in the report if it has the id, and otherwise as a warning.
  for id in ids {
    found = run(tickets, corner_cable, options: "--only '{id}'")
    expect found.stdout.contains("CLEAR ") == not first_hidden_on.has(id)
    for at, line in shown {
      expect (if hidden_ids[at] == id { found.stdout } else { found.stderr }).contains(": {line}\n")
    }

    expect found.stderr.count("\n") == hidden_ids.count(hidden => hidden != id)
  }
}
