// Looking up one ticket with --only.
import server/scenarios { CommandResult }
import ../sample_files {
  corner_cable, example_cables, example_coverage, mid_cable, off_cable, on_cable,
}
import ./tool { no_ticket, printed, run }

const phoned_tickets = """
  ticket,outline,buffer
  A1,"POLYGON ((10 70, 20 70, 20 80, 10 70))",
  A10,"LINESTRING (40 22, 60 22)",1
  a1,POINT (20 21),0.5
  Pole 7,POINT (20 25),2
  B2,POINT (80 80),1
  C3,POINT (50 40),
  B2,POINT (52 50),1.5

  """

const main_and_branch = """
  cable,uncertainty,route
  Main,1,"LINESTRING (0 20, 100 20)"
  Branch,0.5,"LINESTRING (50 20, 50 60)"

  """

fn look_up(options: Str) -> CommandResult { run(phoned_tickets, main_and_branch, options: options) }

test "a lookup shows just the ticket with that very id" with scenarios {
  (id, expected) = each(
    ("A1", "CLEAR   A1\n1 ticket: 1 clear, 0 locate, 0 review\n"),
    (
      "A10",
      "LOCATE  A10\n        cable: Branch\n        cable: Main\n1 ticket: 0 clear, 1 locate, 0 review\n",
    ),
  )
  expect look_up("--only {id}") == printed(expected)
}

test "a lookup ignores spaces around the id, and takes a margin" with scenarios {
  expected = "LOCATE  Pole 7\n        cable: Main\n1 ticket: 0 clear, 1 locate, 0 review\n"
  expect look_up("--only '{each(" Pole 7\u{a0}", "\u{200b}Pole 7\t")}' --margin 2")
    == printed(expected)
}

test "a lookup shows each ticket that shares the id" with scenarios {
  expected = """
    REVIEW  B2
            why: the ticket on line 6 has the same id as another
    REVIEW  B2
            why: the ticket on line 8 has the same id as another
            cable: Branch
    2 tickets: 0 clear, 0 locate, 2 review

    """
  expect look_up("--only B2") == printed(expected)
}

test "a lookup keeps a ticket's line number, notes and cables" with scenarios {
  expected = """
    REVIEW  C3
            why: malformed outline on line 7: a point or line needs a buffer above 0
            note: cables were checked against a rectangle around its points
            cable: Branch
    1 ticket: 0 clear, 0 locate, 1 review

    """
  expect look_up("--only C3") == printed(expected)
}

test "an id that no ticket has is named, with no report" with scenarios {
  id = each("b2", "A", "Pole7", "ticket", "(no id)", "-A1")
  tickets = "{phoned_tickets},POINT (80 80),1\n"
  expect run(tickets, example_cables, example_coverage, options: "--only '{id}'") == no_ticket(id)
}

test "a lookup needs one id that isn't blank" with scenarios {
  value = each("' '", "''", "'\u{a0}\u{200b}'", "", "A --only A", "A --only=B")
  tickets = "ticket,outline,buffer\n,POINT (80 80),1\nA,POINT (80 80),1\n"
  result = run(tickets, example_cables, example_coverage, options: "--only {value}")
  expect (result.exit_code, result.stdout) == (2, "")
  expect result.stderr.lines()[0].contains("--only")
}

fn damage_warning(line: Int, text: Str) -> Text {
  "digscreen: tickets: line {line} is damaged, and may hide a ticket: {text}\n"
}

test "a lookup shows a damaged line that may be the ticket, and doesn't clear it" with scenarios {
  merged = "A,{off_cable}B,{on_cable}"
  damaged_entry = """
    REVIEW  A
            why: malformed outline on line 2: there's text after a cell's closing quote
            note: no cables could be checked
            note: the line reads: {merged}

    """
  expect run("ticket,outline\n{merged}\n", corner_cable, options: "--only {each("A", "B")}")
    == printed("{damaged_entry}1 ticket: 0 clear, 0 locate, 1 review\n")

  tickets = "ticket,outline\n{merged}\nB,{off_cable}\nC,{off_cable}\n"
  own_entry = "REVIEW  B\n        why: its id is also on damaged line 2\n"
  expect run(tickets, corner_cable, options: "--only B")
    == printed("{damaged_entry}{own_entry}2 tickets: 0 clear, 0 locate, 2 review\n")
}

test "a lookup finds a damaged row by an id that isn't one of its pieces" with scenarios {
  result = run(
    "ticket,outline\n\"Mill Lane, 7\",{on_cable},\n",
    corner_cable,
    options: "--only 'Mill Lane, 7'",
  )
  expect result.stdout.starts_with("REVIEW  Mill Lane, 7\n") and result.stderr == ""
}

test "a lookup reports the damaged line that has the id, and warns of the other" with scenarios {
  tickets = """
    ticket,outline,buffer
    A,POINT (5 5),1,B,POINT (5 50),1
    B,POINT (80 80),1
    C,POINT (20 20)

    """
  expected = """
    REVIEW  A
            why: malformed outline on line 2: the row has 6 cells, but the header has 3
            note: no cables could be checked
            note: the line reads: A,POINT (5 5),1,B,POINT (5 50),1
    REVIEW  B
            why: its id is also on damaged line 2
    2 tickets: 0 clear, 0 locate, 2 review

    """
  expect run(tickets, mid_cable, options: "--only B")
    == CommandResult { stdout: expected, stderr: damage_warning(4, "C,POINT (20 20)") }
}

// The lost line break has joined B to A's buffer, where it can't be found.
test "a lookup warns of the other damaged lines, whether or not it finds a ticket" with scenarios {
  merged = "A,POINT (50 50),1B,POINT (5 5),1"
  long = "B7,{"x".repeat(5000)}"
  tickets = "ticket,outline,buffer\n{merged}\n{long}\u{1b}[8m\n"
  warnings = damage_warning(2, merged) + damage_warning(3, "{long}\u{fffd}[8m")
  expect run(tickets, corner_cable, options: "--only B")
    == CommandResult { exit_code: 2, stderr: warnings + no_ticket("B").stderr }

  expect run("{tickets}B,POINT (50 50),1\n", corner_cable, options: "--only B") == CommandResult {
    stdout: "CLEAR   B\n1 ticket: 1 clear, 0 locate, 0 review\n",
    stderr: warnings,
  }
}
