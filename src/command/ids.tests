// Tickets whose ids are blank or shared.
import server/scenarios
import ../sample_files { example_cables, example_coverage }
import ./tool { printed, run }

test "tickets that can't be told apart go to review, with their cables" with scenarios {
  tickets = """
    ticket,outline
    A,"POLYGON ((1 1, 9 1, 1 9, 1 1))"
    ,"POLYGON ((1 1, 9 1, 1 9, 1 1))"
    B,"POLYGON ((1 1, 9 1, 1 9, 1 1))"
    A ,"POLYGON ((1 1, 9 1, 1 60, 1 1))"
    """
  expected = """
    REVIEW  A
            why: the ticket on line 2 has the same id as another
    REVIEW  (no id)
            why: the ticket on line 3 has no id
    CLEAR   B
    REVIEW  A
            why: the ticket on line 5 has the same id as another
            cable: Main Street fiber
    4 tickets: 1 clear, 0 locate, 3 review

    """
  expect run(tickets, example_cables, example_coverage) == printed(expected)
}

test "a no-break space neither makes an id nor tells two apart" with scenarios {
  tickets = """
    ticket,outline
    A,"POLYGON ((1 1, 9 1, 1 9, 1 1))"
    \u{a0},"POLYGON ((1 1, 9 1, 1 9, 1 1))"
    A\u{a0},"POLYGON ((1 1, 9 1, 1 60, 1 1))"
    """
  expect run(tickets, example_cables, example_coverage).stdout
      .lines()
      .filter(line => not line.starts_with(" "))
    == ["REVIEW  A", "REVIEW  (no id)", "REVIEW  A", "3 tickets: 0 clear, 0 locate, 3 review"]
}
