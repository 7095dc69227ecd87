// Remarks of several lines, and the stray quotes that look like them.
import server/scenarios
import ../sample_files { corner_cable, main_cable, off_cable, on_cable, square }
import ./tool { printed, run }

test "a remark may have several lines, in any of the files" with scenarios {
  tickets = """
    ticket,outline,remarks
    A,{on_cable},"Call first.

    Use the back gate."
    B,{off_cable},"A 6"" pipe, see\r
    C"
    C,{off_cable},
    ,{off_cable},"No
    number"

    """
  cables = """
    history,cable,uncertainty,route\r
    "Laid 1998.\r
    Moved 2011.",Main,1,"LINESTRING (0 5, 20 5)"\r

    """
  coverage = """
    area,source
    "POLYGON ({square})","Sheet 4,
    revised"

    """
  expected = """
    LOCATE  A
            cable: Main
    CLEAR   B
    CLEAR   C
    REVIEW  (no id)
            why: the ticket on line 8 has no id
    4 tickets: 2 clear, 1 locate, 1 review

    """
  expect run(tickets, cables, coverage) == printed(expected)
}

test "two stray quotes don't make a remark of the ticket between them" with scenarios {
  tickets = """
    ticket,outline,remarks
    A,{off_cable},"Call first
    B,{on_cable},
    C,{off_cable},pipe 6"

    """
  expected = """
    REVIEW  A
            why: malformed outline on line 2: a quote isn't closed
            note: no cables could be checked
            note: the line reads: A,{off_cable},"Call first
    LOCATE  B
            cable: Main
    REVIEW  C
            why: malformed outline on line 4: an unquoted cell contains a quote
            note: no cables could be checked
            note: the line reads: C,{off_cable},pipe 6"
    3 tickets: 0 clear, 1 locate, 2 review

    """
  expect run(tickets, corner_cable) == printed(expected)
}

test "two stray quotes don't make a remark of a pole" with scenarios {
  tickets = """
    ticket,outline,buffer,remarks
    A,POINT (80 80),1,"Call first
    B,POINT (20 21),1,
    C,POINT (80 60),1,pipe 6"
    D,POINT (80 40),1,"Gate is locked.
    Point of contact, the office"

    """
  expected = """
    REVIEW  A
            why: malformed outline on line 2: a quote isn't closed
            note: no cables could be checked
            note: the line reads: A,POINT (80 80),1,"Call first
    LOCATE  B
            cable: Main
    REVIEW  C
            why: malformed outline on line 4: an unquoted cell contains a quote
            note: no cables could be checked
            note: the line reads: C,POINT (80 60),1,pipe 6"
    CLEAR   D
    4 tickets: 1 clear, 1 locate, 2 review

    """
  expect run(tickets, main_cable) == printed(expected)
}

test "only the ticket file's remarks are searched for shapes" with scenarios {
  tickets = "ticket,outline,remark\nA,{off_cable},\"see\nPOINT (3 4)\"\n"
  coverage = "area,remark\n{on_cable},\"see\nPOINT (3 4)\"\n"
  expect run(tickets, corner_cable, coverage).stdout
    .ends_with("2 tickets: 0 clear, 0 locate, 2 review\n")
}

test "an id can't have two lines" with scenarios {
  expected = """
    REVIEW  A
            why: malformed outline on line 2: a quote isn't closed
            note: no cables could be checked
            note: the line reads: "A
    REVIEW  B
            why: malformed outline on line 3: an unquoted cell contains a quote
            note: no cables could be checked
            note: the line reads: B",{on_cable}
    CLEAR   C
    3 tickets: 1 clear, 0 locate, 2 review

    """
  expect run("ticket,outline\n\"A\nB\",{on_cable}\nC,{off_cable}\n", corner_cable)
    == printed(expected)
}
