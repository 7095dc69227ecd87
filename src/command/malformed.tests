// Outlines and buffers that send a ticket to review, and the reasons that it's given.
import server/scenarios
import ../sample_files { corner_cable, mid_cable, two_cables }
import ./tool { printed, refusal, run }

test "a malformed polygon is told what's wrong with it" with scenarios {
  tickets = """
    ticket,outline
    open,"POLYGON ((10 40, 20 40, 20 49))"
    flat,"POLYGON ((10 10, 20 20, 10 10))"
    astray,"POLYGON ((10 10, 20 10, 10 20, 10 10), (70 70, 80 70, 70 80, 70 70))"
    deep,"POLYGON ((10 45 2, 20 45 2, 10 55 2, 10 45 2))"
    huge,"POLYGON ((1e15 0, 20 45, 10 55, 1e15 0))"

    """
  expected = """
    REVIEW  open
            why: malformed outline on line 2: the ring from (10 40) doesn't end where it starts
            note: cables were checked against a rectangle around its points
            cable: Main
    REVIEW  flat
            why: malformed outline on line 3: the ring from (10 10) has fewer than three corners
            note: cables were checked against a rectangle around its points
    REVIEW  astray
            why: malformed outline on line 4: the hole at (70 70) is outside the area
            note: cables were checked against a rectangle around its points
            cable: Main
    REVIEW  deep
            why: malformed outline on line 5: expected ',' or ')' at '2, 20 45 2, 10 55 2,'
            note: no cables could be checked
    REVIEW  huge
            why: malformed outline on line 6: '1e15' has more than 15 digits before the point
            note: no cables could be checked
    5 tickets: 0 clear, 0 locate, 5 review

    """
  expect run(tickets, mid_cable) == printed(expected)
}

test "a malformed point, line or buffer goes to review, with the cables near its rectangle"
    with scenarios {
  tickets = """
    ticket,outline,buffer
    stub,LINESTRING (20 23),1
    fence,"LINESTRING (55 55, 55 65, 67 65, 67 55, 55 55)",
    metres,POINT (20 22),2 m
    minus,"POLYGON ((80 80, 90 80, 90 90, 80 80))",-1
    bare,"LINESTRING (50 70, 70 70, 70 50)",0
    cut,"POLYGON ((15 24, 25 24, 25 30, 15 24)",2
    ,POINT (80 20),
    sound,POINT (80 20),1

    """
  expected = """
    REVIEW  stub
            why: malformed outline on line 2: a line needs at least two points
            note: cables were checked against a rectangle around its points
            cable: Main
    REVIEW  fence
            why: malformed outline on line 3: a closed line may be meant as an area
            note: cables were checked against a rectangle around its points
            cable: Drop
    REVIEW  metres
            why: malformed outline on line 4: the buffer isn't a number of 0 or more
            note: cables were checked against a rectangle around its points
            cable: Main
    REVIEW  minus
            why: malformed outline on line 5: the buffer isn't a number of 0 or more
            note: cables were checked against a rectangle around its points
    REVIEW  bare
            why: malformed outline on line 6: a point or line needs a buffer above 0
            note: cables were checked against a rectangle around its points
            cable: Drop
    REVIEW  cut
            why: malformed outline on line 7: expected ',' or ')' at the end
            note: no cables could be checked
    REVIEW  (no id)
            why: malformed outline on line 8: a point or line needs a buffer above 0
            why: the ticket on line 8 has no id
            note: cables were checked against a rectangle around its points
    CLEAR   sound
    8 tickets: 1 clear, 0 locate, 7 review

    """
  expect run(tickets, two_cables, options: "--margin 1") == printed(expected)
}

test "an outline of no known kind is told of points and lines, but an area isn't" with scenarios {
  tickets = "ticket,outline,buffer\nD1,PONT (80 80),1\nD2,,1\nD3,POINT (80 80),1\n"
  expected = """
    REVIEW  D1
            why: malformed outline on line 2: expected POLYGON, POINT, LINESTRING or a MULTI of one
            note: no cables could be checked
    REVIEW  D2
            why: malformed outline on line 3: expected POLYGON, POINT, LINESTRING or a MULTI of one
            note: no cables could be checked
    CLEAR   D3
    3 tickets: 1 clear, 0 locate, 2 review

    """
  expect run(tickets, corner_cable) == printed(expected)
  expect run(tickets, corner_cable, "area\nPONT (80 80)\n")
    == refusal("coverage: line 2: expected POLYGON or MULTIPOLYGON")
}
