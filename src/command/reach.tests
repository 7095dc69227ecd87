// Which cables and which unmapped ground a dig reaches, with its buffer and the margin.
import server/scenarios
import ../sample_files { corner_cable, main_cable, mid_cable, off_cable, square, two_cables }
import ./tool { printed, run }

const two_pitted_sheets = """
  area
  "POLYGON ((0 0, 40 0, 40 100, 0 100, 0 0), (20 25, 20.0002 25, 20 25.0002, 20 25))"
  "POLYGON ((40 0, 100 0, 100 100, 40 100, 40 0), (70 70, 70.0002 70, 70 70.0002, 70 70))"

  """

test "a pole lists the cables within its reach, exactly" with scenarios {
  tickets = """
    ticket,outline,buffer
    P1,POINT (20 23),2
    P2,POINT (20 23.00000000000000000001),2
    P3,POINT (33 24),4
    P4,"point(34 24)", 4e0 
    P5,"MULTIPOINT ((80 80), (20 18.5))",0.5
    P6,"MULTIPOINT (20 10, 20 30)",0.5

    """
  expected = """
    LOCATE  P1
            cable: Main
    CLEAR   P2
    LOCATE  P3
            cable: Main
    CLEAR   P4
    LOCATE  P5
            cable: Main
    CLEAR   P6
    6 tickets: 3 clear, 3 locate, 0 review

    """
  expect run(tickets, main_cable) == printed(expected)
}

test "a trench lists the cables within its reach, and has no inside" with scenarios {
  tickets = """
    Buffer,ticket,outline
    0.3,across,"LINESTRING (20 10, 20 30)"
    4,slant,"LINESTRING (25 30, 41 18)"
    3.999,slimmer,"LINESTRING (25 30, 41 18)"
    1,around,"LINESTRING (55 55, 55 65, 67 65, 67 55)"
    1,loop,"LINESTRING (70 10, 90 30, 90 30, 90 10, 70 30)"
    1,still,"LINESTRING (61 61.5, 61 61.5)"
    1,two,"MULTILINESTRING ((12 22, 12 40), (61 50, 61 70))"

    """
  expected = """
    LOCATE  across
            cable: Main
    LOCATE  slant
            cable: Main
    CLEAR   slimmer
    CLEAR   around
    CLEAR   loop
    LOCATE  still
            cable: Drop
    LOCATE  two
            cable: Drop
            cable: Main
    7 tickets: 3 clear, 4 locate, 0 review

    """
  expect run(tickets, two_cables) == printed(expected)
}

test "each row of a cable has its own uncertainty, and an outline's parts may overlap"
    with scenarios {
  cables = """
    cable,uncertainty,route
    Trunk,3,"LINESTRING (10 10, 30 10)"
    Trunk,0,"LINESTRING (60 10, 80 10)"
    Drop,0,"MULTILINESTRING ((200 200, 210 200), (50 80, 50 80))"

    """
  tickets = """
    ticket,outline
    wide,"POLYGON ((10 13, 20 13, 20 16, 10 13))"
    narrow,"POLYGON ((60 13, 70 13, 70 16, 60 13))"
    plot,"MULTIPOLYGON (((5 5, 95 5, 95 30, 5 30, 5 5)), ((40 20, 60 20, 60 90, 40 90, 40 20)))"

    """
  expected = """
    LOCATE  wide
            cable: Trunk
    CLEAR   narrow
    LOCATE  plot
            cable: Drop
            cable: Trunk
    3 tickets: 1 clear, 2 locate, 0 review

    """
  expect run(tickets, cables) == printed(expected)
}

test "a reach grows a polygon and shrinks its holes" with scenarios {
  tickets = """
    ticket,outline,buffer
    yard,"POLYGON ((50 50, 70 50, 70 70, 50 70, 50 50), (55 57, 67 57, 67 65, 55 65, 55 57))",
    wider,"POLYGON ((50 50, 70 50, 70 70, 50 70, 50 50), (55 57, 67 57, 67 65, 55 65, 55 57))",2
    narrower,"POLYGON ((50 50, 70 50, 70 70, 50 70, 50 50), (55 57, 67 57, 67 65, 55 65, 55 57))",1.999
    plot,"POLYGON ((5 10, 40 10, 40 30, 5 30, 5 10))",1
    patio,"POLYGON ((15 21.5, 25 21.5, 25 30, 15 21.5))",0
    pole,POINT (20 23.5),2
    post,POINT (20 23.501),2

    """
  expected = """
    CLEAR   yard
    LOCATE  wider
            cable: Drop
    CLEAR   narrower
    LOCATE  plot
            cable: Main
    LOCATE  patio
            cable: Main
    LOCATE  pole
            cable: Main
    CLEAR   post
    7 tickets: 3 clear, 4 locate, 0 review

    """
  expect run(tickets, two_cables, options: "--margin 0.5") == printed(expected)
}

test "a ticket's reach is its buffer plus the margin" with scenarios {
  plot = `"POLYGON ((10 9, 15 9, 10 12, 10 9))"`
  tickets = "ticket,outline,buffer\nA,{plot},1.5\nB,{plot},1.499\nC,{plot},\n"
  expect run(tickets, corner_cable, options: "--margin 1.5").stdout
    == "LOCATE  A\n        cable: Main\nCLEAR   B\nCLEAR   C\n3 tickets: 2 clear, 1 locate, 0 review\n"
}

test "a margin is added around every dig" with scenarios {
  (option, verdict) =
    each(("--margin 0", "CLEAR "), ("--margin 43.9", "REVIEW"), ("--margin=4e0", "CLEAR "))
  expect run("ticket,outline\nA,{off_cable}\n", corner_cable, options: option).stdout
    .starts_with("{verdict}  A\n")
}

test "a margin applies with no buffer column, but doesn't make up for one" with scenarios {
  tickets = """
    ticket,outline
    near,"POLYGON ((22 24, 28 24, 28 30, 22 24))"
    bowtie,"POLYGON ((10 10, 20 17, 20 10, 10 17, 10 10))"
    pole,POINT (80 20)
    far,"POLYGON ((80 40, 90 40, 90 50, 80 40))"

    """
  expected = """
    REVIEW  near
            why: reaches beyond mapped coverage near (20 25)
            cable: Main
    REVIEW  bowtie
            why: malformed outline on line 3: the sides (10 10)-(20 17) and (20 10)-(10 17) cross, touch or overlap
            note: cables were checked against a rectangle around its points
            cable: Main
    REVIEW  pole
            why: malformed outline on line 4: a point or line needs a buffer above 0
            note: cables were checked against a rectangle around its points
    CLEAR   far
    4 tickets: 1 clear, 0 locate, 3 review

    """
  expect run(tickets, main_cable, two_pitted_sheets, options: "--margin 3") == printed(expected)
}

test "each part whose reach leaves the maps gives a reason" with scenarios {
  tickets = """
    ticket,outline,buffer
    beside,"LINESTRING (15 22.5, 25 22.5)",2.6
    seam,"LINESTRING (30 50, 50 55)",3
    round,POINT (74 74),5.5
    tip,"LINESTRING (73 74, 79 82)",5.001
    edge,POINT (97.9 50),2
    both,"MULTIPOINT (20 26, 50 50, 70 71)",1.5
    grown,"POLYGON ((71 65, 80 65, 80 75, 71 75, 71 65))",1.01
    flush,"POLYGON ((90 90, 100 90, 100 100, 90 90))",

    """
  expected = """
    REVIEW  beside
            why: reaches beyond mapped coverage near (20 25)
            cable: Main
    CLEAR   seam
    CLEAR   round
    REVIEW  tip
            why: reaches beyond mapped coverage near (70 70)
    CLEAR   edge
    REVIEW  both
            why: reaches beyond mapped coverage near (20 25)
            why: reaches beyond mapped coverage near (70 70)
    REVIEW  grown
            why: reaches beyond mapped coverage near (70 70)
    CLEAR   flush
    8 tickets: 4 clear, 0 locate, 4 review

    """
  expect run(tickets, main_cable, two_pitted_sheets) == printed(expected)
}

test "a hole in the maps is unmapped, unless it's filled or isn't dug" with scenarios {
  coverage = """
    area
    "POLYGON ({square}, (20 20, 30 20, 30 30, 20 30, 20 20), (70 70, 70.0002 70, 70 70.0002, 70 70))"
    "MULTIPOLYGON (((20 20, 30 20, 30 30, 20 20)), ((20 20, 30 30, 20 30, 20 20)))"

    """
  tickets = """
    ticket,outline
    filled,"POLYGON ((10 10, 40 10, 40 40, 10 40, 10 10))"
    open,"POLYGON ((60 45, 90 45, 90 90, 60 90, 60 45))"
    frame,"POLYGON ((60 60, 90 60, 90 90, 60 90, 60 60), (69 69, 71 69, 71 71, 69 71, 69 69))"

    """
  expected = """
    CLEAR   filled
    REVIEW  open
            why: reaches beyond mapped coverage near (70 70)
            cable: Main
    CLEAR   frame
    3 tickets: 2 clear, 0 locate, 1 review

    """
  expect run(tickets, mid_cable, coverage) == printed(expected)
}

test "on slanted streets, no cable is dropped and no gap is missed" with scenarios {
  cables = "cable,uncertainty,route\nC,0.5,\"LINESTRING (-4.8 6.4, 67.2 60.4)\"\n"
  coverage = """
    area
    "POLYGON ((0 0, 160 120, 154 128, -6 8, 0 0), (117 94, 117.0002 94, 117 94.0002, 117 94))"
    "POLYGON ((140 -20, 148 -14, 28 146, 20 140, 140 -20))"

    """
  tickets = """
    ticket,outline,buffer
    along,"LINESTRING (5 10, 28.4 28.8, 61 52)",1
    near,"LINESTRING (4.1 11.2, 60.1 53.2)",1
    corner,"LINESTRING (73 61, 81 67, 54 103)",1
    gap,"LINESTRING (93 76, 149 118)",1

    """
  expected = """
    CLEAR   along
    LOCATE  near
            cable: C
    CLEAR   corner
    REVIEW  gap
            why: reaches beyond mapped coverage near (117 94)
    4 tickets: 2 clear, 1 locate, 1 review

    """
  expect run(tickets, cables, coverage) == printed(expected)
}
