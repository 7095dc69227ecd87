// Maps that are refused because they're empty, cut short or in different places.
import server/scenarios
import ../job
import ../sample_files {
  example_cables, example_coverage, example_tickets, main_cable, one_sheet, square,
}
import ./tool { no_cable_on_maps, no_ticket, printed, refusal, run }

test "a cable file with no rows clears nobody" with scenarios {
  cables = each("cable,uncertainty,route\n", "cable,uncertainty,route\n\n")
  expect run(example_tickets, cables, example_coverage)
    == refusal("cables: line 1: the file has no cables")
  expect run(example_tickets, "", example_coverage) == refusal(
    "cables: line 1: expected a header with cable, uncertainty, route; the file has no cables"
  )
}

test "a map that's cut short in its last number clears nobody" with scenarios {
  whole = "route,cable,uncertainty\n\"LINESTRING (0 15, 100 15)\",Trunk,12.5\n"
  tickets = "ticket,outline\nA,\"POLYGON ((1 1, 9 1, 1 9, 1 1))\"\n"
  expect run(tickets, whole, example_coverage).stdout.starts_with("LOCATE  A\n")
  expect run(tickets, whole.trim_suffix("2.5\n"), example_coverage)
    == refusal("cables: line 2: the file may be cut short, since no line break ends it")
}

test "a map with no last line break is refused, even if its row is whole" with scenarios {
  cables = "route,cable,uncertainty\n\"LINESTRING (0 50, 100 50)\",Main,1"
  expect run("ticket,outline,buffer\nA,POINT (50 40),1\n", cables)
    == refusal("cables: line 2: the file may be cut short, since no line break ends it")
}

// A row that ends after its shape may be valid, as it is if only a remark was lost.
test "a map is refused if any row ends before its shape does" (seed: u64, row: u8, cut: u16)
    with scenarios {
  work = job.random_job(seed).with_one_line_to_a_row()
  name = each("cables", "coverage")
  var lines = (if name == "cables" { work.cables_file() } else { work.coverage_file() }).lines()
    .map(line => copy line)
  at = Int(row) % lines.size
  if at == 0 or lines[at].is_empty() { return }
  shape_end = lines[at].find_last(')') else panic("each row has a shape")
  lines[at] = lines[at].first_bytes(1 + Int(cut) % shape_end)
  result = if name == "cables" {
    run(example_tickets, lines.join("\n"), example_coverage)
  } else {
    run(example_tickets, example_cables, lines.join("\n"))
  }

  expect (result.exit_code, result.stdout) == (2, "")
  expect result.stderr.starts_with("digscreen: {name}: line {at + 1}: ")
}

const far_cable = """
  cable,uncertainty,route
  Far,1,"LINESTRING (500000 4000050, 500100 4000050)"

  """

const sheet_with_yard = "area\n\"POLYGON ({square}, (40 40, 60 40, 60 60, 40 60, 40 40))\"\n"

const one_pole = "ticket,outline,buffer\nA,POINT (5 50),1\n"

test "cables in other coordinates clear nobody" with scenarios {
  expect run(one_pole, far_cable, options: each("", "--only A")) == no_cable_on_maps()
  expect run("ticket,outline\n", far_cable) == no_cable_on_maps()
}

test "a cable that just misses the maps isn't on them, whatever the margin" with scenarios {
  cables = """
    cable,uncertainty,route
    Yard,4.{"9".repeat(40)},"LINESTRING (45 50, 55 50)"
    Corner,4.{"9".repeat(40)},"LINESTRING (103 104, 110 120)"

    """
  expect run(one_pole, cables, sheet_with_yard, options: "--margin 2 --only A")
    == no_cable_on_maps()
}

test "one cable that just touches the maps lets its file through" with scenarios {
  cables = "{far_cable}Corner,5,\"LINESTRING (103 104, 110 120)\"\n"
  tickets = """
    ticket,outline,buffer
    A,POINT (10 10),1
    B,"POLYGON ((90 90, 100 90, 100 100, 90 90))",

    """
  expected = """
    CLEAR   A
    LOCATE  B
            cable: Corner
    2 tickets: 1 clear, 1 locate, 0 review

    """
  expect run(tickets, cables, sheet_with_yard) == printed(expected)
}

test "cables needn't touch the maps if nothing is mapped" with scenarios {
  tickets = "ticket,outline\nA,\"POLYGON ((15 20, 15.0002 20, 15 20.0002, 15 20))\"\n"
  expected = """
    REVIEW  A
            why: reaches beyond mapped coverage near (15 20)
            cable: Main
    1 ticket: 0 clear, 0 locate, 1 review

    """
  expect run(tickets, main_cable, "area\n") == printed(expected)
}

test "every other refusal comes before that of cables that are off the maps" with scenarios {
  expect run("ticket\n", far_cable)
    == refusal("tickets: line 1: the header has no 'outline' column")
  expect run(one_pole, "{far_cable}New,-1,none\n")
    == refusal("cables: line 3: the uncertainty is negative")
  expect run(one_pole, far_cable, "{one_sheet}north\n")
    == refusal("coverage: line 3: expected POLYGON or MULTIPOLYGON")
  expect run(one_pole, far_cable, options: "--only B") == no_ticket("B")
}
