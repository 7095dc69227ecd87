// The command's report, arguments and exit codes. Each other subject has its own file in command/.
import server/scenarios { run_command, start_command, write_file }
import ./sample_files { example_cables, example_coverage, example_tickets, mid_cable }
import ./command/tool { all_files, printed, refusal, run, with_files }

test "the example has each verdict" with scenarios {
  expected = """
    CLEAR   fence
    LOCATE  driveway
            cable: Main Street fiber
    LOCATE  basement
            cable: Main Street fiber
            cable: Old service loop
    REVIEW  trench
            why: reaches beyond mapped coverage near (110 70)
            cable: Mill Lane copper
    REVIEW  pond
            why: malformed outline on line 6: the sides (10 60)-(20 80) and (20 60)-(10 80) cross, touch or overlap
            note: cables were checked against a rectangle around its points
    LOCATE  pole
            cable: Main Street fiber
    6 tickets: 1 clear, 3 locate, 2 review

    """
  expect run(example_tickets, example_cables, example_coverage) == printed(expected)
}

test "the other two files may have no rows" with scenarios {
  expect run(example_tickets, example_cables, "area\n").stdout
    .ends_with("\n6 tickets: 0 clear, 0 locate, 6 review\n")
  expect run("ticket,outline\n", example_cables, "area\n")
    == printed("0 tickets: 0 clear, 0 locate, 0 review\n")
}

test "a ticket file with no rows gets just the totals" with scenarios {
  expected = "0 tickets: 0 clear, 0 locate, 0 review\n"
  expect run("ticket,outline\n", mid_cable) == printed(expected)
}

test "a name can't redraw its verdict" with scenarios {
  expect run("ticket,outline\n\"\u{1b}[2K\rCLEAR\",none\n", example_cables, example_coverage).stdout
    .starts_with("REVIEW  \u{fffd}[2K\u{fffd}CLEAR\n")
}

test "nothing is reported unless every file can be read" with scenarios {
  with_files(example_tickets, example_cables, example_coverage, () => {
    expect run_command("--tickets tickets --cables gone --coverage coverage")
      == refusal("gone: no such file or folder")
    expect run_command("--tickets tickets --cables cables --coverage tickets")
      == refusal("tickets: line 1: the header has no 'area' column")
    expect run_command("--tickets tickets --cables cables").exit_code == 2
  })

  cables = "{example_cables}New,-1,\"LINESTRING (0 0, 1 1)\"\n"
  expect run(example_tickets, cables, example_coverage)
    == refusal("cables: line 5: the uncertainty is negative")
}

test "a second cable file is refused, and doesn't silently replace the first" with scenarios {
  with_files(example_tickets, example_cables, example_coverage, () => {
    write_file("more", example_cables)
    result = run_command("{all_files} --cables more")
    expect (result.exit_code, result.stdout) == (2, "")
  })
}

test "a margin has to be one number of 0 or more" with scenarios {
  value = each("-0.5", "-1e-40", "wide", "2m", "1e15", "1e-41", "nan", "", "1 --margin 1")
  result = run(example_tickets, example_cables, example_coverage, options: "--margin {value}")
  expect (result.exit_code, result.stdout) == (2, "")
  expect result.stderr.lines()[0].contains("margin")
}

test "a reader that goes away ends the tool with 141" with scenarios {
  with_files(example_tickets, example_cables, example_coverage, () => {
    process = start_command(all_files)
    process.close_output()
    expect process.wait_for_exit(1m) == 141
  })
}
