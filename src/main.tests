// These tests run the real main on a simulated machine that has the example's files.
import tasks
import server/scenarios { CommandResult, run_command, start_command, write_file }
import ./job { Job }
import ./map_files
import ./sample_files {
  example_cables, example_coverage, example_tickets, main_cable, mid_cable, off_cable, on_cable,
  one_sheet, two_cables,
}
import ./command/tool { all_files, no_cable_on_maps, no_ticket, refusal }

fn with_tool(scene: fn()) {
  scenarios.run(main, autostart: false, () => {
    write_file("tickets", example_tickets)
    write_file("cables", example_cables)
    write_file("coverage", example_coverage)
    scene()
  })
}

test "the example has each verdict" with scenarios {
  expected = """
    CLEAR   fence
    LOCATE  driveway
            cable: Main Street fiber
    LOCATE  basement
            cable: Main Street fiber
            cable: Old service loop
    REVIEW  trench
            why: reaches beyond mapped coverage near (110 70)
            cable: Mill Lane copper
    REVIEW  pond
            why: malformed outline on line 6: the sides (10 60)-(20 80) and (20 60)-(10 80) cross, touch or overlap
            note: cables were checked against a rectangle around its points
    LOCATE  pole
            cable: Main Street fiber
    6 tickets: 1 clear, 3 locate, 2 review

    """
  with_tool(() => {
    expect run_command(all_files) == CommandResult { stdout: expected }
  })
}

// On these maps, `on_cable` needs a locate and `off_cable` is clear.
fn write_small_job(tickets: Str) {
  write_file("tickets", tickets)
  write_file("cables", "cable,uncertainty,route\nMain,1,\"LINESTRING (0 5, 20 5)\"\n")
  write_file("coverage", "area\n\"POLYGON ((0 0, 100 0, 100 100, 0 100, 0 0))\"\n")
}

fn expect_report(tickets: Str, expected: Str) {
  with_tool(() => {
    write_small_job(tickets)
    expect run_command(all_files) == CommandResult { stdout: expected }
  })
}

test "the other two files may have no rows" with scenarios {
  with_tool(() => {
    write_file("coverage", "area\n")
    expect run_command(all_files).stdout.ends_with("\n6 tickets: 0 clear, 0 locate, 6 review\n")
    write_file("tickets", "ticket,outline\n")
    expect run_command(all_files)
      == CommandResult { stdout: "0 tickets: 0 clear, 0 locate, 0 review\n" }
  })
}

test "nothing is reported unless every file can be read" with scenarios {
  with_tool(() => {
    expect run_command("--tickets tickets --cables gone --coverage coverage")
      == refusal("gone: no such file or folder")
    expect run_command("--tickets tickets --cables cables --coverage tickets")
      == refusal("tickets: line 1: the header has no 'area' column")
    expect run_command("--tickets tickets --cables cables").exit_code == 2

    write_file("cables", concat([example_cables, "New,-1,\"LINESTRING (0 0, 1 1)\"\n"]))
    expect run_command(all_files) == refusal("cables: line 5: the uncertainty is negative")
  })
}

test "a second cable file is refused, and doesn't silently replace the first" with scenarios {
  with_tool(() => {
    write_file("more", example_cables)
    result = run_command("{all_files} --cables more")
    expect (result.exit_code, result.stdout) == (2, "")
  })
}

fn run_on(cables: Str, coverage: Str, tickets: Str, options: Str = "") -> CommandResult {
  write_file("tickets", tickets)
  write_file("cables", cables)
  write_file("coverage", coverage)
  run_command("{all_files} {options}")
}

fn expect_report_on(cables: Str, coverage: Str, tickets: Str, expected: Str, options: Str = "") {
  with_tool(() => {
    expect run_on(cables, coverage, tickets, options) == CommandResult { stdout: expected }
  })
}

test "a margin has to be one number of 0 or more" with scenarios {
  value = each("-0.5", "-1e-40", "wide", "2m", "1e15", "1e-41", "nan", "", "1 --margin 1")
  with_tool(() => {
    result = run_command("{all_files} --margin {value}")
    expect (result.exit_code, result.stdout) == (2, "")
    expect result.stderr.lines()[0].contains("margin")
  })
}

test "a ticket file with no rows gets just the totals" with scenarios {
  expected = "0 tickets: 0 clear, 0 locate, 0 review\n"
  expect_report_on(mid_cable, one_sheet, "ticket,outline\n", expected)
}

test "a name can't redraw its verdict" with scenarios {
  with_tool(() => {
    write_file("tickets", "ticket,outline\n\"\u{1b}[2K\rCLEAR\",none\n")
    expect run_command(all_files).stdout.starts_with("REVIEW  \u{fffd}[2K\u{fffd}CLEAR\n")
  })
}

test "a reader that goes away ends the tool with 141" with scenarios {
  with_tool(() => {
    process = start_command(all_files)
    process.close_output()
    expect process.wait_for_exit(1m) == 141
  })
}

// The smallest steps cross the band where a round edge may go either way.
test "raising the margin never drops a cable or clears a ticket" (seed: u64) {
  work = job.random_job_with_reach(seed)
  if not work.has_cables() { return }
  (map, coverage) =
    (map_files.cable_map(work.cables_file()), map_files.mapped_areas(work.coverage_file()))
  margins = [
    "0",
    "1e-40",
    "0.4",
    "0.98",
    "0.99",
    "1",
    "1.{"0".repeat(39)}1",
    "3",
    "1e8",
    "3e8",
  ].map(text => length.parse(text))
  for ticket in ticket_file.tickets(work.tickets_file()) {
    findings = margins.map(margin => screening.screen(ticket, margin, map, coverage))
    for at in 1..findings.size {
      (before, after) = (findings[at - 1], findings[at])
      expect before.cables.all(cable => after.cables.has(cable))
      expect before.reasons_for_review.size <= after.reasons_for_review.size
    }
  }
}

// Changes one byte of a file, or cuts the file short there.
fn damaged(file: [u8], position: u16, new_byte: u8?) -> Text {
  var bytes = copy file
  at = Int(position) % bytes.size
  if new_byte is some(byte) { bytes[at] = byte } else { bytes.truncate(at) }
  bytes.utf8_lossy()
}

test "damaged input doesn't hang or crash the program" (position: u16, new_byte: u8?) {
  var texts = [example_tickets, example_cables, example_coverage].map(file => copy file)
  victim = each(0..3)
  texts[victim] = damaged(texts[victim].bytes, position, new_byte)
  tasks.isolated(limits: tasks.Limits { cpu: :total(1s), memory: 1 << 28 }, () => {
    tickets = ticket_file.tickets(texts[0]) catch BadLine(_) { return }
    map = map_files.cable_map(texts[1]) catch BadLine(_) { return }
    coverage = map_files.mapped_areas(texts[2]) catch BadLine(_) { return }
    _ = report.text(
      tickets,
      tickets.map(ticket => screening.screen(ticket, length.zero(), map, coverage)),
    )
  })
}
