import tasks
import ./cables { Route }
import ./job
import ./map_files
import ./report
import ./sample_files { example_cables, example_coverage, example_tickets, square }
import ./sample_shapes { path_of, polygon_of }
import ./sheet { BadLine }
import ./ticket_file

// The map covers x and y from 0 to 100, and has one cable, which may lie at any y from 48 to 52.
fn screened(outline: Str, margin: Str = "0") -> Finding {
  route = Route("main", length.parse("2"), path_of("(0 50, 200 50)"))
  area = polygon_of(square)
  ticket = Ticket { id: "T", line: 2, outline: Outline.parse(outline, length.zero()) }
  screen(ticket, length.parse(margin), CableMap([route]), Coverage([area]))
}

fn outcome(outline: Str, margin: Str = "0") -> (Verdict, List<Text>) {
  finding = screened(outline, margin)
  (finding.verdict(), finding.cables)
}

test "a covered ticket is clear unless it touches a widened route" {
  expect outcome("POLYGON ((10 10, 20 10, 15 47.9, 10 10))") == (:clear, [])
  expect outcome("POLYGON ((10 10, 20 10, 15 48, 10 10))") == (:locate, ["main"])
}

test "a ticket beyond coverage goes to review, with its known cables" {
  expect outcome("POLYGON ((90 10, 101 10, 95 20, 90 10))") == (:review, [])
  expect outcome("POLYGON ((90 10, 101 10, 95 60, 90 10))") == (:review, ["main"])
  expect outcome("POLYGON ((150 10, 160 10, 155 60, 150 10))") == (:review, ["main"])
}

test "one bad part sends the whole ticket to review" {
  second = each("((90 10, 101 10, 95 20, 90 10))", "((1 1, 2 2, 1 1))")
  expect screened("MULTIPOLYGON (((1 1, 9 1, 1 9, 1 1)), {second})").verdict() == :review
}

test "a malformed outline goes to review, even far from any cable" {
  expect screened(each("", "by the gate")).reasons_for_review is [:unreadable_outline(_)]

  outline = each("POLYGON ((1 1, 9 1, 1 9))", "POLYGON ((1 1, 9 9, 9 1, 1 9, 1 1))")
  expect screened(outline).reasons_for_review is [:misshapen_outline(_)]
}

test "a misshapen outline lists the cables that touch the rectangle around it" {
  bow_tie = "POLYGON ((1 40, 9 60, 9 40, 1 60, 1 40))"
  around_the_cable = "POLYGON ((-9 0, 300 0, 300 99))"
  expect outcome(each(bow_tie, around_the_cable, "POLYGON ((5 48))")) == (:review, ["main"])
  expect outcome("POLYGON ((1 1, 9 47))") == (:review, [])
}

test "a margin grows an outline, toward cables and toward the edge of the maps" {
  outline = "POLYGON ((10 10, 20 10, 15 45, 10 10))"
  expect outcome(outline, margin: "2.999") == (:clear, [])
  expect outcome(outline, margin: each("3", "9.8")) == (:locate, ["main"])
  expect outcome(outline, margin: "10.001") == (:review, ["main"])
}

test "a margin widens a misshapen outline's rectangle, with round corners" {
  outline = "POLYGON ((203 56, 300 99))"
  expect outcome(outline, margin: "4.708") == (:review, [])
  expect outcome(outline, margin: "4.709") == (:review, ["main"])
}

// The smallest steps cross the band where a round edge may go either way.
test "raising the margin never drops a cable or clears a ticket" (seed: u64) {
  work = job.random_job_with_reach(seed)
  if not work.has_cables() { return }
  (map, coverage) =
    (map_files.cable_map(work.cables_file()), map_files.mapped_areas(work.coverage_file()))
  margins = [
    "0",
    "1e-40",
    "0.4",
    "0.98",
    "0.99",
    "1",
    "1.{"0".repeat(39)}1",
    "3",
    "1e8",
    "3e8",
  ].map(text => length.parse(text))
  for ticket in ticket_file.tickets(work.tickets_file()) {
    findings = margins.map(margin => screen(ticket, margin, map, coverage))
    for at in 1..findings.size {
      (before, after) = (findings[at - 1], findings[at])
      expect before.cables.all(cable => after.cables.has(cable))
      expect before.reasons_for_review.size <= after.reasons_for_review.size
    }
  }
}

fn complaint(outline: Str, buffer: Str) -> Text {
  match Outline.parse(outline, length.parse_distance(buffer)) {
    :misshapen(why, _) | :unreadable(why) => why
    :well_formed(_) => "none"
  }
}

test "a point or line gets the first reason that applies to any of its parts" {
  closed = "(0 0, 0 0, 1 1, 0.0 0)"
  expect complaint("MULTILINESTRING ({closed}, (5 5))", each("1", "0", "-1"))
    == "a line needs at least two points"
  expect complaint("MULTILINESTRING ((5 5, 6 6), {closed})", each("1", "0", "-1"))
    == "a closed line may be meant as an area"

  outline =
    each("POINT (1 1)", "LINESTRING (1 1, 1 1, 1 1)", "LINESTRING (0 0, 2 2, 2 0, 0 0, 1 0)")
  expect complaint(outline, "-1") == "the buffer isn't a number of 0 or more"
  expect complaint(outline, "0") == "a point or line needs a buffer above 0"
  expect complaint(outline, "1e-40") == "none"
}

// Changes one byte of a file, or cuts the file short there.
fn damaged(file: [u8], position: u16, new_byte: u8?) -> Text {
  var bytes = copy file
  at = Int(position) % bytes.size
  if new_byte is some(byte) { bytes[at] = byte } else { bytes.truncate(at) }
  bytes.utf8_lossy()
}

test "damaged input doesn't hang or crash the program" (position: u16, new_byte: u8?) {
  var texts = [example_tickets, example_cables, example_coverage].map(file => copy file)
  victim = each(0..3)
  texts[victim] = damaged(texts[victim].bytes, position, new_byte)
  tasks.isolated(limits: tasks.Limits { cpu: :total(1s), memory: 1 << 28 }, () => {
    tickets = ticket_file.tickets(texts[0]) catch BadLine(_) { return }
    map = map_files.cable_map(texts[1]) catch BadLine(_) { return }
    coverage = map_files.mapped_areas(texts[2]) catch BadLine(_) { return }
    _ = report.text(tickets, tickets.map(ticket => screen(ticket, length.zero(), map, coverage)))
  })
}
