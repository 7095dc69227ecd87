// digscreen --tickets FILE --cables FILE --coverage FILE [--margin DISTANCE] [--only ID]
//
// Exits with 0 once the report is printed, whatever the verdicts, with 2 if an argument or a file
// is bad or no ticket has the id, and with 3 if the report couldn't be written.
import cli
import io
import printf
import system
import ./cables { CableMap }
import ./coverage { Coverage }
import ./length { Distance }
import ./lookup
import ./map_files
import ./placement
import ./report
import ./screening { Finding, Ticket }
import ./sheet { BadLine }
import ./ticket_file

// Checks planned excavations against buried cable maps, and reports each ticket as CLEAR, as
// needing a LOCATE of named cables, or as needing manual REVIEW. A ticket's outline is a WKT
// POLYGON, POINT or LINESTRING, and its buffer is how far around that is dug. A point or line needs
// one.
data Options {
  tickets: cli.File,   // CSV with the columns ticket and outline, and optionally buffer
  cables: cli.File,    // CSV with the columns cable, uncertainty and route (a WKT LINESTRING)
  coverage: cli.File,  // CSV with the column area (a WKT POLYGON)
  margin: Margin?,     // a safety distance to add around every dig (default 0)
  only: cli.AnyText?,  // report on the ticket with this id, and leave the others out
} where only is not some(id) or not id.text().is_blank(), "--only needs an id that isn't blank"

Options is cli.Cli {
  tickets as "--tickets FILE",
  cables as "--cables FILE",
  coverage as "--coverage FILE",
  margin as "--margin DISTANCE",
  only as "--only ID"
}

data Margin { distance: Distance }

Margin is Shown {
  fn text(self) -> Text { length.text(@distance) }
}

Margin is FromText {
  misfit = "must be a number of 0 or more"

  fn read(text: Str) -> Margin? { Margin { distance: try length.parse_distance(text) } }
}

fn Options.margin_distance(self) -> Distance { @margin?.distance else length.zero() }

spec fn Options.chosen_from(self, tickets: [Ticket]) -> [Ticket] {
  if @only is some(id) { lookup.tickets_for(id.text(), tickets) } else { tickets }
}

data BadFile { message: Text }

fn load<T: Owned>(file: cli.File, parse: fn(Str) -> T fails BadLine) -> T {
  path = file.path()
  text = io.read_text(path) catch e { fail BadFile { message: e.unquoted() } }
  parse(text) catch e { fail BadFile { message: "{path}: line {e.line}: {e.why}" } }
}

// Unlike a log's line, this is never cut short.
fn warn(message: Str) {
  io.print_error("digscreen: {printf.replace_control_chars(message)}")
}

fn look_up(id: Str, tickets: [Ticket], file: cli.File) -> List<Ticket> {
  // Nobody is told that there's no such ticket if there may be one.
  claim fails == lookup.tickets_for(id, tickets).is_empty()
  claim if succeeds { identical(result, lookup.tickets_for(id, tickets)) }

  // An id can't always be found on a damaged line, so the clerk has to see them all.
  for row in lookup.other_damaged_rows(id, tickets) {
    fault = row.fault else panic("the row is damaged")
    warn("{file.path()}: line {row.line} is damaged, and may hide a ticket: {fault.text}")
  }

  found = lookup.tickets_for(id, tickets)
  if found.is_empty() {
    fail BadFile { message: "{file.path()}: no ticket has the id '{id}'" }
  }

  found
}

// Each ticket is reported with its own finding.
spec fn is_screening(
  text: Str,
  tickets: [Ticket],
  margin: Distance,
  map: CableMap,
  coverage: Coverage,
) -> Bool {
  any findings: List<Finding> {
    findings.size == tickets.size
      and report.is_report(text, tickets, findings)
      and every at, ticket in tickets {
        findings[at] == screening.screen(ticket, margin, map, coverage)
      }
  }
}

fn screen_files(options: Options) -> Text {
  // Each of the three is what was read from the whole of its own file. The map has a cable, and one
  // that's on the maps if anything is mapped.
  claim if succeeds {
    any io.read_text(tickets_path, _) returned tickets_text {
      any io.read_text(cables_path, _) returned cables_text {
        any io.read_text(coverage_path, _) returned coverage_text {
          tickets_path == options.tickets.path()
            and cables_path == options.cables.path()
            and coverage_path == options.coverage.path()
            and ticket_file.tickets(tickets_text) returns tickets
            and map_files.cable_map(cables_text) returns map
            and map.routes.size > 0
            and map_files.mapped_areas(coverage_text) returns coverage
            and (coverage.areas.size == 0 or placement.has_cable_on_maps(map, coverage))
            and is_screening(
              result,
              options.chosen_from(tickets),
              options.margin_distance(),
              map,
              coverage,
            )
        }
      }
    }
  }

  var tickets = load(options.tickets, text => ticket_file.tickets(text))
  map = load(options.cables, text => map_files.cable_map(text))
  coverage = load(options.coverage, text => map_files.mapped_areas(text))
  if options.only is some(id) { tickets = look_up(id.text(), tickets, options.tickets) }
  if placement.are_off_the_maps(map, coverage) {
    why = "no cable touches the mapped areas, so the file may be in other coordinates"
    fail BadFile { message: "{options.cables.path()}: {why}" }
  }

  screen_tickets(tickets, options.margin_distance(), map, coverage)
}

fn screen_tickets(tickets: [Ticket], margin: Distance, map: CableMap, coverage: Coverage) -> Text {
  claim is_screening(result, tickets, margin, map, coverage)

  findings = tickets.map(ticket => screening.screen(ticket, margin, map, coverage))
  report.text(tickets, findings)
}

fn print_report(text: Str) {
  claim if succeeds { io.printed() == text.bytes }

  io.with_stdout(add => add(text))
}

fn main() -> u8 {
  // Nothing is reported unless all three files were read, and 0 means that it's all been printed.
  claim before print_report(text) { last screen_files returned screened and screened == text }
  claim print_report.calls.size <= 1
  claim if result == 0 {
    after screen_files(_) returned _ { print_report returned _ }
  }

  claim if screen_files failed _ { result == 2 }

  // The files are screened unless the command line is refused, or asks for help.
  claim cli.read failed _ or screen_files called
  claim never uses Stdout except [print_report, cli.read, cli.report]

  options = cli.read<Options>("digscreen", reject_repeats: true) catch e { return cli.report(e) }
  text = screen_files(options) catch e {
    return io.report(2, "digscreen: {system.unquoted_line(e.message)}")
  }

  print_report(text) catch e {
    return io.report(3, "digscreen: the report is incomplete: {e}")
  }

  0
}
