// digscreen --tickets FILE --cables FILE --coverage FILE [--margin DISTANCE]
//
// Exits with 0 once every ticket is reported, whatever the verdicts, with 2 if an argument or a
// file is bad, and with 3 if the report couldn't be written.
import cli
import io
import system
import ./cables { CableMap }
import ./coverage { Coverage }
import ./inputs
import ./length { Distance }
import ./report
import ./screening { Finding, Ticket }
import ./sheet { BadLine }

// Checks planned excavations against buried cable maps, and reports each ticket as CLEAR, as
// needing a LOCATE of named cables, or as needing manual REVIEW. A ticket's outline is a WKT
// POLYGON, POINT or LINESTRING, and its buffer is how far around that is dug. A point or line needs
// one.
data Options {
  tickets: cli.File,   // CSV with the columns ticket and outline, and optionally buffer
  cables: cli.File,    // CSV with the columns cable, uncertainty and route (a WKT LINESTRING)
  coverage: cli.File,  // CSV with the column area (a WKT POLYGON)
  margin: Margin?,     // a safety distance to add around every dig (default 0)
}

Options is cli.Cli {
  tickets as "--tickets FILE",
  cables as "--cables FILE",
  coverage as "--coverage FILE",
  margin as "--margin DISTANCE"
}

data Margin { distance: Distance }

Margin is Shown {
  fn text(self) -> Text { length.text(@distance) }
}

Margin is FromText {
  misfit = "must be a number of 0 or more"

  fn read(text: Str) -> Margin? { Margin { distance: try length.parse_distance(text) } }
}

fn Options.margin_distance(self) -> Distance { @margin?.distance else length.zero() }

data BadFile { message: Text }

fn load<T: Owned>(file: cli.File, parse: fn(Str) -> T fails BadLine) -> T {
  path = file.path()
  text = io.read_text(path) catch e { fail BadFile { message: e.unquoted() } }
  parse(text) catch e { fail BadFile { message: "{path}: line {e.line}: {e.why}" } }
}

// Each ticket is reported with its own finding.
spec fn is_screening(
  text: Str,
  tickets: [Ticket],
  margin: Distance,
  map: CableMap,
  coverage: Coverage,
) -> Bool {
  any findings: List<Finding> {
    findings.size == tickets.size
      and report.is_report(text, tickets, findings)
      and every at, ticket in tickets {
        findings[at] == screening.screen(ticket, margin, map, coverage)
      }
  }
}

fn screen_files(options: Options) -> Text {
  // Each of the three is what was read from the whole of its own file, and the map has a cable.
  claim if succeeds {
    any io.read_text(tickets_path, _) returned tickets_text {
      any io.read_text(cables_path, _) returned cables_text {
        any io.read_text(coverage_path, _) returned coverage_text {
          tickets_path == options.tickets.path()
            and cables_path == options.cables.path()
            and coverage_path == options.coverage.path()
            and inputs.tickets(tickets_text) returns tickets
            and inputs.cable_map(cables_text) returns map
            and map.routes.size > 0
            and inputs.mapped_areas(coverage_text) returns coverage
            and is_screening(result, tickets, options.margin_distance(), map, coverage)
        }
      }
    }
  }

  tickets = load(options.tickets, text => inputs.tickets(text))
  map = load(options.cables, text => inputs.cable_map(text))
  coverage = load(options.coverage, text => inputs.mapped_areas(text))
  margin = options.margin_distance()
  findings = tickets.map(ticket => screening.screen(ticket, margin, map, coverage))
  report.text(tickets, findings)
}

fn print_report(text: Str) {
  claim if succeeds { io.printed() == text.bytes }

  io.with_stdout(add => add(text))
}

fn main() -> u8 {
  // Nothing is reported unless all three files were read, and 0 means that it's all been printed.
  claim before print_report(text) { last screen_files returned screened and screened == text }
  claim print_report.calls.size <= 1
  claim if result == 0 {
    after screen_files(_) returned _ { print_report returned _ }
  }

  claim if screen_files failed _ { result == 2 }

  // The files are screened unless the command line is refused, or asks for help.
  claim cli.read failed _ or screen_files called
  claim never uses Stdout except [print_report, cli.read, cli.report]

  options = cli.read<Options>("digscreen", reject_repeats: true) catch e { return cli.report(e) }
  text = screen_files(options) catch e {
    return io.report(2, "digscreen: {system.unquoted_line(e.message)}")
  }

  print_report(text) catch e {
    return io.report(3, "digscreen: the report is incomplete: {e}")
  }

  0
}
