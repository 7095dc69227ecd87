// digscreen --tickets FILE --cables FILE --coverage FILE
//
// Exits with 0 once every ticket is reported, whatever the verdicts, with 2 if an argument or a
// file is bad, and with 3 if the report couldn't be written.
import cli
import io
import system
import ./inputs
import ./report
import ./screening
import ./sheet { BadLine }

// Checks planned excavations against buried cable maps, and reports each ticket as CLEAR, as
// needing a LOCATE of named cables, or as needing manual REVIEW.
data Options {
  tickets: cli.File,   // CSV with the columns ticket and outline (a WKT POLYGON)
  cables: cli.File,    // CSV with the columns cable, uncertainty and route (a WKT LINESTRING)
  coverage: cli.File,  // CSV with the column area (a WKT POLYGON)
}

Options is cli.Cli {
  tickets as "--tickets FILE", cables as "--cables FILE", coverage as "--coverage FILE"
}

data BadFile { message: Text }

fn load<T: Owned>(file: cli.File, parse: fn(Str) -> T fails BadLine) -> T {
  path = file.path()
  text = io.read_text(path) catch e { fail BadFile { message: e.unquoted() } }
  parse(text) catch e { fail BadFile { message: "{path}: line {e.line}: {e.why}" } }
}

fn screen_files(options: Options) -> Text {
  tickets = load(options.tickets, text => inputs.tickets(text))
  map = load(options.cables, text => inputs.cable_map(text))
  coverage = load(options.coverage, text => inputs.mapped_areas(text))
  report.text(tickets, tickets.map(ticket => screening.screen(ticket, map, coverage)))
}

fn main() -> u8 {
  options = cli.read<Options>("digscreen", reject_repeats: true) catch e { return cli.report(e) }
  text = screen_files(options) catch e {
    return io.report(2, "digscreen: {system.unquoted_line(e.message)}")
  }

  io.with_stdout(add => add(text)) catch e {
    return io.report(3, "digscreen: the report is incomplete: {e}")
  }

  0
}
