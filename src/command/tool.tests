// Runs the real main on a simulated machine. Each other file in this folder tests one subject so.
import server/scenarios { CommandResult, run_command }
import ../main
import ../sample_files { one_sheet }

pub const all_files = "--tickets tickets --cables cables --coverage coverage"

// Takes the text of each file, and any options that follow their names.
pub fn run(
  tickets: Str,
  cables: Str,
  coverage: Str = one_sheet,
  options: Str = "",
) -> CommandResult {
  var result = CommandResult {}
  with_files(tickets, cables, coverage, () => { result = run_command("{all_files} {options}") })
  result
}

pub fn with_files(tickets: Str, cables: Str, coverage: Str, scene: fn()) {
  files = [("tickets", tickets.bytes), ("cables", cables.bytes), ("coverage", coverage.bytes)]
  scenarios.run(main.main, autostart: false, files: files, scene)
}

pub fn printed(report: Str) -> CommandResult { CommandResult { stdout: report } }

pub fn refusal(message: Str) -> CommandResult {
  CommandResult { exit_code: 2, stderr: "digscreen: {message}\n" }
}

pub fn no_ticket(id: Str) -> CommandResult { refusal("tickets: no ticket has the id '{id}'") }

pub fn no_cable_on_maps() -> CommandResult {
  refusal("cables: no cable touches the mapped areas, so the file may be in other coordinates")
}
