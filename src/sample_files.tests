// Files and cells that the tests of several subjects use.
pub const example_tickets: Str = embed "../example/tickets.csv"
pub const example_cables: Str = embed "../example/cables.csv"
pub const example_coverage: Str = embed "../example/coverage.csv"

pub const square = "(0 0, 100 0, 100 100, 0 100, 0 0)"
pub const one_sheet = "area\n\"POLYGON ({square})\"\n"

pub const main_cable = "cable,uncertainty,route\nMain,1,\"LINESTRING (10 20, 30 20)\"\n"
pub const two_cables = "{main_cable}Drop,0.5,\"LINESTRING (60 60, 62 60)\"\n"
pub const mid_cable = "cable,uncertainty,route\nMain,1,\"LINESTRING (0 50, 100 50)\"\n"

// With `corner_cable` on `one_sheet`, `on_cable` needs a locate and `off_cable` is clear.
pub const corner_cable = "cable,uncertainty,route\nMain,1,\"LINESTRING (0 5, 20 5)\"\n"
pub const on_cable = `"POLYGON ((1 1, 9 1, 9 9, 1 1))"`
pub const off_cable = `"POLYGON ((50 50, 60 50, 60 60, 50 50))"`
