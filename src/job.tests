// A whole job on the model's grid: the three files that a clerk would have, and the report that
// README.md and NOTES.md promise for them. Like the model, it calls nothing of the program's.
import random
import ./model { Corner, Line, Shape }

// How an outline was spoiled, if it was. One that's `as_drawn` may still be misshapen.
type Damage = as_drawn | left_open | cut_short

// A part of a point or a line is one list of corners.
type Kind = polygon | line | point

data Ticket { id: Text, parts: List<Shape>, damage: Damage, kind: Kind = :polygon, buffer: Int = 0 }
data CableRow { name: Text, uncertainty: Int, routes: List<List<Corner>> }

// Ways to write the same job. The grid's 0 is written as `origin`, and `exponent` scales it.
data Style {
  origin: Int,
  exponent: Int,
  rotation: Int,
  line_end: Text,
  gap: Int,
  mark: Text,
  remark: Text,
}

pub type Job {
  tickets: List<Ticket>,
  cables: List<CableRow>,
  area_rows: List<List<Shape>>,
  style: Style,
  margin: Int? = none,  // With none, the job has no buffers either.
}

const remarks: List<Text> = [
  "see map, p. 2",
  "Call first.\nUse the back gate.",
  "\r\n6\" pipe\r\n\r\nT-1,\"POLYGON ((0 0, 1 0, 0 1, 0 0))\",\n",
]

pub fn random_job(seed: u64) -> Job {
  var rng = random.new(seed), tickets = List<Ticket>(), cables = List<CableRow>()
  for _ in 0..rng.below(13) { tickets.push(random_ticket(edit rng)) }
  for _ in 0..rng.below(6) { cables.push(random_cable(edit rng)) }

  var area_rows = List<List<Shape>>()
  for _ in 0..rng.below(4) {
    var areas = List<Shape>()
    for _ in 0..=rng.below(2) { areas.push(model.random_shape(edit rng)) }
    area_rows.push(areas)
  }

  Job { tickets, cables, area_rows, style: random_style(edit rng) }
}

// The model can't say what happens to a dig that's barely on the maps, so it has none of those.
pub fn random_job_with_reach(seed: u64) -> Job {
  var work = random_job(seed), rng = random.new(~seed)
  work.margin = one_of(edit rng, [0, 0, 0, 1])
  work.style.exponent = one_of(edit rng, [0, 8])
  work.cables.truncate(1 + rng.below(2))  // More would leave no room for a clear dig.
  if rng.below(6) > 0 { work.area_rows.push([[model.square(0, 8)]]) }
  for at in 0..work.tickets.size {
    loop {
      work.tickets[at] = with_random_kind(edit rng, random_ticket(edit rng))
      if not work.is_borderline(work.tickets[at]) { break }
    }
  }

  work
}

// Its maps and its cables are so small that they often miss each other, or barely touch.
pub fn random_sparse_job(seed: u64) -> Job {
  var work = random_job(seed), rng = random.new(~seed)
  work.cables.truncate(1 + rng.below(2))
  work.area_rows.truncate(1 + rng.below(2))
  for edit areas in work.area_rows { areas.truncate(1) }
  for edit row in work.cables {
    row.uncertainty = rng.below(2)
    row.routes = [model.random_huddle(edit rng, 2, 1)]
  }

  work
}

fn with_random_kind(edit rng: random.Rng, take ticket: Ticket) -> Ticket {
  ticket.kind = one_of(edit rng, Kind.all)
  ticket.buffer = one_of(edit rng, [-1, 0, 1, 1, 1, 1, 1, 2])
  if rng.below(2) == 0 { ticket.parts.truncate(1) }  // Of several, one usually leaves the grid.
  if ticket.kind == :polygon { return ticket }
  for edit each in ticket.parts {
    count = if ticket.kind == :point { 1 } else { one_of(edit rng, [1, 2, 2, 2, 3, 3, 4]) }
    size = 1 + rng.below(2)
    each = [model.random_huddle(edit rng, count, size)]
  }

  ticket
}

pub fn Job.with_one_line_to_a_row(self) -> Job {
  Job { ..self, style: Style { ..@style, remark: remarks[0] } }
}

fn one_of<T: Copy + Owned>(edit rng: random.Rng, choices: [T]) -> T {
  choices[rng.below(choices.size)]
}

fn random_ticket(edit rng: random.Rng) -> Ticket {
  id = if rng.below(20) == 0 { "" } else { "T-{rng.below(60)}" }
  var parts = List<Shape>()
  for _ in 0..one_of(edit rng, [1, 1, 2, 3]) { parts.push(random_part(edit rng)) }
  damage = if rng.below(4) == 0 { one_of(edit rng, Damage.all) } else { :as_drawn }
  Ticket { id, parts, damage }
}

// Most parts are small, since a large one is seldom clear.
fn random_part(edit rng: random.Rng) -> Shape {
  match rng.below(10) {
    0 | 1 => model.random_shape(edit rng)
    2 => [model.random_huddle(edit rng, 4, 4)]
    3 => [model.random_simple_ring(edit rng), model.random_huddle(edit rng, 3, 2)]
    else => loop {
      ring = model.random_huddle(edit rng, 3, 2)
      if model.is_simple(ring) { return [ring] }
    }
  }
}

fn random_cable(edit rng: random.Rng) -> CableRow {
  var routes = List<List<Corner>>()
  for _ in 0..=rng.below(2) {
    count = 2 + rng.below(2)
    routes.push(model.random_huddle(edit rng, count, 2))
  }

  name = one_of<Text>(edit rng, ["Mill Lane", "Main, north", "Rue Étroite", `6" duct`, "a", "A"])
  CableRow { name, uncertainty: one_of(edit rng, [0, 0, 1, 2]), routes }
}

fn random_style(edit rng: random.Rng) -> Style {
  Style {
    origin: one_of(edit rng, [0, -4, 4_000_000]),
    exponent: one_of(edit rng, [0, -3, -40, 8]),
    rotation: rng.below(4),
    line_end: one_of<Text>(edit rng, ["\n", "\r\n"]),
    gap: 1 + rng.below(2),
    mark: one_of<Text>(edit rng, ["", "\u{feff}"]),
    remark: one_of(edit rng, remarks),
  }
}

// The files

pub fn Job.tickets_file(self) -> Text {
  width = if @margin is none { 2 } else { 3 }
  header: List<Text> = ["ticket", "outline", "buffer"]
  @style.file(header[..width], @tickets.map(ticket => copy @style.ticket_cells(ticket)[..width]))
}

pub fn Job.options(self) -> Text {
  if @margin is some(margin) { "--margin {margin}e{@style.exponent}" } else { "" }
}

pub fn Job.cables_file(self) -> Text {
  @style.file(["cable", "uncertainty", "route"], @cables.map(row => @style.cable_cells(row)))
}

pub fn Job.coverage_file(self) -> Text {
  @style.file(["area"], @area_rows.map(areas => [@style.polygons(areas, is_closed: true)]))
}

fn Style.file(self, header: List<Text>, rows: [List<Text>]) -> Text {
  lines = ([header + ["remark"]] + rows.map(row => row + [@remark])).map(cells => {
    split = @rotation % cells.size
    (cells[split..] + cells[..split]).map(cell => `"` + cell.replace(`"`, `""`) + `"`).join(",")
  })

  // A file's last line needn't be ended.
  @mark + lines.join(@line_end.repeat(@gap)) + @line_end.repeat(@rotation % 2)
}

fn Style.ticket_cells(self, ticket: Ticket) -> List<Text> {
  paths = ticket.parts.map(shape => @path(shape[0]))
  outline = match ticket.kind {
    :polygon => @polygons(ticket.parts, is_closed: ticket.damage != :left_open)
    :line => one_or_many("LINESTRING", paths)
    :point => one_or_many("POINT", paths)
  }

  [
    ticket.id,
    if ticket.damage == :cut_short { outline[..outline.size - 1] } else { outline },
    if ticket.buffer == 0 { "" } else { "{ticket.buffer}e{@exponent}" },
  ]
}

fn Style.cable_cells(self, row: CableRow) -> List<Text> {
  route = one_or_many("LINESTRING", row.routes.map(corners => @path(corners)))
  [row.name, "{row.uncertainty}e{@exponent}", route]
}

fn Style.polygons(self, shapes: [Shape], is_closed: Bool) -> Text {
  one_or_many("POLYGON", shapes.map(shape => {
    rings = shape.map(ring => @path(if is_closed { ring + [ring[0]] } else { ring }))
    "({rings.join(", ")})"
  }))
}

fn Style.path(self, corners: [Corner]) -> Text {
  points = corners.map(at => "{at.x + @origin}e{@exponent} {at.y + @origin}e{@exponent}")
  "({points.join(", ")})"
}

fn one_or_many(kind: Str, shapes: [Text]) -> Text {
  if shapes.size == 1 { "{kind} {shapes[0]}" } else { "MULTI{kind} ({shapes.join(", ")})" }
}

// The report

// There's no report without them.
pub fn Job.has_cables(self) -> Bool { @cables.size > 0 }

// Nor is there one if something is mapped, and no widened route touches it.
pub fn Job.has_stray_cables(self) -> Bool {
  areas = @area_rows.flat_map(row => row)
  areas.size > 0 and @cables_to_locate(areas, [], 0).is_empty()
}

// Leaves out where an unmapped spot is, and what's wrong with a malformed outline.
pub fn without_details(report: Str) -> Text {
  report.lines()
    .map(line => {
      (head, spot) = line.cut_text("mapped coverage near (")
      if spot is not none { return "{head}mapped coverage\n" }
      rest = line.strip_prefix("        why: malformed outline") else return "{line}\n"
      "        why: malformed outline{rest.cut(':').0}\n"
    })
    .join("")
}

pub fn Job.ids(self) -> List<Text> { @tickets.map(ticket => ticket.id).filter(id => id != "") }

pub fn Job.report_without_details(self, only: Str? = none) -> Text {
  var entries = List<Text>()
  for at, ticket in @tickets {
    if only is not some(id) or ticket.id == id { entries.push(@entry(at)) }
  }

  counts = ["clear", "locate", "review"].map(
    verdict => "{entries.count(entry => entry.starts_with(verdict.upper_ascii()))} {verdict}"
  )
  noun = if entries.size == 1 { "ticket" } else { "tickets" }
  "{entries.join("")}{entries.size} {noun}: {counts.join(", ")}\n"
}

fn Job.entry(self, at: Int) -> Text {
  ticket = @tickets[at]
  Ticket { id, parts, damage, .. } = ticket
  reach = @reach(ticket)
  line = 1 + (at + 1) * @style.gap + at * @style.remark.count("\n")
  var reasons = List<Text>(), notes = List<Text>(), digs = List<Shape>(), trenches = List<Line>()
  if damage == :cut_short {
    reasons.push("malformed outline on line {line}")
    notes.push("no cables could be checked")
  } else if is_sound(ticket) {
    for dig in parts {
      if @leaves_maps(ticket.kind, dig, F64(reach)) {
        reasons.push("reaches beyond mapped coverage")
      }
    }

    if ticket.kind == :polygon {
      digs = parts
    } else {
      trenches = parts.flat_map(shape => model.trench_lines(shape[0]))
    }
  } else {
    reasons.push("malformed outline on line {line}")
    notes.push("cables were checked against a rectangle around its points")
    digs = parts.map(shape => [model.rectangle_around(shape.flat_map(ring => ring))])
  }

  if id == "" {
    reasons.push("the ticket on line {line} has no id")
  } else if @tickets.count(other => other.id == id) > 1 {
    reasons.push("the ticket on line {line} has the same id as another")
  }

  cables = @cables_to_locate(digs, trenches, reach)
  verdict = if reasons.size > 0 { "REVIEW" } else if cables.size > 0 { "LOCATE" } else { "CLEAR " }
  details = reasons.map(why => "why: {why}")
    + notes.map(note => "note: {note}")
    + cables.map(name => "cable: {name}")
  "{verdict}  {if id == "" { "(no id)" } else { id }}\n"
    + details.map(detail => "        {detail}\n").join("")
}

fn Job.reach(self, ticket: Ticket) -> Int { max(ticket.buffer, 0) + (@margin else 0) }

fn Job.leaves_maps(self, kind: Kind, dig: Shape, reach: F64) -> Bool {
  areas = @area_rows.flat_map(row => row)
  if kind != :polygon {
    return model.clearance(model.trench_lines(dig[0]), areas) < reach
  }

  not model.is_covered(dig, areas)
    or reach > 0.0 and dig.any(ring => model.clearance(model.ring_lines(ring), areas) < reach)
}

fn Job.is_borderline(self, ticket: Ticket) -> Bool {
  reach = F64(@reach(ticket))
  reach > 0.0 and is_sound(ticket) and ticket.parts.any(dig => {
    @leaves_maps(ticket.kind, dig, reach - model.blur)
      != @leaves_maps(ticket.kind, dig, model.larger_reach(reach) + model.blur)
  })
}

fn is_sound(ticket: Ticket) -> Bool {
  match ticket.kind {
    :polygon =>
      ticket.buffer >= 0 and ticket.parts.all(shape => is_well_formed(shape, ticket.damage))
    :line => ticket.buffer > 0 and ticket.parts.all(shape => is_open(shape[0]))
    :point => ticket.buffer > 0
  }
}

fn is_open(corners: [Corner]) -> Bool {
  corners.size > 1 and (corners[0] != corners[corners.size - 1] or Set.of(corners).size == 1)
}

// A ring that's left open may happen to end on its first corner.
fn is_well_formed(shape: Shape, damage: Damage) -> Bool {
  model.is_well_formed(shape)
    and (damage != :left_open or shape.all(ring => ring[0] == ring[ring.size - 1]))
}

fn Job.cables_to_locate(self, digs: [Shape], trenches: [Line], reach: Int) -> List<Text> {
  touched = @cables.filter(row => row.routes.any(route => {
    model.passes_near(trenches, route, row.uncertainty + reach)
      or digs.any(dig => model.needs_locate(dig, route, row.uncertainty + reach))
  }))

  Set.of(touched.map(row => row.name)).keys().sorted()
}
