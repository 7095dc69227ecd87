// Reads shapes in well-known text (WKT), which mapping programs export. It checks only the syntax.
import big { Integer }
import scan { Scanner }
import ./geometry { Point }
import ./length

// The first ring is the outer one, and any others are holes.
pub data Drawing { rings: List<List<Point>> }

// Any shape that a ticket may have, as a list of its parts.
pub type Shape = polygons(List<Drawing>) | lines(List<List<Point>>) | points(List<Point>)

pub data Unreadable { why: Text }

const letters = ascii_set_where(c => c is 'a'..='z' | 'A'..='Z')
const ends_of_numbers = ascii_set(" \t,()")

// Reads a POINT, a LINESTRING, a POLYGON or a MULTI of any of them.
pub fn shape(text: Str) -> Shape {
  var input = scan.new(text)
  word = input.eat_word(letters).upper_ascii()
  match word {
    "POINT" | "MULTIPOINT" => :points(lone_points(text, may_be_bare: word == "MULTIPOINT"))
    "LINESTRING" | "MULTILINESTRING" => :lines(lines(text))
    "POLYGON" | "MULTIPOLYGON" => :polygons(polygons(text))
    else => fail Unreadable { why: "expected POLYGON, POINT, LINESTRING or a MULTI of one" }
  }
}

// All the points of each part.
pub fn Shape.points_by_part(self) -> List<List<Point>> {
  match self {
    :polygons(drawings) => drawings.map(drawing => drawing.rings.flat_map(ring => ring))
    :lines(chains) => chains
    :points(dots) => dots.map(dot => [dot])
  }
}

pub fn is_shape(text: Str) -> Bool {
  _ = shape(text) catch _ { return false }
  true
}

// Reads a POLYGON or a MULTIPOLYGON.
pub fn polygons(text: Str) -> List<Drawing> {
  one_or_many(text, "POLYGON", input => Drawing {
    rings: list(edit input, inner => points(edit inner)),
  })
}

// Reads a LINESTRING or a MULTILINESTRING.
pub fn lines(text: Str) -> List<List<Point>> {
  one_or_many(text, "LINESTRING", input => points(edit input))
}

// Reads a POINT or a MULTIPOINT. A bare point has no parentheses of its own.
fn lone_points(text: Str, may_be_bare: Bool) -> List<Point> {
  one_or_many(text, "POINT", input => {
    is_enclosed = input.eat_token("(")
    if not is_enclosed and not may_be_bare { fail expected(input, "'('") }
    found = point(edit input)
    if is_enclosed and not input.eat_token(")") { fail expected(input, "')'") }
    found
  })
}

fn one_or_many<T: Owned>(
  text: Str,
  kind: Str,
  part: fn(edit Scanner) -> T fails Unreadable,
) -> List<T> {
  var input = scan.new(text)
  word = input.eat_word(letters).upper_ascii()
  shapes: List<T> = if word == kind {
    [part(edit input)]
  } else if word == "MULTI{kind}" {
    list(edit input, part)
  } else {
    fail Unreadable { why: "expected {kind} or MULTI{kind}" }
  }

  if input.skip_to_token() is not none { fail expected(input, "nothing more") }
  shapes
}

// Reads one or more items, in parentheses and separated by commas.
fn list<T: Owned>(edit input: Scanner, item: fn(edit Scanner) -> T fails Unreadable) -> List<T> {
  if not input.eat_token("(") { fail expected(input, "'('") }
  var items: List<T> = [item(edit input)]
  while input.eat_token(",") { items.push(item(edit input)) }
  if not input.eat_token(")") { fail expected(input, "',' or ')'") }
  items
}

fn points(edit input: Scanner) -> List<Point> { list(edit input, inner => point(edit inner)) }

fn point(edit input: Scanner) -> Point {
  x = coordinate(edit input)
  y = coordinate(edit input)
  Point { x, y }
}

fn coordinate(edit input: Scanner) -> Integer {
  _ = input.skip_to_token()
  word = input.eat_until_one_of(ends_of_numbers)
  if word.is_empty() { fail expected(input, "a coordinate") }
  length.parse(word) catch misfit { fail Unreadable { why: "'{word}' {misfit.message}" } }
}

fn expected(input: Scanner, wanted: Str) -> Unreadable {
  place = if input.is_at_end() { "at the end" } else { "at '{input.rest.first_bytes(20)}'" }
  Unreadable { why: "expected {wanted} {place}" }
}
