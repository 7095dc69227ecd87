// The parts that a ticket's shape is made of. Its dig is all the ground within some reach of them.
import ./bounds { Bounds }
import ./geometry { Point, Segment }
import ./index { Index }
import ./polygon { Polygon }

// A trench's centre line, which may cross itself. A pole is a line with one side of no length.
pub type Line { pub readonly sides: List<Segment>, pub readonly index: Index }
  claim @index.boxes.size == @sides.size
  claim every at, side in @sides { @index.boxes[at].holds(side, 0) }

pub spec fn Line.is_drawn_by(self, points: [Point]) -> Bool {
  @sides
    == if points is [only] {
      [Segment { start: only, end: only }]
    } else {
      geometry.path_through(points)
    }
}

pub fn Line.new(points: [Point]) -> Line {
  require points.size > 0
  claim result.is_drawn_by(points)

  sides: List<Segment> = if points is [only] {
    [Segment { start: only, end: only }]
  } else {
    geometry.segments_through(points)
  }

  Line { index: Index(sides.map(side => Bounds.of_segment(side))), sides }
}

// An area includes its inside, and a line has none.
pub type Part = area(Polygon) | line(Line)

pub fn Part.sides(self) -> [Segment] {
  match self {
    :area(area) => area.sides
    :line(line) => line.sides
  }
}

// It has a box for each of the sides.
pub fn Part.index(self) -> read Index {
  match self {
    :area(area) => area.index
    :line(line) => line.index
  }
}

pub spec fn Part.has_inside(self, point: Point) -> Bool {
  self is :area(area) and area.has_inside(point)
}

// The answer for a point on the border may go either way.
pub fn Part.encloses(self, point: Point) -> Bool {
  claim if @has_inside(point) { result }

  self is :area(area) and area.encloses(point)
}
