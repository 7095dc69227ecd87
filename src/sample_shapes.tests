// Makes the program's shapes from text or from the model's, for the tests of several modules.
import ./geometry { Point, Segment }
import ./length
import ./model { Corner, Line }
import ./polygon { Polygon }
import ./wkt

// Takes numbers in map units, or their text.
pub fn point<T: Shown>(x: T, y: T) -> Point {
  Point { x: length.parse("{x}"), y: length.parse("{y}") }
}

// A segment of no length.
pub fn dot(at: Point) -> Segment { Segment { start: at, end: at } }

// Takes text such as "(0 0, 1 1)".
pub fn path_of(points: Str) -> List<Point> { wkt.lines("LINESTRING {points}")[0] }

// Takes the outer ring and then any holes, each written like a path.
pub fn polygon_of(rings: Str) -> Polygon { Polygon(wkt.polygons("POLYGON ({rings})")[0].rings) }

// The model's grid is moved by `shift` each way, and then scaled by ten to the `exponent`.
pub fn grid_point(corner: Corner, shift: Int = 0, exponent: Int = 0) -> Point {
  point("{corner.x + shift}e{exponent}", "{corner.y + shift}e{exponent}")
}

pub fn grid_segment(line: Line, shift: Int = 0, exponent: Int = 0) -> Segment {
  Segment { start: grid_point(line.a, shift, exponent), end: grid_point(line.b, shift, exponent) }
}
