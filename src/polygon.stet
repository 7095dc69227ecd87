// Polygons, which serve as outlines, as mapped areas and as the program's own working shapes. Their
// sides always make closed rings. Only `Polygon.new`, which makes those that are read from a file,
// checks that they're well formed. The sides of any other may cross and touch.
part proofs/polygon

import big { Integer }
import ./bounds { Bounds }
import ./geometry { Point, Segment }
import ./index { Index }
import ./length
import ./ratio { Fraction }

// Includes its border. `sides` has those of the outer ring and of every hole.
pub type Polygon { pub readonly sides: List<Segment>, pub readonly index: Index }
  claim @index.boxes.size == @sides.size
  claim every at, side in @sides { @index.boxes[at].holds(side, 0) }
  claim is_closed(@sides)

// As many sides start at each point as end there.
pub spec fn is_closed(sides: [Segment]) -> Bool {
  opaque
  is_permutation(sides.map(side => side.start), sides.map(side => side.end))
}

pub type Flaw =
  | not_closed(Point)
  | too_few_corners(Point)
  | touches_itself(Segment, Segment)
  | misplaced_hole(Point)

pub fn Flaw.message(self) -> Text {
  match self {
    :not_closed(start) => "the ring from {start.text()} doesn't end where it starts"
    :too_few_corners(start) => "the ring from {start.text()} has fewer than three corners"
    :touches_itself(a, b) => "the sides {a.text()} and {b.text()} cross, touch or overlap"
    :misplaced_hole(start) => "the hole at {start.text()} is outside the area"
  }
}

// Which ring a side is part of, and the position of the side that follows it there.
data Link { ring: Size, next: Size }

// A side joins each point to the next, unless they're the same point.
pub spec fn sides_of(ring: [Point]) -> [Segment] {
  geometry.path_through(ring).filter(side => side.start != side.end)
}

pub spec fn is_ring(points: [Point]) -> Bool {
  points.size > 0 and points[0] == points[points.size - 1] and sides_of(points).size >= 3
}

// It has every side of these rings, and no others.
pub spec fn Polygon.is_drawn_by(self, rings: [List<Point>]) -> Bool {
  (every ring in rings { is_ring(ring) }) and @sides == rings.flat_map(ring => sides_of(ring))
}

// `next` goes on from where `side` ends, and doesn't fold back along it.
pub spec fn leads_to(side: Segment, next: Segment) -> Bool {
  is_parallel = side.run() * next.rise() == side.rise() * next.run()
  goes_back = side.run() * next.run() + side.rise() * next.rise() < 0
  side.end == next.start and not (is_parallel and goes_back)
}

pub spec fn keep_apart(a: Segment, b: Segment) -> Bool {
  a.start != b.start and (leads_to(a, b) or leads_to(b, a) or not geometry.come_within(a, b, 0))
}

// No corner is used twice, and two sides meet only if one leads to the other.
pub spec fn Polygon.never_meets_itself(self) -> Bool {
  every earlier in 0..@sides.size {
    every later in earlier + 1..@sides.size { keep_apart(@sides[earlier], @sides[later]) }
  }
}

pub spec fn is_inside_ring(point: Point, ring: [Point]) -> Bool {
  sides_of(ring).count(side => side.offset_from(point) < 0) % 2 == 1
}

// The hole's first corner is inside the outer ring, and isn't inside another hole.
pub spec fn is_well_placed(rings: [List<Point>], hole: Int) -> Bool {
  rings.get(hole) is some(points)
    and points.size > 0
    and every at, ring in rings { at == hole or is_inside_ring(points[0], ring) == (at == 0) }
}

// The rings are well formed, and this is the polygon that they draw.
pub spec fn Polygon.is_made_from(self, rings: [List<Point>]) -> Bool {
  @is_drawn_by(rings)
    and @never_meets_itself()
    and every hole in 1..rings.size { is_well_placed(rings, hole) }
}

// Takes the outer ring and then any holes, each with at least one point. Fails with a Flaw.
pub fn Polygon.new(rings: [List<Point>]) -> Polygon {
  claim if succeeds { result.is_made_from(rings) }

  var sides = List<Segment>(), links = List<Link>()
  for ring, points in rings {
    invariant every done in rings[..ring] { is_ring(done) }
    invariant sides == rings[..ring].flat_map(done => sides_of(done))
    invariant are_linked(sides, links) and is_closed(sides)

    around = ring_sides(points)
    first = sides.size
    added = List.filled_by(around.size, at => Link { ring, next: first + (at + 1) % around.size })
    proof loop_keeps_closed(sides, around)
    proof ring_adds_labels(sides, links, rings[..ring + 1], added)
    links.append(added)
    sides.append(around)
  }

  polygon = with_sides(sides)
  polygon.check_contacts(links)
  for hole in 1..rings.size {
    invariant every done in 1..hole { is_well_placed(rings, done) }

    polygon.check_hole(hole, rings, links)
  }

  polygon
}

// Its sides go round an upright rectangle from the bottom left.
pub spec fn Polygon.is_rectangle(self, low: Point, high: Point) -> Bool {
  corners = [low, Point { x: high.x, y: low.y }, high, Point { x: low.x, y: high.y }, low]
  @sides == geometry.path_through(corners)
}

pub spec fn Polygon.is_rectangle_around(self, points: [Point]) -> Bool {
  if @sides.size != 4 { return false }
  (low, high) = (@sides[0].start, @sides[2].start)
  @is_rectangle(low, high) and every point in points {
    low.x.value() <= point.x.value() <= high.x.value()
      and low.y.value() <= point.y.value() <= high.y.value()
  }
}

pub fn Polygon.rectangle(low: Point, high: Point) -> Polygon {
  claim result.is_rectangle(low, high)

  Polygon.through([low, Point { x: high.x, y: low.y }, high, Point { x: low.x, y: high.y }])
}

// Joins each corner to the next, and the last to the first. It lets the sides cross and touch.
pub fn Polygon.through(corners: [Point]) -> Polygon {
  require corners.size > 0
  claim result.sides == geometry.path_through(corners + [corners[0]])

  sides = geometry.segments_through(corners + [corners[0]])
  proof loop_keeps_closed([], sides)
  with_sides(sides)
}

// The smallest upright rectangle that holds the points, of which there's at least one. It may have
// no width or no height.
pub fn Polygon.rectangle_around(points: [Point]) -> Polygon {
  claim result.is_rectangle_around(points)

  (left, right) = extremes(points.map(point => point.x))
  (bottom, top) = extremes(points.map(point => point.y))
  Polygon.rectangle(Point { x: left, y: bottom }, Point { x: right, y: top })
}

fn extremes(take values: List<Integer>) -> (Integer, Integer) {
  claim every each in old values { result.0.value() <= each.value() <= result.1.value() }

  values.sort_with((a, b) => a.compare(b) < 0)
  (values[0], values[values.size - 1])
}

// A ray down from the point crosses the border an odd number of times. So the point is inside, or
// else on the border.
pub spec fn Polygon.has_inside(self, point: Point) -> Bool {
  @sides.count(side => side.offset_from(point) < 0) % 2 == 1
}

// A ray down from (x, y) crosses the border an odd number of times. A point on the border goes with
// the ground just above it and to its right, so polygons that meet at a seam leave no point out.
pub spec fn Polygon.has_point(self, x: Fraction, y: Fraction) -> Bool {
  opaque
  @sides.count(side => side.is_under(x, y)) % 2 == 1
}

// The answer for a point on the border may go either way.
pub fn Polygon.encloses(self, point: Point) -> Bool {
  claim result == @has_inside(point)

  @sides_below(point).size % 2 == 1
}

fn Polygon.sides_below(self, point: Point) -> List<Size> {
  claim result.size == @sides.count(side => side.offset_from(point) < 0)
  claim are_sides_below(result, @sides, point)

  candidates = @index.find(Bounds.column(point.x))
  proof index.candidates_suffice(@sides, candidates, side => side.offset_from(point) < 0)
  candidates.filter(at => @sides[at].passes_below(point))
}

// Unlike `new`, this lets the sides cross and touch.
pub fn with_sides(take sides: List<Segment>) -> Polygon {
  proved require is_closed(sides)
  claim result.sides == old sides

  Polygon { index: Index(sides.map(side => Bounds.of_segment(side))), sides }
}

// A point that's repeated at once adds no side.
fn ring_sides(points: [Point]) -> List<Segment> {
  claim if succeeds {
    is_ring(points) and result == sides_of(points) and is_loop(result)
  }

  start = points[0]
  if points[points.size - 1] != start { fail Flaw.not_closed(start) }
  sides = geometry.segments_through(points).filter(side => side.start != side.end)
  if sides.size < 3 { fail Flaw.too_few_corners(start) }
  proof sides_join_up(points)
  sides
}

// Sides may meet only where one ends and the next begins.
fn Polygon.check_contacts(self, links: [Link]) {
  proved require are_linked(@sides, links)
  claim if succeeds { @never_meets_itself() }

  zero = length.zero()
  for at, side in @sides {
    invariant every done in 0..at { leads_to(@sides[done], @sides[links[done].next]) }
    invariant every done in 0..at { meets_only_neighbors(@sides, links, done) }

    next = @sides[links[at].next]
    if doubles_back(side, next) { fail Flaw.touches_itself(side, next) }

    nearby = @index.find(@index.boxes[at])
    for seen, other in nearby {
      invariant every earlier in nearby[..seen] { is_fair_pair(@sides, links, at, earlier) }

      are_neighbors = links[at].next == other or links[other].next == at
      if other > at and not are_neighbors and geometry.are_near(side, @sides[other], zero) {
        fail Flaw.touches_itself(side, @sides[other])
      }
    }

    prove every other in 0..@sides.size { is_fair_pair(@sides, links, at, other) } by {
      bounds.near_segments_overlap(side, @index.boxes[at], @sides[other], @index.boxes[other], 0, 0)
    }
  }

  proof neighbors_keep_apart(self, links)
}

fn doubles_back(side: Segment, next: Segment) -> Bool {
  claim if side.end == next.start and not result { leads_to(side, next) }

  (first, second) = (side.direction(), next.direction())
  first.cross(second).is_zero() and first.dot(second).sign() < 0
}

// A hole has to be inside the outer ring and no other. Rings don't touch, so one corner tells.
fn Polygon.check_hole(self, hole: Size, rings: [List<Point>], links: [Link]) {
  proved require 0 < hole < rings.size and are_labeled(@sides, links, rings)
  claim if succeeds { is_well_placed(rings, hole) }

  corner = rings[hole][0]
  below = @sides_below(corner)
  var enclosing = Set<Size>()
  for done, at in below {
    invariant every each: Size {
      enclosing.has(each)
        == (each != hole and below[..done].count(side => links[side].ring == each) % 2 == 1)
    }

    ring = links[at].ring
    if ring == hole { continue }
    if enclosing.has(ring) { _ = enclosing.swap_remove(ring) } else { enclosing.add(ring) }
  }

  if enclosing.keys() != [0] { fail Flaw.misplaced_hole(corner) }
  prove every each: Size { enclosing.has(each) == (each == 0) }
  prove every at, ring in rings { at == hole or is_inside_ring(corner, ring) == (at == 0) } by {
    ring_has_its_sides_below(@sides, links, rings, below, corner, at)
    prove enclosing.has(at) == (at == 0)
    prove enclosing.has(at) == (at != hole and below.count(side => links[side].ring == at) % 2 == 1)
  }
}
