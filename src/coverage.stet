// Whether the mapped areas, taken together, cover all of an excavation.
//
// Vertical cuts at every corner and every crossing of sides divide the ground into strips. Inside a
// strip no sides meet, so they keep their order from bottom to top. A strip is therefore covered
// exactly if the vertical line down its middle is.
import ./bounds { Bounds }
import ./geometry { Point, Segment }
import ./index { Index }
import ./polygon { Polygon }
import ./ratio { Ratio }

// Areas may overlap or share borders.
pub type Coverage { pub readonly areas: List<Polygon>, index: Index }

// A stretch of a vertical line, with both of its ends.
data Span { low: Ratio, high: Ratio }

pub fn Coverage.new(take areas: List<Polygon>) -> Coverage {
  Coverage { index: Index(areas.map(area => area.index.extent)), areas }
}

// Returns a spot in the dig that no area covers, or none if it's all covered.
pub fn Coverage.unmapped_spot(self, dig: Polygon) -> Point? {
  extent = dig.index.extent
  cuts = cuts_for(dig.sides + @sides_near(extent))
  for at in 1..cuts.size {
    x = cuts[at - 1].halfway_to(cuts[at])
    dug = spans(dig, x)
    if dug.is_empty() { continue }

    line = Bounds { ..Bounds.column(x.floor()), bottom: extent.bottom, top: extent.top }
    mapped = @index.find(line).flat_map(area => spans(@areas[area], x))
    if first_gap(dug, merged(mapped)) is some(gap) {
      return Point { x: x.floor(), y: gap.low.halfway_to(gap.high).floor() }
    }
  }

  none
}

// Other sides stay outside the extent, so they can't change what's covered within it.
fn Coverage.sides_near(self, extent: Bounds) -> List<Segment> {
  @index.find(extent).flat_map(at => {
    area = @areas[at]
    area.index.find(extent).map(side => area.sides[side])
  })
}

// Returns the x of each corner and crossing, from left to right, each once.
fn cuts_for(sides: [Segment]) -> List<Ratio> {
  nearby = Index(sides.map(side => Bounds.of_segment(side)))
  var all = List<Ratio>()
  for at, side in sides {
    all.push(Ratio.whole(side.start.x))
    all.push(Ratio.whole(side.end.x))
    for other in nearby.find(nearby.boxes[at]) {
      if other > at and crossing_x(side, sides[other]) is some(x) { all.push(x) }
    }
  }

  ratio.sort(edit all)
  var cuts = List<Ratio>()
  for x in take all {
    if cuts.is_empty() or cuts[cuts.size - 1].is_below(x) { cuts.push(x) }
  }

  cuts
}

// Sides that meet in any other way than by crossing do so at a corner, which has its own cut.
fn crossing_x(a: Segment, b: Segment) -> Ratio? {
  if not (has_ends_on_both_sides(a, b) and has_ends_on_both_sides(b, a)) { return none }
  share = Ratio(b.start.minus(a.start).cross(b.direction()), a.direction().cross(b.direction()))
  share.times(a.direction().x).plus(a.start.x)
}

fn has_ends_on_both_sides(segment: Segment, line: Segment) -> Bool {
  start_side = geometry.turn(line.start, line.end, segment.start).sign()
  end_side = geometry.turn(line.start, line.end, segment.end).sign()
  start_side * end_side < 0
}

// Returns the parts of the vertical line at `x` that are in the polygon, from the bottom up.
fn spans(polygon: Polygon, x: Ratio) -> List<Span> {
  // Corners are at whole numbers, so a side straddles x exactly if it straddles x's floor.
  floor = x.floor()
  var heights = List<Ratio>()
  for at in polygon.index.find(Bounds.column(floor)) {
    side = polygon.sides[at]
    if side.straddles(floor) { heights.push(height_at(side, x)) }
  }

  ratio.sort(edit heights)
  heights.chunks(2).map(pair => Span { low: pair[0], high: pair[1] })
}

fn height_at(side: Segment, x: Ratio) -> Ratio {
  direction = side.direction()
  x.plus(side.start.x.neg()).times(direction.y).over(direction.x).plus(side.start.y)
}

// Joins spans that overlap or touch, and returns them from the bottom up.
fn merged(take all: List<Span>) -> List<Span> {
  all.sort_with((a, b) => a.low.is_below(b.low))
  var joined = List<Span>()
  for span in take all {
    if edit joined.last() is some(last) and not last.high.is_below(span.low) {
      if last.high.is_below(span.high) { last.high = span.high }
    } else {
      joined.push(span)
    }
  }

  joined
}

// Returns the lowest stretch that's dug but not mapped. Each list is in order, with no overlaps.
fn first_gap(dug: [Span], mapped: [Span]) -> Span? {
  for span in dug {
    var low = span.low, next = mapped.partition_point(each => not span.low.is_below(each.low))
    if next > 0 and low.is_below(mapped[next - 1].high) { low = mapped[next - 1].high }
    if not low.is_below(span.high) { continue }

    if mapped.get(next) is some(above) and above.low.is_below(span.high) {
      return Span { low, high: above.low }
    }

    return Span { low, high: span.high }
  }

  none
}
