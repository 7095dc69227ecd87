// Whether the mapped areas, taken together, cover all of an excavation.
//
// Vertical cuts at every corner and every crossing of sides divide the ground into strips. Inside a
// strip no sides meet, so they keep their order from bottom to top. A strip is therefore covered
// exactly if the vertical line down its middle is.
import ./bounds { Bounds }
import ./geometry { Point, Segment }
import ./index { Index }
import ./polygon { Polygon }
import ./ratio { Ratio }
import ./spans

// Areas may overlap or share borders.
pub type Coverage { pub readonly areas: List<Polygon>, index: Index }

pub fn Coverage.new(take areas: List<Polygon>) -> Coverage {
  Coverage { index: Index(areas.map(area => area.index.extent)), areas }
}

// Returns a spot in the dig that no area covers, or none if it's all covered.
pub fn Coverage.unmapped_spot(self, dig: Polygon) -> Point? {
  extent = dig.index.extent
  cuts = cuts_for(dig.sides + @sides_near(extent))
  for at in 1..cuts.size {
    x = cuts[at - 1].halfway_to(cuts[at])
    dug = spans.inside(dig, x)
    if dug.is_empty() { continue }

    line = Bounds { ..Bounds.column(x.floor()), bottom: extent.bottom, top: extent.top }
    mapped = @index.find(line).flat_map(area => spans.inside(@areas[area], x))
    if spans.first_gap(dug, spans.merged(mapped)) is some(gap) {
      return Point { x: x.floor(), y: gap.low.halfway_to(gap.high).floor() }
    }
  }

  none
}

// Other sides stay outside the extent, so they can't change what's covered within it.
fn Coverage.sides_near(self, extent: Bounds) -> List<Segment> {
  @index.find(extent).flat_map(at => {
    area = @areas[at]
    area.index.find(extent).map(side => area.sides[side])
  })
}

// Returns the x of each corner and crossing, from left to right, each once.
fn cuts_for(sides: [Segment]) -> List<Ratio> {
  nearby = Index(sides.map(side => Bounds.of_segment(side)))
  var all = List<Ratio>()
  for at, side in sides {
    all.push(Ratio.whole(side.start.x))
    all.push(Ratio.whole(side.end.x))
    for other in nearby.find(nearby.boxes[at]) {
      if other > at and crossing_x(side, sides[other]) is some(x) { all.push(x) }
    }
  }

  ratio.sort(edit all)
  var cuts = List<Ratio>()
  for x in take all {
    if cuts.is_empty() or cuts[cuts.size - 1].is_below(x) { cuts.push(x) }
  }

  cuts
}

// Sides that meet in any other way than by crossing do so at a corner, which has its own cut.
fn crossing_x(a: Segment, b: Segment) -> Ratio? {
  if not (has_ends_on_both_sides(a, b) and has_ends_on_both_sides(b, a)) { return none }
  share = Ratio(b.start.minus(a.start).cross(b.direction()), a.direction().cross(b.direction()))
  share.times(a.direction().x).plus(a.start.x)
}

fn has_ends_on_both_sides(segment: Segment, line: Segment) -> Bool {
  start_side = geometry.turn(line.start, line.end, segment.start).sign()
  end_side = geometry.turn(line.start, line.end, segment.end).sign()
  start_side * end_side < 0
}
