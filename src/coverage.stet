// Whether the mapped areas, taken together, cover all of an excavation.
//
// Vertical cuts at every corner and every crossing of sides divide the ground into strips. Inside a
// strip no sides meet, so they keep their order from bottom to top. A strip is therefore covered
// exactly if the vertical line down its middle is.
import ./bounds { Bounds }
import ./geometry { Point, Segment }
import ./index { Index }
import ./polygon { Polygon }
import ./spans
import ./strips

// Areas may overlap or share borders.
pub type Coverage { pub readonly areas: List<Polygon>, index: Index }

pub fn Coverage.new(take areas: List<Polygon>) -> Coverage {
  Coverage { index: Index(areas.map(area => area.index.extent)), areas }
}

// Returns a spot in the dig that no area covers, or none if it's all covered.
pub fn Coverage.unmapped_spot(self, dig: Polygon) -> Point? {
  extent = dig.index.extent
  cuts = strips.cuts_for(dig.sides + @sides_near(extent))
  for at in 1..cuts.size {
    x = cuts[at - 1].halfway_to(cuts[at])
    dug = spans.inside(dig, x)
    if dug.is_empty() { continue }

    line = Bounds { ..Bounds.column(x.floor()), bottom: extent.bottom, top: extent.top }
    mapped = @index.find(line).flat_map(area => spans.inside(@areas[area], x))
    if spans.first_gap(dug, spans.merged(mapped)) is some(gap) {
      return Point { x: x.floor(), y: gap.low.halfway_to(gap.high).floor() }
    }
  }

  none
}

// Other sides stay outside the extent, so they can't change what's covered within it.
fn Coverage.sides_near(self, extent: Bounds) -> List<Segment> {
  @index.find(extent).flat_map(at => {
    area = @areas[at]
    area.index.find(extent).map(side => area.sides[side])
  })
}
