// Whether the mapped areas, taken together, cover all of an excavation.
//
// The ground within a reach of a shape is its inside, if it has one, and a halo around each side.
// Each of those is a polygon, so the question is whether a polygon is covered.
//
// Vertical cuts at every corner and every crossing of sides divide the ground into strips. Inside a
// strip no sides meet, so they keep their order from bottom to top. A strip is therefore covered
// exactly if the vertical line down its middle is.
//
// That's the whole method, and it's all in this file. It's slow on large jobs, so each polygon
// reaches `spot_in_strips` by way of coverage_shortcuts.stet, which leaves it less to do.
part coverage_shortcuts, proofs/coverage

import big { Integer }
import ./bands
import ./bounds { Bounds }
import ./geometry { Nearby, Point, Segment }
import ./halos
import ./hulls { Hull, Share }
import ./index { Index }
import ./polygon { Polygon }
import ./ratio { Fraction, Ratio, at_most, less, whole }
import ./shapes { Part }
import ./spans { Span }
import ./strips
import ./windows

// Areas may overlap or share borders. They're frozen so that a narrower map needn't copy them.
pub type Coverage { pub readonly areas: List<Frozen<Polygon>>, index: Index }
  claim @index.boxes.size == @areas.size
  claim every at, area in @areas { @index.boxes[at] == area.index.extent }

pub fn Coverage.new(take areas: List<Polygon>) -> Coverage {
  claim result.areas == old areas

  Coverage.of_frozen(areas.map(area => Frozen.of(area)))
}

fn Coverage.of_frozen(take areas: List<Frozen<Polygon>>) -> Coverage {
  Coverage { index: Index(areas.map(area => area.index.extent)), areas }
}

// The point (x, y) is dug, and no area has it.
pub spec fn Coverage.misses(self, dig: Polygon, x: Fraction, y: Fraction) -> Bool {
  dig.has_point(x, y) and not any area in @areas { area.has_point(x, y) }
}

pub spec fn Coverage.covers(self, dig: Polygon) -> Bool {
  every x: Fraction {
    every y: Fraction { not @misses(dig, x, y) }
  }
}

// Some point that's dug and unmapped rounds down to `spot`, which moves it by under 10^-40 units.
pub spec fn Coverage.misses_near(self, dig: Polygon, spot: Point) -> Bool {
  any x: Fraction {
    any y: Fraction {
      @misses(dig, x, y)
        and ratio.rounds_down_to(x, spot.x.value())
        and ratio.rounds_down_to(y, spot.y.value())
    }
  }
}

pub spec fn Coverage.has_point(self, x: Fraction, y: Fraction) -> Bool {
  any area in @areas { area.has_point(x, y) }
}

// Every point that's nearer than `reach` to the side is mapped. Areas include their borders, so the
// points at just that distance are too.
pub spec fn Coverage.covers_around(self, side: Segment, reach: Int) -> Bool {
  every at: Nearby {
    if at.is_within(reach) { @has_point(at.x(side), at.y(side)) }
  }
}

pub spec fn Coverage.covers_near(self, dig: Part, reach: Int) -> Bool {
  (if dig is :area(area) { @covers(area) })
    and every side in dig.sides() { @covers_around(side, reach) }
}

// Some point that's unmapped rounds down to `spot`.
pub spec fn Coverage.lacks(self, spot: Point) -> Bool {
  any x: Fraction {
    any y: Fraction { @lacks_at(spot, x, y) }
  }
}

pub spec fn Coverage.lacks_at(self, spot: Point, x: Fraction, y: Fraction) -> Bool {
  not @has_point(x, y)
    and ratio.rounds_down_to(x, spot.x.value())
    and ratio.rounds_down_to(y, spot.y.value())
}

// The answer for a point on a border may go either way.
pub fn Coverage.encloses(self, point: Point) -> Bool {
  claim if result {
    any area in @areas { area.has_inside(point) }
  }

  @index.find(Bounds.of_point(point)).any(at => @areas[at].encloses(point))
}

// Returns a spot that no area covers, if there's one within `reach` of the part. It may also return
// one that's farther, by up to 2% or by 0.001.
pub fn Coverage.unmapped_spot_near(self, dig: Part, reach: Integer) -> Point? {
  require reach.sign() >= 0
  claim if result is some(spot) { @lacks(spot) } else { @covers_near(dig, reach.value()) }
  claim if reach.value() == 0 and result is some(spot) {
    dig is :area(area) and @misses_near(area, spot) and not @covers(area)
  }

  if dig is :area(area) and @spot_in_polygon(area) is some(spot) { return spot }
  if reach.is_zero() { return none }
  @spot_in_halos(dig.sides(), reach)
}

fn Coverage.spot_in_halo(self, side: Segment, reach: Integer) -> Point? {
  require reach.sign() > 0
  claim if result is some(spot) {
    @lacks_beside(side, reach.value(), spot)
  } else {
    @covers_around(side, reach.value())
  }

  halo = halos.around(side, reach)
  proof halo_is_beside(halo, side, reach.value())
  @spot_in_polygon(halo)
}

// Returns a spot in the dig that no area covers, or none if it's all covered.
fn Coverage.spot_in_strips(self, dig: Polygon) -> Point? {
  claim if result is some(spot) { @misses_near(dig, spot) } else { @covers(dig) }

  hull = Hull.of_polygon(dig)
  sides = dig.sides + @sides_near(hull)
  cuts = strips.cuts_for(sides)
  proof dig_lies_between_cuts(dig, sides, cuts)
  for at in 1..cuts.size {
    invariant cuts.size == 0 or covers_left_of(self, dig, cuts[at - 1].value())

    x = cuts[at - 1].halfway_to(cuts[at])
    if @gap_at(dig, x) is some(gap) {
      y = gap.low.halfway_to(gap.high)
      return Point { x: x.floor(), y: y.floor() }
    }

    proof strips.next_cuts_make_a_strip(cuts, sides, at)
    proof middle_covers_strip(
      self,
      dig,
      hull,
      sides,
      x.value(),
      cuts[at - 1].value(),
      cuts[at].value(),
    )
  }

  none
}

// Returns the lowest stretch of the vertical line at `x` that's dug but not mapped.
fn Coverage.gap_at(self, dig: Polygon, x: Ratio) -> Span? {
  claim if result is some(gap) {
    less(gap.low.value(), gap.high.value()) and every y: Fraction {
      if gap.has(y) { @misses(dig, x.value(), y) }
    }
  } else {
    every y: Fraction { not @misses(dig, x.value(), y) }
  }

  dug = spans.inside(dig, x)
  if dug.is_empty() { return none }

  extent = dig.index.extent
  floor = x.floor()
  column = Bounds.column(floor)
  line = Bounds { ..column, bottom: extent.bottom, top: extent.top }
  nearby = @index.find(line)
  var mapped = List<Span>()
  for done, area in nearby {
    invariant every y: Fraction {
      spans.have(mapped, y) == any seen in nearby[..done] { @areas[seen].has_point(x.value(), y) }
    }

    mapped.append(spans.inside(@areas[area], x))
  }

  prove every y: Fraction {
    every at, area in @areas {
      if dig.has_point(x.value(), y) and area.has_point(x.value(), y) { nearby.has(at) }
    }
  } by {
    shared_point_is_on_line(dig, area, x.value(), y, floor, line)
  }

  prove every y: Fraction {
    @misses(dig, x.value(), y) == (spans.have(dug, y) and not spans.have(mapped, y))
  }

  spans.first_gap(dug, spans.merged(mapped))
}

// Other sides stay outside the hull, so they can't change what's covered within it, and needn't cut
// the strips.
fn Coverage.sides_near(self, hull: Hull) -> List<Segment> {
  claim every area in @areas { hull.is_met_only_by(result, area) }

  @index.find(hull.box).flat_map(at => hull.sides_near(@areas[at]))
}
