// Whether the mapped areas, taken together, cover all of an excavation.
//
// Vertical cuts at every corner and every crossing of sides divide the ground into strips. Inside a
// strip no sides meet, so they keep their order from bottom to top. A strip is therefore covered
// exactly if the vertical line down its middle is.
//
// A ragged border that runs north makes many strips, and crosses each of them many times. Such a
// dig is first halved into bands, until each has few enough sides.
//
// Only the areas and sides that may come into the dig's hull take part, since a slanted one's box
// says little about where it is.
//
// The ground within a reach of a shape is its inside, if it has one, and a halo around each side.
part proofs/coverage

import big { Integer }
import ./bands
import ./bounds { Bounds }
import ./geometry { Nearby, Point, Segment }
import ./halos
import ./hulls { Hull, Share }
import ./index { Index }
import ./polygon { Polygon }
import ./ratio { Fraction, Ratio, at_most, less, whole }
import ./shapes { Part }
import ./spans { Span }
import ./strips
import ./windows

// Areas may overlap or share borders. They're frozen so that a narrower map needn't copy them.
pub type Coverage { pub readonly areas: List<Frozen<Polygon>>, index: Index }
  claim @index.boxes.size == @areas.size
  claim every at, area in @areas { @index.boxes[at] == area.index.extent }

pub fn Coverage.new(take areas: List<Polygon>) -> Coverage {
  claim result.areas == old areas

  Coverage.of_frozen(areas.map(area => Frozen.of(area)))
}

fn Coverage.of_frozen(take areas: List<Frozen<Polygon>>) -> Coverage {
  Coverage { index: Index(areas.map(area => area.index.extent)), areas }
}

// The point (x, y) is dug, and no area has it.
pub spec fn Coverage.misses(self, dig: Polygon, x: Fraction, y: Fraction) -> Bool {
  dig.has_point(x, y) and not any area in @areas { area.has_point(x, y) }
}

pub spec fn Coverage.covers(self, dig: Polygon) -> Bool {
  every x: Fraction {
    every y: Fraction { not @misses(dig, x, y) }
  }
}

// Some point that's dug and unmapped rounds down to `spot`, which moves it by under 10^-40 units.
pub spec fn Coverage.misses_near(self, dig: Polygon, spot: Point) -> Bool {
  any x: Fraction {
    any y: Fraction {
      @misses(dig, x, y)
        and ratio.rounds_down_to(x, spot.x.value())
        and ratio.rounds_down_to(y, spot.y.value())
    }
  }
}

pub spec fn Coverage.has_point(self, x: Fraction, y: Fraction) -> Bool {
  any area in @areas { area.has_point(x, y) }
}

// Every point that's nearer than `reach` to the side is mapped. Areas include their borders, so the
// points at just that distance are too.
pub spec fn Coverage.covers_around(self, side: Segment, reach: Int) -> Bool {
  every at: Nearby {
    if at.is_within(reach) { @has_point(at.x(side), at.y(side)) }
  }
}

pub spec fn Coverage.covers_near(self, dig: Part, reach: Int) -> Bool {
  (if dig is :area(area) { @covers(area) })
    and every side in dig.sides() { @covers_around(side, reach) }
}

// Some point that's unmapped rounds down to `spot`.
pub spec fn Coverage.lacks(self, spot: Point) -> Bool {
  any x: Fraction {
    any y: Fraction { @lacks_at(spot, x, y) }
  }
}

pub spec fn Coverage.lacks_at(self, spot: Point, x: Fraction, y: Fraction) -> Bool {
  not @has_point(x, y)
    and ratio.rounds_down_to(x, spot.x.value())
    and ratio.rounds_down_to(y, spot.y.value())
}

// The answer for a point on a border may go either way.
pub fn Coverage.encloses(self, point: Point) -> Bool {
  claim if result {
    any area in @areas { area.encloses(point) }
  }

  @index.find(Bounds.of_point(point)).any(at => @areas[at].encloses(point))
}

// Returns a spot in the dig that no area covers, or none if it's all covered.
pub fn Coverage.unmapped_spot(self, dig: Polygon) -> Point? {
  claim if result is some(spot) { @misses_near(dig, spot) } else { @covers(dig) }

  match @narrowed_to(Ground.of_polygon(dig)) {
    :all_mapped => none
    :depends_on(smaller) => smaller.spot_in(dig)
  }
}

fn Coverage.spot_in(self, dig: Polygon) -> Point? {
  claim if result is some(spot) { @misses_near(dig, spot) } else { @covers(dig) }

  extent = dig.index.extent
  proof points_are_in_extent(dig)
  if @survey(dig, extent).is_crowded() {
    @spot_in_window(dig, extent)
  } else {
    @spot_in_strips(dig)
  }
}

// The ground that's being checked: all of a hull, or just the polygon that the hull was made for.
data Ground { hull: Hull, polygon: read Polygon? = none }

spec fn Ground.has(self, x: Fraction, y: Fraction) -> Bool {
  @hull.has(x, y) and (if @polygon is some(dig) { dig.has_point(x, y) })
}

fn Ground.of_box(box: Bounds) -> Ground { Ground { hull: Hull.of_box(box) } }

fn Ground.of_polygon(dig: Polygon) -> Ground { Ground { hull: Hull.of_polygon(dig), polygon: dig } }

fn Ground.share_in(self, area: Polygon) -> Share {
  claim if result != :unknown {
    every x: Fraction {
      every y: Fraction {
        if @has(x, y) { area.has_point(x, y) == (result == :all) }
      }
    }
  }

  // A bent or ragged dig has a roomy hull, but there's nothing dug in most of those areas' boxes.
  proof points_are_in_extent(area)
  if @polygon is some(dig) and Hull.of_box(area.index.extent).share_in(dig) == :nothing {
    return :nothing
  }

  @hull.share_in(area)
}

// What a shortcut found: that the ground is all mapped, or a smaller map to check it against.
type Narrowed = all_mapped | depends_on(Coverage)

// Leaves out the areas that have none of the ground, unless one area has all of it.
fn Coverage.narrowed_to(self, ground: Ground) -> Narrowed {
  claim every x: Fraction {
    every y: Fraction {
      if ground.has(x, y) {
        @has_point(x, y) == (result is not :depends_on(smaller) or smaller.has_point(x, y))
      }
    }
  }

  nearby = @index.find(ground.hull.box)
  var kept = List<Frozen<Polygon>>()
  for done, at in nearby {
    invariant every x: Fraction {
      every y: Fraction {
        if ground.has(x, y) { have(kept, x, y) == @has_point_among(nearby[..done], x, y) }
      }
    }

    match ground.share_in(@areas[at]) {
      :all => return :all_mapped
      :nothing => {}
      :unknown => kept.push(@areas[at])
    }
  }

  proof far_areas_add_nothing(self, nearby, ground.hull.box)
  :depends_on(Coverage.of_frozen(kept))
}

// Returns a spot that no area covers, if there's one within `reach` of the part. It may also return
// one that's farther, by up to 2% or by 0.001.
pub fn Coverage.unmapped_spot_near(self, dig: Part, reach: Integer) -> Point? {
  require reach.sign() >= 0
  claim if result is some(spot) { @lacks(spot) } else { @covers_near(dig, reach.value()) }
  claim if reach.value() == 0 and result is some(spot) {
    dig is :area(area) and @misses_near(area, spot) and not @covers(area)
  }

  if dig is :area(area) and @unmapped_spot(area) is some(spot) { return spot }
  if reach.is_zero() { return none }
  @spot_in_halos(dig.sides(), reach)
}

// One area or one box rules out many halos at once, so few have to be drawn.
fn Coverage.spot_in_halos(self, sides: [Segment], reach: Integer) -> Point? {
  require reach.sign() > 0
  claim if result is some(spot) {
    any side in sides { @lacks_beside(side, reach.value(), spot) }
  } else {
    every side in sides { @covers_around(side, reach.value()) }
  }

  if sides.is_empty() { return none }
  match @narrowed_to_halos(sides, reach) {
    :all_mapped => none
    :depends_on(smaller) => {
      if sides is [side] { return smaller.spot_in_halo(side, reach) }
      half = sides.size / 2
      smaller.spot_in_halos(sides[..half], reach) else smaller.spot_in_halos(sides[half..], reach)
    }
  }
}

fn Coverage.narrowed_to_halos(self, sides: [Segment], reach: Integer) -> Narrowed {
  require reach.sign() > 0, sides.size > 0
  claim match result {
    :all_mapped => every side in sides { @covers_around(side, reach.value()) }
    :depends_on(smaller) => smaller.stands_for(self, sides, reach.value())
  }

  window = halos.bounds_of(sides, reach)
  proof nearby_points_are_in_window(sides, reach.value(), window)
  :depends_on(nearby) = @narrowed_to(Ground.of_box(window)) else return :all_mapped
  proof view_serves_sides(self, nearby, sides, reach.value(), window)
  if nearby.has_area_around(sides, reach, window) { return :all_mapped }

  // The rest works on the whole window, which only pays if the halos take up much of it.
  if not halos.are_snug_in(window, sides, reach, nearby.areas.size) { return :depends_on(nearby) }
  if nearby.maps_all_of(window) { return :all_mapped }

  // One side's halo is checked just once, so there's no later work for cropping to save.
  if sides.size == 1 { return :depends_on(nearby) }
  cropped = nearby.cropped_to(window, window)
  proof view_serves_sides(nearby, cropped, sides, reach.value(), window)
  :depends_on(cropped)
}

// Returns true only if one area has the halos of all these sides, which are in the window.
fn Coverage.has_area_around(self, sides: [Segment], reach: Integer, window: Bounds) -> Bool {
  proved require reach.value() > 0 and sides.size > 0
  proved require every side in sides { window.holds(side, halos.rounded(reach.value())) }
  claim if result {
    every side in sides { @covers_around(side, reach.value()) }
  }

  outer_reach = halos.outer_reach(reach)
  hull = Hull.around(sides, outer_reach, window)
  proof nearby_points_are_in_window(sides, reach.value(), window)
  proof hulls.nearby_points_lie_among(sides, reach.value(), outer_reach.value())
  @index.find(Bounds.of_point(sides[0].start)).any(at => hull.share_in(@areas[at]) == :all)
}

fn Coverage.maps_all_of(self, window: Bounds) -> Bool {
  claim if result {
    every x: Fraction {
      every y: Fraction {
        if window.has(x, y) { @has_point(x, y) }
      }
    }
  }

  windows.filling(window).all(box => @spot_in(box) is none)
}

fn Coverage.spot_in_halo(self, side: Segment, reach: Integer) -> Point? {
  require reach.sign() > 0
  claim if result is some(spot) {
    @lacks_beside(side, reach.value(), spot)
  } else {
    @covers_around(side, reach.value())
  }

  halo = halos.around(side, reach)
  proof halo_is_beside(halo, side, reach.value())
  @unmapped_spot(halo)
}

fn Coverage.survey(self, dig: Polygon, window: Bounds) -> bands.Survey {
  var survey = bands.Survey(window)
  survey.add(dig)
  for at in @index.find(window) { survey.add(@areas[at]) }
  survey
}

fn Coverage.spot_in_window(self, dig: Polygon, window: Bounds) -> Point? {
  claim if result is some(spot) { @misses_near(dig, spot) } else { @covers_within(dig, window) }

  piece = windows.simplified(dig, window)
  extent = piece.index.extent
  local = @cropped_to(window, extent)
  proof view_has_the_same_gaps(self, dig, local, piece, window)

  band = Bounds { ..window, left: extent.left, right: extent.right }
  level = local.survey(piece, band).level_to_halve_at() else return local.spot_in_strips(piece)
  (lower, upper) = (Bounds { ..band, top: level }, Bounds { ..band, bottom: level + 1 })
  proof halves_suffice(local, piece, window, lower, upper)
  local.spot_in_window(piece, lower) else local.spot_in_window(piece, upper)
}

// A smaller map that's the same inside the window, and that covers all the rest of `extent`.
fn Coverage.cropped_to(self, window: Bounds, extent: Bounds) -> Coverage {
  claim is_view(result, self, window, extent)

  nearby = @index.find(window)
  areas = nearby.map(at => windows.simplified(@areas[at], window))
  proof nearby_areas_suffice(self, nearby, areas, window)
  Coverage(areas + windows.blinds(extent, window))
}

fn Coverage.spot_in_strips(self, dig: Polygon) -> Point? {
  claim if result is some(spot) { @misses_near(dig, spot) } else { @covers(dig) }

  hull = Hull.of_polygon(dig)
  sides = dig.sides + @sides_near(hull)
  cuts = strips.cuts_for(sides)
  proof dig_lies_between_cuts(dig, sides, cuts)
  for at in 1..cuts.size {
    invariant cuts.size == 0 or covers_left_of(self, dig, cuts[at - 1].value())

    x = cuts[at - 1].halfway_to(cuts[at])
    if @gap_at(dig, x) is some(gap) {
      y = gap.low.halfway_to(gap.high)
      return Point { x: x.floor(), y: y.floor() }
    }

    proof strips.next_cuts_make_a_strip(cuts, sides, at)
    proof middle_covers_strip(
      self,
      dig,
      hull,
      sides,
      x.value(),
      cuts[at - 1].value(),
      cuts[at].value(),
    )
  }

  none
}

// Returns the lowest stretch of the vertical line at `x` that's dug but not mapped.
fn Coverage.gap_at(self, dig: Polygon, x: Ratio) -> Span? {
  claim if result is some(gap) {
    less(gap.low.value(), gap.high.value()) and every y: Fraction {
      if gap.has(y) { @misses(dig, x.value(), y) }
    }
  } else {
    every y: Fraction { not @misses(dig, x.value(), y) }
  }

  dug = spans.inside(dig, x)
  if dug.is_empty() { return none }

  extent = dig.index.extent
  floor = x.floor()
  column = Bounds.column(floor)
  line = Bounds { ..column, bottom: extent.bottom, top: extent.top }
  nearby = @index.find(line)
  var mapped = List<Span>()
  for done, area in nearby {
    invariant every y: Fraction {
      spans.have(mapped, y) == any seen in nearby[..done] { @areas[seen].has_point(x.value(), y) }
    }

    mapped.append(spans.inside(@areas[area], x))
  }

  prove every y: Fraction {
    every at, area in @areas {
      if dig.has_point(x.value(), y) and area.has_point(x.value(), y) { nearby.has(at) }
    }
  } by {
    shared_point_is_on_line(dig, area, x.value(), y, floor, line)
  }

  prove every y: Fraction {
    @misses(dig, x.value(), y) == (spans.have(dug, y) and not spans.have(mapped, y))
  }

  spans.first_gap(dug, spans.merged(mapped))
}

// Other sides stay outside the hull, so they can't change what's covered within it.
fn Coverage.sides_near(self, hull: Hull) -> List<Segment> {
  claim every area in @areas { hull.is_met_only_by(result, area) }

  @index.find(hull.box).flat_map(at => hull.sides_near(@areas[at]))
}
