// Ways to leave `spot_in_strips` less to do. Each one finds that the ground is all mapped, or hands
// on a smaller problem with the same unmapped ground, and its claim says so. They can change which
// unmapped spot is found, but never whether there is one. There are three:
//
// 1. Narrowing leaves out the areas that have none of a dig.
// 2. Bands cut a ragged dig into pieces that have few sides each.
// 3. Groups settle many halos at once, without drawing them.
part of coverage

// What a shortcut found: that the ground is all mapped, or a smaller map to check it against.
type Narrowed = all_mapped | depends_on(Coverage)

// Does the job of `spot_in_strips`, by narrowing the map and then trying bands.
fn Coverage.spot_in_polygon(self, dig: Polygon) -> Point? {
  claim if result is some(spot) { @misses_near(dig, spot) } else { @covers(dig) }

  match @narrowed_to(Ground.of_polygon(dig)) {
    :all_mapped => none
    :depends_on(smaller) => smaller.spot_in_bands_or_strips(dig)
  }
}

// 1. Narrowing
//
// A slanted area's box takes in much that the area doesn't, so each dig on a map of slanted streets
// would pay for streets all over town (test/streets.sh). An area with none of the dig can't cover
// any of it, so it's safe to leave out, and one with all of it settles the question.

// Leaves out the areas that have none of the ground, unless one area has all of it.
fn Coverage.narrowed_to(self, ground: Ground) -> Narrowed {
  claim every x: Fraction {
    every y: Fraction {
      if ground.has(x, y) {
        @has_point(x, y) == (result is not :depends_on(smaller) or smaller.has_point(x, y))
      }
    }
  }

  nearby = @index.find(ground.hull.box)
  var kept = List<Frozen<Polygon>>()
  for done, at in nearby {
    invariant every x: Fraction {
      every y: Fraction {
        if ground.has(x, y) { have(kept, x, y) == @has_point_among(nearby[..done], x, y) }
      }
    }

    match ground.share_in(@areas[at]) {
      :all => return :all_mapped
      :nothing => {}
      :unknown => kept.push(@areas[at])
    }
  }

  proof far_areas_add_nothing(self, nearby, ground.hull.box)
  :depends_on(Coverage.of_frozen(kept))
}

// The ground that's being checked: all of a hull, or just the polygon that the hull was made for.
data Ground { hull: Hull, polygon: read Polygon? = none }

spec fn Ground.has(self, x: Fraction, y: Fraction) -> Bool {
  @hull.has(x, y) and (if @polygon is some(dig) { dig.has_point(x, y) })
}

fn Ground.of_box(box: Bounds) -> Ground { Ground { hull: Hull.of_box(box) } }

fn Ground.of_polygon(dig: Polygon) -> Ground { Ground { hull: Hull.of_polygon(dig), polygon: dig } }

fn Ground.share_in(self, area: Polygon) -> Share {
  claim if result != :unknown {
    every x: Fraction {
      every y: Fraction {
        if @has(x, y) { area.has_point(x, y) == (result == :all) }
      }
    }
  }

  // A long dig that's bent or ragged has thousands of areas in its hull, but nothing is dug in most
  // of their boxes (test/diagonal.sh).
  proof points_are_in_extent(area)
  if @polygon is some(dig) and Hull.of_box(area.index.extent).share_in(dig) == :nothing {
    return :nothing
  }

  @hull.share_in(area)
}

// 2. Bands
//
// A ragged border that runs north makes many strips, and crosses each of them many times
// (test/ragged.sh). Such a dig is halved into bands, until each has few enough sides. That's safe
// because the bands make up the whole dig, and cropping changes nothing inside a band.

// Does the job of `spot_in_strips` on the map as it is, in bands if the strips would be crowded.
fn Coverage.spot_in_bands_or_strips(self, dig: Polygon) -> Point? {
  claim if result is some(spot) { @misses_near(dig, spot) } else { @covers(dig) }

  extent = dig.index.extent
  proof points_are_in_extent(dig)
  if @survey(dig, extent).is_crowded() { @spot_in_band(dig, extent) } else { @spot_in_strips(dig) }
}

fn Coverage.spot_in_band(self, dig: Polygon, window: Bounds) -> Point? {
  claim if result is some(spot) { @misses_near(dig, spot) } else { @covers_within(dig, window) }

  piece = windows.simplified(dig, window)
  extent = piece.index.extent
  cropped = @cropped_to(window, extent)
  proof view_has_the_same_gaps(self, dig, cropped, piece, window)

  band = Bounds { ..window, left: extent.left, right: extent.right }
  level = cropped.survey(piece, band).level_to_halve_at() else return cropped.spot_in_strips(piece)
  (lower, upper) = (Bounds { ..band, top: level }, Bounds { ..band, bottom: level + 1 })
  proof halves_suffice(cropped, piece, window, lower, upper)
  cropped.spot_in_band(piece, lower) else cropped.spot_in_band(piece, upper)
}

fn Coverage.survey(self, dig: Polygon, window: Bounds) -> bands.Survey {
  var survey = bands.Survey(window)
  survey.add(dig)
  for at in @index.find(window) { survey.add(@areas[at]) }
  survey
}

// A smaller map that's the same inside the window, and that covers all the rest of `extent`.
fn Coverage.cropped_to(self, window: Bounds, extent: Bounds) -> Coverage {
  claim is_view(result, self, window, extent)

  nearby = @index.find(window)
  areas = nearby.map(at => windows.simplified(@areas[at], window))
  proof nearby_areas_suffice(self, nearby, areas, window)
  Coverage(areas + windows.blinds(extent, window))
}

// 3. Groups
//
// Drawing and checking a halo for each side of each dig is slow, and most are far from unmapped
// ground. If a shape that holds a group of halos is all mapped, then so is each of them. Any other
// group is halved, down to single sides, so a spot is only ever reported from a side's own halo.

// Does the job of `spot_in_halo` for each of the sides, until one gives a spot.
fn Coverage.spot_in_halos(self, sides: [Segment], reach: Integer) -> Point? {
  require reach.sign() > 0
  claim if result is some(spot) {
    any side in sides { @lacks_beside(side, reach.value(), spot) }
  } else {
    every side in sides { @covers_around(side, reach.value()) }
  }

  if sides.is_empty() { return none }
  match @narrowed_to_halos(sides, reach) {
    :all_mapped => none
    :depends_on(smaller) => {
      if sides is [side] { return smaller.spot_in_halo(side, reach) }
      half = sides.size / 2
      smaller.spot_in_halos(sides[..half], reach) else smaller.spot_in_halos(sides[half..], reach)
    }
  }
}

fn Coverage.narrowed_to_halos(self, sides: [Segment], reach: Integer) -> Narrowed {
  require reach.sign() > 0, sides.size > 0
  claim match result {
    :all_mapped => every side in sides { @covers_around(side, reach.value()) }
    :depends_on(smaller) => smaller.stands_for(self, sides, reach.value())
  }

  window = halos.bounds_of(sides, reach)
  proof nearby_points_are_in_window(sides, reach.value(), window)
  :depends_on(nearby) = @narrowed_to(Ground.of_box(window)) else return :all_mapped
  proof view_serves_sides(self, nearby, sides, reach.value(), window)

  // A trench usually stays in one area, such as its own street (test/streets.sh).
  if nearby.has_area_around(sides, reach, window) { return :all_mapped }

  // The rest works on the whole window, of which a long diagonal has little (test/diagonal.sh).
  if not halos.are_snug_in(window, sides, reach, nearby.areas.size) { return :depends_on(nearby) }

  // A dig may cross many seams, and still be far from unmapped ground (test/buffers.sh).
  if nearby.maps_all_of(window) { return :all_mapped }

  // Cropping spares the smaller groups the far sides of these areas. A trench of many points needs
  // that beside a ragged border that runs north. One side has no smaller groups to spare.
  if sides.size == 1 { return :depends_on(nearby) }
  cropped = nearby.cropped_to(window, window)
  proof view_serves_sides(nearby, cropped, sides, reach.value(), window)
  :depends_on(cropped)
}

// Returns true only if one area has the halos of all these sides, which are in the window.
fn Coverage.has_area_around(self, sides: [Segment], reach: Integer, window: Bounds) -> Bool {
  proved require reach.value() > 0 and sides.size > 0
  proved require every side in sides { window.holds(side, halos.rounded(reach.value())) }
  claim if result {
    every side in sides { @covers_around(side, reach.value()) }
  }

  outer_reach = halos.outer_reach(reach)
  hull = Hull.around(sides, outer_reach, window)
  proof nearby_points_are_in_window(sides, reach.value(), window)
  proof hulls.nearby_points_lie_among(sides, reach.value(), outer_reach.value())
  @index.find(Bounds.of_point(sides[0].start)).any(at => hull.share_in(@areas[at]) == :all)
}

fn Coverage.maps_all_of(self, window: Bounds) -> Bool {
  claim if result {
    every x: Fraction {
      every y: Fraction {
        if window.has(x, y) { @has_point(x, y) }
      }
    }
  }

  windows.filling(window).all(box => @spot_in_bands_or_strips(box) is none)
}
