// Cable routes, and which of them an excavation touches once they're widened.
part proofs/cables

import big { Integer }
import ./bounds { Bounds }
import ./geometry { Point, Segment }
import ./index { Index }
import ./length
import ./polygon { Polygon }
import ./shapes { Part }

// One unbroken line on the map. A cable may have several.
pub type Route {
  pub readonly cable: Text,
  pub readonly uncertainty: Integer,
  pub readonly segments: List<Segment>,
  index: Index,  // Its boxes are already widened.
}
  claim @uncertainty.value() >= 0 and @index.boxes.size == @segments.size
  claim every at, segment in @segments { @index.boxes[at].holds(segment, @uncertainty.value()) }

pub fn Route.new(cable: Str, uncertainty: Integer, points: [Point]) -> Route {
  require uncertainty.sign() >= 0, points.size >= 2
  claim result.cable == cable and result.uncertainty == uncertainty
  claim result.segments == geometry.path_through(points)

  segments = geometry.segments_through(points)
  boxes = segments.map(segment => Bounds.around(segment, uncertainty))
  Route { cable, uncertainty, segments, index: Index(boxes) }
}

// The widened route comes within `reach` of the dig's sides, or one of its segments starts inside
// the dig.
pub spec fn Route.needs_locate(self, dig: Part, reach: Int) -> Bool {
  opaque
  any segment in @segments {
    segment_needs_locate(segment, @uncertainty.value() + reach, dig)
  }
}

pub spec fn segment_needs_locate(segment: Segment, distance: Int, dig: Part) -> Bool {
  dig.has_inside(segment.start)
    or any side in dig.sides() { geometry.come_within(side, segment, distance) }
}

fn Route.touches(self, dig: Part, reach: Integer, extent: Bounds) -> Bool {
  proved require reach.value() >= 0 and extent.surrounds(dig.index().extent, reach.value())
  claim if @needs_locate(dig, reach.value()) { result }

  proof route_within_extent(self, dig, reach.value(), extent)
  distance = @uncertainty.add(reach)
  @index.find(extent).any(at => segment_touches(@segments[at], distance, dig))
}

fn segment_touches(segment: Segment, distance: Integer, dig: Part) -> Bool {
  proved require distance.value() >= 0
  claim if segment_needs_locate(segment, distance.value(), dig) { result }

  box = Bounds.around(segment, distance)
  proof near_sides_overlap(segment, box, distance.value(), dig)

  // A segment that stays clear of the border is wholly inside or wholly outside, so one end tells.
  // That test comes last, since its ray may cross most of a ragged border.
  dig.index().find(box).any(side => geometry.are_near(dig.sides()[side], segment, distance))
    or dig.encloses(segment.start)
}

pub type CableMap { pub readonly routes: List<Route>, index: Index }
  claim @index.boxes.size == @routes.size
  claim every at, route in @routes { @index.boxes[at] == route.index.extent }

pub fn CableMap.new(take routes: List<Route>) -> CableMap {
  claim result.routes == old routes

  CableMap { index: Index(routes.map(route => route.index.extent)), routes }
}

// Returns the names of the cables to locate before digging within `reach` of these parts, in order,
// each once.
pub fn CableMap.cables_touching(self, digs: [Part], reach: Integer) -> List<Text> {
  require reach.sign() >= 0
  claim every dig in digs {
    every route in @routes {
      if route.needs_locate(dig, reach.value()) { result.has(route.cable) }
    }
  }

  var names = digs.flat_map(dig => @routes_touching(dig, reach).map(at => @routes[at].cable))
  names.sort()
  names.dedup()
  names
}

// Returns whether any widened route touches the area.
pub fn CableMap.touches(self, area: Polygon) -> Bool {
  claim every route in @routes {
    if route.needs_locate(:area(area), 0) { result }
  }

  (ground, extent) = (Part.area(area), area.index.extent)
  zero = length.zero()
  @routes_near(ground, zero, extent).any(at => @routes[at].touches(ground, zero, extent))
}

fn CableMap.routes_touching(self, dig: Part, reach: Integer) -> List<Size> {
  proved require reach.value() >= 0
  claim every at in result { at < @routes.size }
  claim every at, route in @routes {
    if route.needs_locate(dig, reach.value()) { result.has(at) }
  }

  extent = dig.index().extent.widened(reach)
  nearby = @routes_near(dig, reach, extent)

  // The prover can't follow `filter` here.
  var found = List<Size>()
  for done, at in nearby {
    // No route so far has been missed.
    invariant every seen in nearby[..done] {
      if @routes[seen].needs_locate(dig, reach.value()) { found.has(seen) }
    }

    if @routes[at].touches(dig, reach, extent) { found.push(at) }
  }

  found
}

// The routes that are worth an exact test. `extent` has all that's within `reach` of the dig.
fn CableMap.routes_near(self, dig: Part, reach: Integer, extent: Bounds) -> List<Size> {
  proved require reach.value() >= 0 and extent.surrounds(dig.index().extent, reach.value())
  claim every at in result { at < @routes.size }
  claim every at, route in @routes {
    if route.needs_locate(dig, reach.value()) { result.has(at) }
  }

  prove every route in @routes {
    if route.needs_locate(dig, reach.value()) { route.index.extent.overlaps(extent) }
  } by {
    route_within_extent(route, dig, reach.value(), extent)
  }

  @index.find(extent)
}
