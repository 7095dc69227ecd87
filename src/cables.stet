// Cable routes, and which of them an excavation touches once they're widened.
part proofs/cables

import big { Integer }
import ./bounds { Bounds }
import ./geometry { Point, Segment }
import ./index { Index }
import ./polygon { Polygon }

// One unbroken line on the map. A cable may have several.
pub type Route {
  pub readonly cable: Text,
  pub readonly uncertainty: Integer,
  pub readonly segments: List<Segment>,
  index: Index,  // Its boxes are already widened.
}
  claim @uncertainty.value() >= 0 and @index.boxes.size == @segments.size
  claim every at, segment in @segments { @index.boxes[at].holds(segment, @uncertainty.value()) }

pub fn Route.new(cable: Str, uncertainty: Integer, points: [Point]) -> Route {
  require uncertainty.sign() >= 0, points.size >= 2
  claim result.cable == cable and result.uncertainty == uncertainty
  claim result.segments == geometry.path_through(points)

  segments = geometry.segments_through(points)
  boxes = segments.map(segment => Bounds.around(segment, uncertainty))
  Route { cable, uncertainty, segments, index: Index(boxes) }
}

// The widened route reaches the dig's border, or one of its segments starts inside the dig.
pub spec fn Route.needs_locate(self, dig: Polygon) -> Bool {
  any segment in @segments { segment_needs_locate(segment, @uncertainty.value(), dig) }
}

pub spec fn segment_needs_locate(segment: Segment, uncertainty: Int, dig: Polygon) -> Bool {
  dig.has_inside(segment.start)
    or any side in dig.sides { geometry.come_within(side, segment, uncertainty) }
}

fn Route.touches(self, dig: Polygon) -> Bool {
  claim if @needs_locate(dig) { result }

  proof route_within_extent(self, dig)
  @index.find(dig.index.extent).any(at => @segment_touches(at, dig))
}

fn Route.segment_touches(self, at: Size, dig: Polygon) -> Bool {
  require at < @segments.size
  claim if segment_needs_locate(@segments[at], @uncertainty.value(), dig) { result }

  segment = @segments[at]
  box = @index.boxes[at]
  proof near_sides_overlap(segment, box, @uncertainty.value(), dig)

  // A segment that stays clear of the border is wholly inside or wholly outside, so one end tells.
  // That test comes last, since its ray may cross most of a ragged border.
  dig.index.find(box).any(side => geometry.are_near(dig.sides[side], segment, @uncertainty))
    or dig.encloses(segment.start)
}

pub type CableMap { pub readonly routes: List<Route>, index: Index }
  claim @index.boxes.size == @routes.size
  claim every at, route in @routes { @index.boxes[at] == route.index.extent }

pub fn CableMap.new(take routes: List<Route>) -> CableMap {
  claim result.routes == old routes

  CableMap { index: Index(routes.map(route => route.index.extent)), routes }
}

// Returns the names of the cables to locate before digging in these polygons, in order, each once.
pub fn CableMap.cables_touching(self, digs: [Polygon]) -> List<Text> {
  claim every dig in digs {
    every route in @routes {
      if route.needs_locate(dig) { result.has(route.cable) }
    }
  }

  var names = digs.flat_map(dig => @routes_touching(dig).map(at => @routes[at].cable))
  names.sort()
  names.dedup()
  names
}

fn CableMap.routes_touching(self, dig: Polygon) -> List<Size> {
  claim every at in result { at < @routes.size }
  claim every at, route in @routes {
    if route.needs_locate(dig) { result.has(at) }
  }

  prove every route in @routes {
    if route.needs_locate(dig) { route.index.extent.overlaps(dig.index.extent) }
  } by {
    route_within_extent(route, dig)
  }

  @index.find(dig.index.extent).filter(at => @routes[at].touches(dig))
}
