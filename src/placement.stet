// Whether the cables and the mapped areas are in the same place. Cables in other coordinates than
// the maps would clear every dig.
import ./cables { CableMap, Route }
import ./coverage { Coverage }

// Some widened route touches some mapped area, so a dig of that area would need a locate. `touches`
// is proved to find every such route, but that it finds no others is only tested.
pub spec fn has_cable_on_maps(map: CableMap, coverage: Coverage) -> Bool {
  opaque
  any area in coverage.areas {
    (any route in map.routes { route.needs_locate(:area(area), 0) }) or map.touches(area)
  }
}

// This is false if nothing is mapped, since no dig is cleared then.
pub fn are_off_the_maps(map: CableMap, coverage: Coverage) -> Bool {
  claim result or coverage.areas.size == 0 or has_cable_on_maps(map, coverage)
  claim if result {
    coverage.areas.size > 0 and every area in coverage.areas {
      every route in map.routes { not route.needs_locate(:area(area), 0) }
    }
  }

  // A route's first point is much cheaper to try than the rest, and nearly always settles it.
  not coverage.areas.is_empty()
    and not map.routes.any(route => starts_on_maps(route, coverage))
    and not coverage.areas.any(area => map.touches(area))
}

fn starts_on_maps(route: Route, coverage: Coverage) -> Bool {
  claim if result {
    any area in coverage.areas { route.needs_locate(:area(area), 0) }
  }

  coverage.encloses(route.segments[0].start)
}
