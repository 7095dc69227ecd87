// Narrows the view to one box, the window, so that what lies outside it costs next to nothing.
part proofs/windows

import ./bounds { Bounds }
import ./geometry { Point, Segment }
import ./polygon { Polygon }
import ./ratio { Fraction, less, whole }

pub spec fn look_alike(a: Polygon, b: Polygon, window: Bounds) -> Bool {
  every x: Fraction {
    every y: Fraction {
      if window.has(x, y) { a.has_point(x, y) == b.has_point(x, y) }
    }
  }
}

// Replaces each run of sides that stays clear of the window by one straight side.
pub fn simplified(shape: Polygon, window: Bounds) -> Polygon {
  claim look_alike(result, shape, window)

  var kept = List<Segment>(), first: Size = 0
  while first < shape.sides.size {
    invariant first <= shape.sides.size and stand_for(kept, shape.sides[..first], window)

    end = end_of_run(shape, first, window)
    shortcut = Segment { start: shape.sides[first].start, end: shape.sides[end - 1].end }
    proof shortcut_extends(kept, shape.sides, first, end, shortcut, window)
    if shortcut.start != shortcut.end { kept.push(shortcut) }
    first = end
  }

  proof stand_ins_are_closed(kept, shape.sides, window)
  polygon.with_sides(kept)
}

// A run is one side, or several that join up and have a box that doesn't overlap the window.
fn end_of_run(shape: Polygon, first: Size, window: Bounds) -> Size {
  require first < shape.sides.size
  claim first < result <= shape.sides.size and has_shortcut(shape.sides, first, result, window)

  var end = first + 1, box = shape.index.boxes[first]
  while end < shape.sides.size and shape.sides[end].start == shape.sides[end - 1].end {
    // One straight side can stand for the run so far, and lies in its box.
    invariant first < end <= shape.sides.size and has_shortcut(shape.sides, first, end, window)
    invariant box.holds(shortcut_of(shape.sides, first, end), 0)

    box = box.union(shape.index.boxes[end])
    if box.overlaps(window) { return end }
    proof shortcut_grows(shape.sides, first, end, box, window)
    end += 1
  }

  end
}

// Rectangles that cover all of `extent` that's outside the window, and nothing inside it.
pub fn blinds(extent: Bounds, window: Bounds) -> List<Polygon> {
  claim every x: Fraction {
    every y: Fraction {
      if extent.has(x, y) {
        (any blind in result { blind.has_point(x, y) }) != window.has(x, y)
      }
    }
  }

  filling(Bounds { ..extent, right: window.left - 1 })
    + filling(Bounds { ..extent, left: window.right + 1 })
    + filling(Bounds { ..extent, top: window.bottom - 1 })
    + filling(Bounds { ..extent, bottom: window.top + 1 })
}

// One rectangle, or none if the box is inside out.
pub fn filling(box: Bounds) -> List<Polygon> {
  claim every x: Fraction {
    every y: Fraction {
      (any each in result { each.has_point(x, y) }) == box.has(x, y)
    }
  }

  (low, high) = box.corners() else return []
  rectangle = Polygon.rectangle(low, high)
  proof rectangle_has_its_points(rectangle, low, high)
  [rectangle]
}
