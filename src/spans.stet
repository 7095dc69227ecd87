// Stretches of one vertical line: those that are in a polygon, and those that others leave out.
part proofs/spans

import ./bounds { Bounds }
import ./geometry { Segment }
import ./index
import ./polygon { Polygon }
import ./ratio { Fraction, Ratio, at_most, less }

pub data Span { low: Ratio, high: Ratio }

// Like a polygon, a span has its lower end and leaves the upper one to its neighbor.
pub spec fn Span.has(self, y: Fraction) -> Bool {
  at_most(@low.value(), y) and less(y, @high.value())
}

pub spec fn have(spans: [Span], y: Fraction) -> Bool {
  any span in spans { span.has(y) }
}

// They go from the bottom up, with a gap between each two.
pub spec fn are_apart(spans: [Span]) -> Bool {
  every later in 0..spans.size {
    every earlier in 0..later {
      at_most(spans[earlier].low.value(), spans[later].low.value())
        and less(spans[earlier].high.value(), spans[later].low.value())
    }
  }
}

// Returns the parts of the vertical line at `x` that are in the polygon, from the bottom up.
pub fn inside(shape: Polygon, x: Ratio) -> List<Span> {
  claim every y: Fraction { have(result, y) == shape.has_point(x.value(), y) }

  var heights = heights_at(shape, x)
  spec unsorted = heights
  ratio.sort(edit heights)
  proof polygon.lines_cross_evenly(shape, x.value())
  pairs =
    List.filled_by(heights.size / 2, at => Span { low: heights[2 * at], high: heights[2 * at + 1] })
  prove every y: Fraction { have(pairs, y) == shape.has_point(x.value(), y) } by {
    pairs_have_odd_counts(heights, pairs, y)
    prove count_up_to(heights, y) == count_up_to(unsorted, y)
  }

  pairs
}

// Returns each height at which the border crosses the vertical line at `x`.
fn heights_at(shape: Polygon, x: Ratio) -> List<Ratio> {
  claim result.size == shape.sides.count(side => side.reaches(x.value()))
  claim every y: Fraction {
    count_up_to(result, y) == shape.sides.count(side => side.is_under(x.value(), y))
  }

  // Corners are at whole numbers, so a side straddles x exactly if it straddles x's floor.
  floor = x.floor()
  prove every side in shape.sides { side.reaches(x.value()) == side.straddles(floor) } by {
    ratio.floor_decides(x.value(), floor.value(), side.start.x.value())
    ratio.floor_decides(x.value(), floor.value(), side.end.x.value())
  }

  candidates = shape.index.find(Bounds.column(floor))
  prove every at, side in shape.sides {
    if side.reaches(x.value()) { candidates.has(at) }
  }

  var heights = List<Ratio>()
  for done, at in candidates {
    invariant heights.size == candidates[..done].count(each => shape.sides[each].reaches(x.value()))
    invariant every y: Fraction {
      count_up_to(heights, y)
        == candidates[..done].count(each => shape.sides[each].is_under(x.value(), y))
    }

    side = shape.sides[at]
    if side.straddles(floor) { heights.push(height_at(side, x)) }
  }

  proof index.candidates_suffice(shape.sides, candidates, side => side.reaches(x.value()))
  prove every y: Fraction {
    count_up_to(heights, y) == shape.sides.count(side => side.is_under(x.value(), y))
  } by {
    index.candidates_suffice(shape.sides, candidates, side => side.is_under(x.value(), y))
  }

  heights
}

fn height_at(side: Segment, x: Ratio) -> Ratio {
  claim result.value() == side.height(x.value())

  direction = side.direction()
  climb = x.plus(side.start.x.neg()).times(direction.y).over(direction.x)
  proof height_is_start_plus_climb(side, x.value(), climb.value())
  climb.plus(side.start.y)
}

// Joins spans that overlap or touch, and returns them from the bottom up.
pub fn merged(take all: List<Span>) -> List<Span> {
  claim every y: Fraction { have(result, y) == have(old all, y) }
  claim are_apart(result)

  proof ratio.can_be_sorted(all, span => span.low.value())
  all.sort_with((a, b) => a.low.is_below(b.low))
  spec in_order = all
  prove every y: Fraction { have(in_order, y) == have(old all, y) }
  var joined = List<Span>()
  for done, span in take all {
    invariant every y: Fraction { have(joined, y) == have(in_order[..done], y) }
    invariant are_apart(joined)
    invariant joined.size == 0 or every later in done..in_order.size {
      at_most(joined[joined.size - 1].low.value(), in_order[later].low.value())
    }

    prove every y: Fraction {
      have(in_order[..done + 1], y) == (have(in_order[..done], y) or span.has(y))
    }

    add_on_top(edit joined, span)
  }

  joined
}

fn add_on_top(edit joined: List<Span>, take span: Span) {
  proved require are_apart(joined)
  proved require joined.size == 0 or at_most(joined[joined.size - 1].low.value(), span.low.value())
  claim every y: Fraction {
    have(joined, y) == (have(old joined, y) or (old span).has(y))
  }

  claim are_apart(joined)
  claim joined.size > 0 and at_most(joined[joined.size - 1].low.value(), (old span).low.value())

  if edit joined.last() is some(last) and not last.high.is_below(span.low) {
    if last.high.is_below(span.high) { last.high = span.high }
  } else {
    joined.push(span)
  }
}

// Returns the lowest stretch that's dug but not mapped, if the dug ones are in order.
pub fn first_gap(dug: [Span], mapped: [Span]) -> Span? {
  proved require are_apart(mapped)
  claim if result is some(gap) {
    less(gap.low.value(), gap.high.value()) and every y: Fraction {
      if gap.has(y) { have(dug, y) and not have(mapped, y) }
    }
  } else {
    every y: Fraction {
      if have(dug, y) { have(mapped, y) }
    }
  }

  for span in dug {
    if gap_in(span, mapped) is some(gap) { return gap }
  }

  none
}

fn gap_in(span: Span, mapped: [Span]) -> Span? {
  proved require are_apart(mapped)
  claim if result is some(gap) {
    less(gap.low.value(), gap.high.value()) and every y: Fraction {
      if gap.has(y) { span.has(y) and not have(mapped, y) }
    }
  } else {
    every y: Fraction {
      if span.has(y) { have(mapped, y) }
    }
  }

  var low = span.low, next = mapped.partition_point(each => not span.low.is_below(each.low))
  if next > 0 and low.is_below(mapped[next - 1].high) { low = mapped[next - 1].high }
  if not low.is_below(span.high) { return none }

  if mapped.get(next) is some(above) and above.low.is_below(span.high) {
    return Span { low, high: above.low }
  }

  Span { low, high: span.high }
}
