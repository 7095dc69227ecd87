// Why no crossing is missed, and why sides keep their order all across a strip.
part of strips

spec fn has_cuts_at(cuts: [Ratio], sides: [Segment], at: Int) -> Bool {
  0 <= at < sides.size
    and has_both_ends(cuts, sides[at])
    and every other in at + 1..sides.size { has_crossing(cuts, sides[at], sides[other]) }
}

proof fn more_cuts_keep(all: [Ratio], found: [Ratio], sides: [Segment], at: Int) {
  require every done in 0..at { has_cuts_at(all, sides, done) }
  require has_cuts_at(found, sides, at)
  claim every done in 0..at + 1 { has_cuts_at(all + found, sides, done) }
}

proof fn cuts_serve_both_ways(found: [Ratio], cuts: [Ratio], sides: [Segment]) {
  require every at in 0..sides.size { has_cuts_at(found, sides, at) }
  require is_rising(cuts), every x in found { is_cut(cuts, x.value()) }
  claim are_cuts_for(cuts, sides)

  prove every x: Fraction {
    if is_cut(found, x) { is_cut(cuts, x) }
  }

  prove every i, a in sides {
    every j, b in sides { has_crossing(cuts, a, b) }
  } by {
    crossing_is_mutual(a, b)
    prove has_cuts_at(found, sides, i) and has_cuts_at(found, sides, j)
  }
}

proof fn crossing_is_mutual(a: Segment, b: Segment) {
  claim do_cross(a, b) == do_cross(b, a) and not do_cross(a, a)
  claim meeting_x(a, b) == meeting_x(b, a)
}

proof fn crossing_sides_touch(a: Segment, b: Segment) {
  claim if do_cross(a, b) { geometry.come_within(a, b, 0) }

  if do_cross(a, b) {
    (first, second, total) = (side_of(b, a.start), -side_of(a, b.start), gain(a, b))
    at = if total > 0 {
      geometry.Spots { first, second, whole: total }
    } else {
      geometry.Spots { first: -first, second: -second, whole: -total }
    }

    prove geometry.x_gap(a, b, at) == 0
    prove geometry.y_gap(a, b, at) == 0
  }
}

proof fn share_leads_to_meeting(a: Segment, b: Segment, share: Fraction) {
  require gain(a, b) != 0, share == ratio.fraction(side_of(b, a.start), gain(a, b))
  claim meeting_x(a, b).top == share.top * a.run() + a.start.x.value() * share.bottom
  claim meeting_x(a, b).bottom == share.bottom

  prove -lead(a, b) == side_of(b, a.start) * a.run() + a.start.x.value() * gain(a, b)
}

pub spec fn is_between(x: Fraction, left: Fraction, right: Fraction) -> Bool {
  less(left, x) and less(x, right)
}

pub spec fn has_no_end_between(side: Segment, left: Fraction, right: Fraction) -> Bool {
  not is_between(whole(side.start.x.value()), left, right)
    and not is_between(whole(side.end.x.value()), left, right)
}

// No side ends or crosses another between `left` and `right`.
pub spec fn is_strip(sides: [Segment], left: Fraction, right: Fraction) -> Bool {
  (every side in sides { has_no_end_between(side, left, right) }) and every a in sides {
    every b in sides {
      not (do_cross(a, b) and is_between(meeting_x(a, b), left, right))
    }
  }
}

pub proof fn next_cuts_make_a_strip(cuts: [Ratio], sides: [Segment], at: Int) {
  require are_cuts_for(cuts, sides), 1 <= at < cuts.size
  claim is_strip(sides, cuts[at - 1].value(), cuts[at].value())

  (left, right) = (cuts[at - 1].value(), cuts[at].value())
  prove every x: Fraction {
    if is_cut(cuts, x) { not is_between(x, left, right) }
  }
}

// `x` and `middle` are in one strip. A strip has its left edge, but `middle` isn't on that.
pub spec fn are_in_strip(x: Fraction, middle: Fraction, left: Fraction, right: Fraction) -> Bool {
  at_most(left, x) and less(x, right) and is_between(middle, left, right)
}

// This is the heart of it: a side that's below another at `x` is below it at `middle` too.
proof fn order_is_kept(
  a: Segment,
  b: Segment,
  x: Fraction,
  middle: Fraction,
  left: Fraction,
  right: Fraction,
) {
  require are_in_strip(x, middle, left, right), a.reaches(x), b.reaches(x)
  require has_no_end_between(a, left, right), has_no_end_between(b, left, right)
  require not (do_cross(a, b) and is_between(meeting_x(a, b), left, right))
  require less(a.height(x), b.height(x))
  claim less(a.height(middle), b.height(middle))

  if not less(a.height(middle), b.height(middle)) {
    heights_compare(a, b, x)
    heights_compare(a, b, middle)
    if (a.run() > 0) == (b.run() > 0) {
      root_is_between(lead(a, b), gain(a, b), x, middle)
    } else {
      root_is_between(-lead(a, b), -gain(a, b), x, middle)
    }

    // To change places, their lines would have to meet inside the strip.
    meeting = meeting_x(a, b)
    prove is_between(meeting, left, right)  // That's between `x` and `middle`.

    // Both sides span the whole strip, so they would cross there, and that would have been a cut.
    ends_flank_the_strip(a, x, meeting, left, right)
    ends_flank_the_strip(b, x, meeting, left, right)  // The same goes for `b`.
    meeting_splits(a, b)  // Each has an end on either side of the other.
    meeting_splits(b, a)
    prove do_cross(a, b)  // This contradicts the third `require`.
  }
}

spec fn is_flanked(x: Fraction, side: Segment) -> Bool {
  (start, end) = (whole(side.start.x.value()), whole(side.end.x.value()))
  is_between(x, start, end) or is_between(x, end, start)
}

proof fn ends_flank_the_strip(
  side: Segment,
  x: Fraction,
  other: Fraction,
  left: Fraction,
  right: Fraction,
) {
  require are_in_strip(x, other, left, right),
    side.reaches(x),
    has_no_end_between(side, left, right)
  claim is_flanked(other, side)
}

spec fn lead_at(base: Int, slope: Int, x: Fraction) -> Int { base * x.bottom + slope * x.top }

proof fn heights_compare(a: Segment, b: Segment, x: Fraction) {
  require a.run() != 0, b.run() != 0

  spec ahead = lead_at(lead(a, b), gain(a, b), x)
  claim less(a.height(x), b.height(x))
    == if (a.run() > 0) == (b.run() > 0) { ahead > 0 } else { ahead < 0 }

  (low, high) = (a.height(x), b.height(x))
  height_by_intercept(a, x)
  height_by_intercept(b, x)
  ratio.on_common_bottom(low, high, 1)
  difference = high.top * low.bottom - low.top * high.bottom
  prove difference
    == if (a.run() > 0) == (b.run() > 0) { ahead * x.bottom } else { -ahead * x.bottom }
}

proof fn height_by_intercept(side: Segment, x: Fraction) {
  require side.run() != 0

  spec top = lead_at(intercept(side), side.rise(), x)
  claim side.height(x).top == if side.run() > 0 { top } else { -top }
  claim side.height(x).bottom
    == if side.run() > 0 { side.run() * x.bottom } else { -side.run() * x.bottom }
}

// A line that's above 0 at one x, and not at another, is 0 somewhere from the one to the other.
proof fn root_is_between(base: Int, slope: Int, above: Fraction, other: Fraction) {
  require lead_at(base, slope, above) > 0, lead_at(base, slope, other) <= 0

  spec root = ratio.fraction(-base, slope)
  claim slope != 0
  claim if slope > 0 {
    at_most(other, root) and less(root, above)
  } else {
    less(above, root) and at_most(root, other)
  }
}

// If two lines meet between a side's ends, those ends are on both sides of the other line.
proof fn meeting_splits(side: Segment, line: Segment) {
  require gain(side, line) != 0, is_flanked(meeting_x(side, line), side)
  claim is_split_by(side, line)

  meeting = meeting_x(side, line)
  ratio.on_common_bottom(meeting, whole(side.start.x.value()), 1)
  ratio.on_common_bottom(meeting, whole(side.end.x.value()), 1)
  at_start = -lead(side, line) - gain(side, line) * side.start.x.value()
  at_end = -lead(side, line) - gain(side, line) * side.end.x.value()
  prove are_opposite(at_start, at_end)
  prove at_start == side.run() * side_of(line, side.start)
  prove at_end == side.run() * side_of(line, side.end)
}

// Of the sides that are under (x, y), the one that's highest at `middle`.
pub spec fn highest_under(
  sides: [Segment],
  x: Fraction,
  y: Fraction,
  middle: Fraction,
) -> Segment? {
  claim if result is some(best) {
    sides.has(best) and best.is_under(x, y) and every side in sides {
      if side.is_under(x, y) { at_most(side.height(middle), best.height(middle)) }
    }
  } else {
    every side in sides { not side.is_under(x, y) }
  }

  last = sides.last() else return none
  rest = highest_under(sides[..sides.size - 1], x, y, middle)
  if not last.is_under(x, y) { return rest }
  if rest is some(best) and less(last.height(middle), best.height(middle)) { best } else { last }
}

// A point can slide across its strip to `middle` without passing any side.
pub proof fn point_slides(
  sides: [Segment],
  floor: Segment,
  x: Fraction,
  y: Fraction,
  middle: Fraction,
  left: Fraction,
  right: Fraction,
) {
  require is_strip(sides, left, right), are_in_strip(x, middle, left, right)
  require highest_under(sides, x, y, middle) == floor
  claim every side in sides {
    side.is_under(x, y) == side.is_under(middle, floor.height(middle))
  } by {
    prove side.reaches(x) == side.reaches(middle)
    if side.reaches(x) and not side.is_under(x, y) {
      order_is_kept(floor, side, x, middle, left, right)
    }
  }
}

pub proof fn cut_is_in_range(cuts: [Ratio], x: Fraction) {
  require is_rising(cuts), is_cut(cuts, x)
  claim cuts.size > 0 and at_most(cuts[0].value(), x) and at_most(x, cuts[cuts.size - 1].value())
}
