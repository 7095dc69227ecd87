// Why no crossing is missed, and why sides keep their order all across a strip.
part of strips

spec fn has_cuts_at(cuts: [Ratio], sides: [Segment], at: Int) -> Bool {
  0 <= at < sides.size
    and has_both_ends(cuts, sides[at])
    and every other in at + 1..sides.size { has_crossing(cuts, sides[at], sides[other]) }
}

proof fn more_cuts_keep(all: [Ratio], found: [Ratio], sides: [Segment], at: Int) {
  require every done in 0..at { has_cuts_at(all, sides, done) }
  require has_cuts_at(found, sides, at)
  claim every done in 0..at + 1 { has_cuts_at(all + found, sides, done) }

  prove every x: Fraction {
    if is_cut(all, x) or is_cut(found, x) { is_cut(all + found, x) }
  }
}

proof fn cuts_serve_both_ways(found: [Ratio], cuts: [Ratio], sides: [Segment]) {
  require every at in 0..sides.size { has_cuts_at(found, sides, at) }
  require is_rising(cuts), every x in found { is_cut(cuts, x.value()) }
  claim are_cuts_for(cuts, sides)

  prove every x: Fraction {
    if is_cut(found, x) { is_cut(cuts, x) }
  }

  prove every at, side in sides { has_both_ends(cuts, side) } by {
    prove has_cuts_at(found, sides, at)
  }

  prove every i, a in sides {
    every j, b in sides { has_crossing(cuts, a, b) }
  } by {
    crossing_is_mutual(a, b)
    prove has_cuts_at(found, sides, i) and has_cuts_at(found, sides, j)
    prove has_crossing(found, a, b)
  }
}

proof fn crossing_is_mutual(a: Segment, b: Segment) {
  claim do_cross(a, b) == do_cross(b, a) and not do_cross(a, a)
  claim meeting_x(a, b) == meeting_x(b, a)

  prove lead(a, b) == -lead(b, a) and gain(a, b) == -gain(b, a)
}

proof fn crossing_sides_touch(a: Segment, b: Segment) {
  claim if do_cross(a, b) { geometry.come_within(a, b, 0) }

  if do_cross(a, b) {
    (first, second, total) = (side_of(b, a.start), -side_of(a, b.start), gain(a, b))
    prove side_of(b, a.end) == first - total and side_of(a, b.end) == total - second
    at = if total > 0 {
      geometry.Spots { first, second, whole: total }
    } else {
      geometry.Spots { first: -first, second: -second, whole: -total }
    }

    prove geometry.x_gap(a, b, at) == 0
    prove geometry.y_gap(a, b, at) == 0
    prove geometry.is_close_at(a, b, 0, at)
  }
}

proof fn share_leads_to_meeting(a: Segment, b: Segment, share: Fraction) {
  require gain(a, b) != 0, share == ratio.fraction(side_of(b, a.start), gain(a, b))
  claim meeting_x(a, b).top == share.top * a.run() + a.start.x.value() * share.bottom
  claim meeting_x(a, b).bottom == share.bottom

  prove -lead(a, b) == side_of(b, a.start) * a.run() + a.start.x.value() * gain(a, b)
}
