// Cuts the ground into vertical strips, at every corner and at every crossing of sides.
part proofs/strips

import ./bounds { Bounds }
import ./geometry { Point, Segment }
import ./index { Index }
import ./ratio { Fraction, Ratio, at_most, less, whole }

pub spec fn is_cut(cuts: [Ratio], x: Fraction) -> Bool {
  any cut in cuts { ratio.same(cut.value(), x) }
}

pub spec fn has_both_ends(cuts: [Ratio], side: Segment) -> Bool {
  is_cut(cuts, whole(side.start.x.value())) and is_cut(cuts, whole(side.end.x.value()))
}

pub spec fn has_crossing(cuts: [Ratio], a: Segment, b: Segment) -> Bool {
  not do_cross(a, b) or is_cut(cuts, meeting_x(a, b))
}

pub spec fn are_cuts_for(cuts: [Ratio], sides: [Segment]) -> Bool {
  is_rising(cuts) and (every side in sides { has_both_ends(cuts, side) }) and every a in sides {
    every b in sides { has_crossing(cuts, a, b) }
  }
}

pub spec fn is_rising(cuts: [Ratio]) -> Bool {
  every later in 0..cuts.size {
    every earlier in 0..later { less(cuts[earlier].value(), cuts[later].value()) }
  }
}

// Returns the x of each corner and crossing, from left to right, each once.
pub fn cuts_for(sides: [Segment]) -> List<Ratio> {
  claim are_cuts_for(result, sides)

  nearby = Index(sides.map(side => Bounds.of_segment(side)))
  var all = List<Ratio>()
  for at in 0..sides.size {
    found = cuts_at(sides, at, nearby)
    proof more_cuts_keep(all, found, sides, at)
    all.append(found)
  }

  spec found = all
  cuts = distinct(all)
  proof cuts_serve_both_ways(found, cuts, sides)
  cuts
}

// Returns the x of a side's ends, and of its crossings with the sides that come after it.
fn cuts_at(sides: [Segment], at: Size, nearby: Index) -> List<Ratio> {
  proved require at < sides.size and nearby.boxes.size == sides.size
  proved require every each, side in sides { nearby.boxes[each].holds(side, 0) }
  claim has_cuts_at(result, sides, at)

  side = sides[at]
  var found: List<Ratio> = [Ratio.whole(side.start.x), Ratio.whole(side.end.x)]
  others = nearby.find(nearby.boxes[at])
  for done, other in others {
    invariant every seen in others[..done] { seen <= at or has_crossing(found, side, sides[seen]) }

    if other > at and crossing_x(side, sides[other]) is some(x) { found.push(x) }
  }

  prove every other in at + 1..sides.size { has_crossing(found, side, sides[other]) } by {
    crossing_sides_touch(side, sides[other])
    bounds.near_segments_overlap(side, nearby.boxes[at], sides[other], nearby.boxes[other], 0, 0)
  }

  found
}

fn distinct(take all: List<Ratio>) -> List<Ratio> {
  claim is_rising(result)
  claim every x in old all { is_cut(result, x.value()) }

  ratio.sort(edit all)
  spec in_order = all
  var cuts = List<Ratio>()
  for done, x in take all {
    invariant every seen in in_order[..done] { is_cut(cuts, seen.value()) }
    invariant cuts.size == 0 or every later in done..in_order.size {
      at_most(cuts[cuts.size - 1].value(), in_order[later].value())
    }

    if cuts.is_empty() or cuts[cuts.size - 1].is_below(x) { cuts.push(x) }
  }

  cuts
}

// Sides that meet in any other way than by crossing do so at a corner, which has its own cut.
fn crossing_x(a: Segment, b: Segment) -> Ratio? {
  claim if do_cross(a, b) { result is some(x) and x.value() == meeting_x(a, b) }

  if not (has_ends_on_both_sides(a, b) and has_ends_on_both_sides(b, a)) { return none }
  share = Ratio(b.start.minus(a.start).cross(b.direction()), a.direction().cross(b.direction()))
  proof share_leads_to_meeting(a, b, share.value())
  share.times(a.direction().x).plus(a.start.x)
}

fn has_ends_on_both_sides(segment: Segment, line: Segment) -> Bool {
  claim result == is_split_by(segment, line)

  start_side = geometry.turn(line.start, line.end, segment.start).sign()
  end_side = geometry.turn(line.start, line.end, segment.end).sign()
  start_side * end_side < 0
}

// Positive if the point is to the left of the line.
spec fn side_of(line: Segment, point: Point) -> Int {
  line.run() * (point.y.value() - line.start.y.value())
    - line.rise() * (point.x.value() - line.start.x.value())
}

spec fn are_opposite(p: Int, q: Int) -> Bool { p < 0 < q or q < 0 < p }

spec fn is_split_by(segment: Segment, line: Segment) -> Bool {
  are_opposite(side_of(line, segment.start), side_of(line, segment.end))
}

pub spec fn do_cross(a: Segment, b: Segment) -> Bool {
  opaque
  is_split_by(a, b) and is_split_by(b, a)
}

// At any x, the line of `b` is (lead + gain * x) / (a.run() * b.run()) above the line of `a`.
spec fn lead(a: Segment, b: Segment) -> Int { intercept(b) * a.run() - intercept(a) * b.run() }

spec fn gain(a: Segment, b: Segment) -> Int { a.run() * b.rise() - a.rise() * b.run() }

spec fn intercept(side: Segment) -> Int {
  side.start.y.value() * side.run() - side.start.x.value() * side.rise()
}

pub spec fn meeting_x(a: Segment, b: Segment) -> Fraction {
  opaque
  ratio.fraction(-lead(a, b), gain(a, b))
}
