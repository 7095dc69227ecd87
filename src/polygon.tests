import random
import ./model { Shape }
import ./sample_shapes { grid_point, point, polygon_of }

const square = "(0 0, 10 0, 10 10, 0 10, 0 0)"

fn is_accepted(rings: Shape) -> Bool {
  _ = polygon_of(model.rings_text(rings)) catch Flaw(_) { return false }
  true
}

test "either direction, repeated points and straight corners are well formed" {
  expect polygon_of("(0 0, 0 10, 10 10, 10 0, 0 0)").sides.size == 4
  expect polygon_of("(0 0, 0 0, 5 0, 10 0, 10 0, 0 10, 0 0, 0.0 -0)").sides.size == 4
}

test "a ring has to be closed and have three corners" {
  expect polygon_of("(0 0, 10 0, 10 10, 0 {each("10", "1e-40")})") fails Flaw.not_closed(_)
  expect polygon_of(
    each("(1 1)", "(1 1, 1 1, 1 1, 1 1)", "(0 0, 5 5, 0 0)")
  ) fails Flaw.too_few_corners(_)
}

test "a ring may not meet itself" {
  bow_tie = "(0 0, 10 10, 10 0, 0 10, 0 0)"
  flat = "(0 0, 5 5, 10 10, 0 0)"
  spike = "(0 0, 10 0, 15 0, 10 0, 0 10, 0 0)"
  pinched = "(0 0, 10 0, 10 10, 5 0, 0 10, 0 0)"
  twice_around = "(0 0, 10 0, 0 10, 0 0, 10 0, 0 10, 0 0)"
  expect polygon_of(each(bow_tie, flat, spike, pinched, twice_around)) fails Flaw.touches_itself(
    _, _,
  )
}

test "a hole has to be strictly inside the area" {
  hole = "(2 2, 8 2, 8 8, 2 8, 2 2)"
  expect polygon_of("{square}, {hole}, (3 9, 4 9, 4 9.5, 3 9)").sides.size == 11
  expect polygon_of("{square}, (20 0, 30 0, 20 5, 20 0)") fails Flaw.misplaced_hole(_)
  expect polygon_of("{hole}, {square}") fails Flaw.misplaced_hole(_)
  expect polygon_of("{square}, {hole}, (4 4, 6 4, 4 6, 4 4)") fails Flaw.misplaced_hole(_)
  expect polygon_of("{square}, (0 5, 5 4, 5 6, 0 5)") fails Flaw.touches_itself(_, _)
}

test "a hole isn't enclosed" {
  frame = polygon_of("{square}, (2 2, 8 2, 8 8, 2 8, 2 2)")
  expect frame.encloses(point(each(1, 2, 8), each(1, 9)))
  expect not frame.encloses(point(5, 5))
}

test "the model agrees on which rings are well formed" (seed: u64) {
  var rng = random.new(seed)
  ring = model.random_corners(edit rng, each(1..8))
  expect is_accepted([ring]) == model.is_simple(ring)
}

// Keeps each hole that fits, so that the later ones may land inside or around the earlier ones.
test "the model agrees on which holes are misplaced" (seed: u64) {
  var rng = random.new(seed), shape = model.random_shape(edit rng)
  for _ in 0..40 {
    size = 1 + rng.below(6)
    hole = model.random_huddle(edit rng, 3, size)
    for rings in [[hole] + shape, shape + [hole]] {
      expect is_accepted(rings) == model.is_well_formed(rings)
    }

    if model.is_well_formed(shape + [hole]) { shape.push(hole) }
  }
}

// Rings nest too rarely at random, so this tries every order of some that do.
test "the model agrees on every arrangement of nested rings" {
  squares = [(0, 8), (1, 7), (2, 5), (3, 4), (5, 6)].map(((low, high)) => model.square(low, high))
  shape = List.filled_by(each(2..5), _ => squares[each(0..5)])
  expect is_accepted(shape) == model.is_well_formed(shape)
}

test "the model agrees on which points are enclosed" (seed: u64) {
  var rng = random.new(seed)
  shape = model.random_shape(edit rng)
  polygon = polygon_of(model.rings_text(shape))
  for spot in model.random_corners(edit rng, 30) {
    if model.border(shape).any(side => model.is_point_within(spot, side, 0)) { continue }
    expect polygon.encloses(grid_point(spot)) == model.is_inside(shape, spot.x, spot.y, 1)
  }
}
