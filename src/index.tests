import random

fn random_box(edit rng: random.Rng) -> Bounds {
  (left, bottom) = (rng.below(100) - 50, rng.below(100) - 50)
  Bounds { left, right: left + rng.below(20), bottom, top: bottom + rng.below(20) }
}

test "the index finds each overlapping box once, and no others" (seed: u64) {
  var rng = random.new(seed), boxes = List<Bounds>()
  for _ in 0..each(0, 1, 8, 9, 64, 65, 600) { boxes.push(random_box(edit rng)) }
  query = random_box(edit rng)
  positions = List<Size>.filled_by(boxes.size, at => at)
  expect Index(boxes).find(query).sorted() == positions.filter(at => boxes[at].overlaps(query))
}
