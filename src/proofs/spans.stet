// Why pairing the sorted heights gives the stretches that have an odd number of them below.
part of spans

spec fn count_up_to(heights: [Ratio], y: Fraction) -> Int {
  heights.count(height => at_most(height.value(), y))
}

proof fn pairs_have_odd_counts(heights: [Ratio], pairs: [Span], y: Fraction) {
  require ratio.is_in_order(heights), heights.size == 2 * pairs.size
  require every at, pair in pairs {
    pair.low == heights[2 * at] and pair.high == heights[2 * at + 1]
  }

  claim have(pairs, y) == (count_up_to(heights, y) % 2 == 1)

  below = count_up_to(heights, y)
  ratio.small_ones_lead(heights, y)
  prove if below % 2 == 1 { pairs[below / 2].has(y) }
}

proof fn height_is_start_plus_climb(side: Segment, x: Fraction, climb: Fraction) {
  require side.run() != 0
  require climb == ratio.fraction(
    (x.top - side.start.x.value() * x.bottom) * side.rise(),
    x.bottom * side.run(),
  )
  claim side.height(x).top == climb.top + side.start.y.value() * climb.bottom
  claim side.height(x).bottom == climb.bottom
}
