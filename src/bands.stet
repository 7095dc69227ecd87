// Estimates what strips would cost, and where to halve a window instead. No verdict depends on it.
import ./bounds { Bounds }
import ./polygon { Polygon }

// Halving a window costs about as much as finding this many heights for each of its sides.
const heights_per_side = 16

// A shape that's in both halves keeps about this many heights in each strip, however it's
// simplified.
const heights_per_shape = 4

// `column` has the boxes of the sides that are in, above or below the window.
pub type Survey {
  window: Bounds,
  column: List<Bounds> = [],
  side_count: Int = 0,
  shapes_in_both_halves: Int = 0,
}

pub fn Survey.new(window: Bounds) -> Survey { Survey { window } }

pub fn Survey.add(edit self, shape: Polygon) {
  whole_height = Bounds { ..@window, bottom: Int.min_value(), top: Int.max_value() }
  for at in shape.index.find(whole_height) { @column.push(shape.index.boxes[at]) }
  @side_count += shape.sides.size
  if crosses(shape.index.extent, @level(4)) { @shapes_in_both_halves += 1 }
}

// Each side in the window starts a strip, and each side in the column has a height in every strip
// that it spans. Simplifying the shapes visits all of their sides once.
pub fn Survey.is_crowded(self) -> Bool {
  cuts = @inside().map(box => box.left).sorted()
  heights = @column.sum(
    box => cuts.partition_point(x => x <= box.right) - cuts.partition_point(x => x < box.left)
  )
  heights
    > cuts.size * (heights_per_side + heights_per_shape * @shapes_in_both_halves) + @side_count
}

// Returns the top row of the lower half, unless halving wouldn't help. A side that crosses the
// level is in both halves, so few may.
pub fn Survey.level_to_halve_at(self) -> Int? {
  if @window.top <= @window.bottom or not @is_crowded() { return none }
  inside = @inside()
  levels = [4, 3, 5].map(eighths => @level(eighths))
  levels.first_where(level => inside.count(box => crosses(box, level)) <= inside.size / 4)
}

fn Survey.inside(self) -> List<Bounds> { @column.filter(box => box.overlaps(@window)) }

fn Survey.level(self, eighths: Int) -> Int {
  @window.bottom + (@window.top - @window.bottom) / 8 * eighths
}

fn crosses(box: Bounds, level: Int) -> Bool { box.bottom <= level < box.top }
