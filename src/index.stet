// Finds the boxes that overlap a given one, without looking at them all.
part proofs/index

import ./bounds { Bounds }

const group_size = 8

spec fn is_rising(positions: [Int]) -> Bool {
  every later in 0..positions.size {
    every earlier in 0..later { positions[earlier] < positions[later] }
  }
}

pub spec fn has_no_repeats(positions: [Int]) -> Bool {
  every later in 0..positions.size {
    every earlier in 0..later { positions[earlier] != positions[later] }
  }
}

// Each box of the coarser layer surrounds one group of this layer's boxes.
type Layer { boxes: List<Bounds>, coarser: Box<Layer>? }
  claim if @coarser is some(above) {
    above.boxes.size == @boxes.size.ceil_div(group_size)
      and every at, box in @boxes { above.boxes[at / group_size].contains(box) }
  } else {
    @boxes.size <= group_size
  }

fn Layer.new(take boxes: List<Bounds>) -> Layer {
  claim result.boxes == old boxes

  if boxes.size <= group_size { return Layer { boxes, coarser: none } }
  groups = List.filled_by(
    boxes.size.ceil_div(group_size),
    group => Bounds.of_all(boxes[group * group_size..].first_items(group_size)),
  )
  Layer { boxes, coarser: Box.of(Layer.new(groups)) }
}

fn Layer.find(self, query: Bounds) -> List<Size> {
  claim every at in result { at < @boxes.size }
  claim every at, box in @boxes {
    if box.overlaps(query) { result.has(at) }
  }

  claim is_rising(result)

  groups: List<Size> = if @coarser is some(above) { above.find(query) } else { [0] }
  var found = List<Size>()
  for done, group in groups {
    invariant every at, box in @boxes {
      if box.overlaps(query) and groups[..done].has(at / group_size) { found.has(at) }
    }

    for at in group * group_size..min((group + 1) * group_size, @boxes.size) {
      invariant is_rising(found) and every seen in found { seen < at }
      invariant every seen in group * group_size..at {
        if @boxes[seen].overlaps(query) { found.has(seen) }
      }

      if @boxes[at].overlaps(query) { found.push(at) }
    }
  }

  found
}

pub type Index {
  pub readonly boxes: List<Bounds>,
  pub readonly extent: Bounds,
  order: List<Size>,  // The positions in `boxes`, arranged so that neighbors share a group.
  finest: Layer,
}
  claim every box in @boxes { @extent.contains(box) }
  claim @order.size == @finest.boxes.size
  claim every slot, at in @order { at < @boxes.size and @finest.boxes[slot] == @boxes[at] }
  claim every at in 0..@boxes.size { @order.has(at) }
  claim has_no_repeats(@order)

pub fn Index.new(take boxes: List<Bounds>) -> Index {
  claim result.boxes == old boxes

  var order = List<Size>.filled_by(boxes.size, at => at)
  order.sort_with((a, b) => comes_first_in_z_order(boxes[a], boxes[b]))
  finest = Layer.new(order.map(at => boxes[at]))
  Index { extent: Bounds.of_all(boxes), boxes, order, finest }
}

// Returns the positions in `boxes` of those that overlap the query, in no particular order.
pub fn Index.find(self, query: Bounds) -> List<Size> {
  claim every at in result { at < @boxes.size }
  claim every at, box in @boxes {
    if box.overlaps(query) { result.has(at) }
  }

  claim has_no_repeats(result)

  @finest.find(query).map(slot => @order[slot])
}

// Compares two corners on the axis where they differ in the higher bit. Only speed depends on this.
fn comes_first_in_z_order(a: Bounds, b: Bounds) -> Bool {
  x_bits = u64.wrap(a.left ^ b.left)
  y_bits = u64.wrap(a.bottom ^ b.bottom)
  if x_bits < y_bits and x_bits < (x_bits ^ y_bits) { a.bottom < b.bottom } else { a.left < b.left }
}
