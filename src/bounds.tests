import ./length

fn dot(x: Str) -> Segment {
  point = Point { x: length.parse(x), y: length.parse(x) }
  Segment { start: point, end: point }
}

test "the largest numbers that can be read fit in a box" {
  largest = "{"9".repeat(15)}.{"9".repeat(40)}"
  box = Bounds.around(dot("{each("", "-")}{largest}"), length.parse(largest))
  expect box.overlaps(Bounds.of_segment(dot("0")))
}

test "a box leaves out what's plainly beyond reach" {
  box = Bounds.around(dot("-1"), length.parse("2"))
  expect box.overlaps(Bounds.of_segment(dot(each("-3", "1"))))
  expect not box.overlaps(Bounds.of_segment(dot(each("-3.01", "1.01"))))
}
