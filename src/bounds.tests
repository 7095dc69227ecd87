import ./length
import ./sample_shapes { dot, point }

fn on_diagonal(x: Str) -> Segment { dot(point(x, x)) }

test "the largest numbers that can be read fit in a box" {
  largest = "{"9".repeat(15)}.{"9".repeat(40)}"
  box = Bounds.around(on_diagonal("{each("", "-")}{largest}"), length.parse(largest))
  expect box.overlaps(Bounds.of_segment(on_diagonal("0")))
}

test "a box leaves out what's plainly beyond reach" {
  box = Bounds.around(on_diagonal("-1"), length.parse("2"))
  expect box.overlaps(Bounds.of_segment(on_diagonal(each("-3", "1"))))
  expect not box.overlaps(Bounds.of_segment(on_diagonal(each("-3.01", "1.01"))))
}
