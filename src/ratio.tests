fn of(top: Int, bottom: Int) -> Ratio { Ratio(Integer.from_int(top), Integer.from_int(bottom)) }

test "fractions compare by value, whatever their signs" {
  expect of(1, 3).compare(of(-2, -6)) == 0
  expect of(1, -2).is_below(of(-1, 3))
  expect not of(1, 2).is_below(of(2, 4))
}

test "arithmetic is exact" {
  minus_two = Integer.from_int(-2)
  expect of(1, 3).plus(minus_two).compare(of(-5, 3)) == 0
  expect of(1, 3).times(minus_two).compare(of(-2, 3)) == 0
  expect of(1, 3).over(minus_two).compare(of(-1, 6)) == 0
  expect of(1, 3).halfway_to(of(1, 2)).compare(of(5, 12)) == 0
  expect of(-4, 3).floor() == minus_two
}
