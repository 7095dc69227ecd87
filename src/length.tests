fn reread(number: Str) -> Text { text(parse(number)) }

test "each way of writing a number gives its exact value" {
  expect parse("1") == Integer.from_int(10).pow(40)
  expect parse("-1e-40") == Integer.from_int(-1)
  expect reread(each("120", "+120", "0120.00", "120.", "1.2e2", "1.2E+2", ".012e4")) == "120"
  expect reread(each("0", "-0", "0.000", "0e999999")) == "0"
  expect reread("-0.05") == "-0.05"
  expect reread("1.2246467991473532e-16") == "0.00000000000000012246467991473532"
}

test "the longest numbers keep every digit" {
  longest = "{each("", "-")}{"9".repeat(15)}.{"9".repeat(40)}"
  expect reread(longest) == longest
}

test "a number that can't be held exactly is refused, and not rounded" {
  expect parse(each("1000000000000000", "-1e15", "10e9223372036854775807")) fails Misfit.too_large
  expect parse(
    each("1e-41", "1.{"0".repeat(40)}1", ".01e-9223372036854775808")
  ) fails Misfit.too_precise
}

test "anything else is refused" {
  word = each("", "-", ".", "e1", "1e", "1e1.5", "--1", "-+1", "1.2.3", "1,5", "NaN", "inf", "2 m")
  expect parse(word) fails Misfit.not_a_number
}

type Exponent = Int where -40 <= it <= 5

test "a number's digits and exponent give its value" (digits: i32, exponent: Exponent) {
  expect parse("{digits}e{exponent}") == Integer.from_int(10).pow(40 + exponent).mul_int(digits)
}
