// Exact coordinates and distances. Each is a whole number of 10^-40 map units, which holds every
// number that the files may contain, so nothing is rounded on the way in.
import big { Integer }

const max_whole_digits = 15
const places = 40

pub table Misfit | message: Str {
  not_a_number   | "isn't a number"
  too_large      | "has more than 15 digits before the point"
  too_precise    | "has more than 40 digits after the point"
}

// Reads a number such as 12, -0.5 or 6.1e-17.
pub fn parse(text: Str) -> Integer {
  lowered = text.lower_ascii()
  (mantissa, exponent_text) = lowered.cut('e')
  exponent = (exponent_text else "0").to_int() else fail Misfit.not_a_number
  is_negative = mantissa.starts_with("-")
  (whole, fraction) = (mantissa.strip_prefix("-") else mantissa.trim_prefix("+")).cut('.')
  digits = "{whole}{fraction else ""}"
  if digits.is_empty() or not digits.bytes.all(byte => byte.is_digit()) { fail Misfit.not_a_number }

  significant = digits.trim_chars("0")
  if significant.is_empty() { return zero() }

  // The number is 0.SIGNIFICANT times ten to this power.
  power = i128(exponent) + whole.size - digits.skip(0, "0")
  if power > max_whole_digits { fail Misfit.too_large }
  zeros = power + places - significant.size
  if zeros < 0 { fail Misfit.too_precise }

  units = Integer.parse_decimal(significant + "0".repeat(Int(zeros)))
    else panic("the digits were checked")
  if is_negative { units.neg() } else { units }
}

pub type Distance = Integer where not it.negative

pub fn zero() -> Distance { Integer.from_int(0) }

// Reads a number of 0 or more.
pub fn parse_distance(text: Str) -> Distance? {
  number = parse(text) catch _ { return none }
  Distance.of(number)
}

// Rounds to a thousandth of a map unit. This is only for showing a place to a person.
pub fn rough(length: Integer) -> Integer {
  step = Integer.from_int(10).pow(places - 3)
  (length.div_rounded(step, :half_even) else panic("the step isn't zero")).mul(step)
}

// Writes a length in map units, with no exponent and no needless zeros.
pub fn text(length: Integer) -> Text {
  digits = length.abs().decimal().pad_start(places + 1, '0')
  point = digits.size - places
  sign = if length.negative { "-" } else { "" }
  "{sign}{digits[..point]}.{digits[point..]}".without_trailing_zeros()
}
