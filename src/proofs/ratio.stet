// Why fractions are ordered as other numbers are.
part of ratio

pub proof fn less_goes_one_way(a: Fraction, b: Fraction) {
  about less(a, b)
  claim not (less(a, b) and less(b, a))
}

// Every chain of `less` and `at_most` follows from this one.
pub proof fn order_chains(a: Fraction, b: Fraction, c: Fraction) {
  about less(a, b), less(b, c)
  claim if less(a, c) { less(a, b) or less(b, c) }
  claim if less(a, b) and less(b, c) { less(a, c) }
  claim if less(a, b) and at_most(b, c) { less(a, c) }
  claim if at_most(a, b) and less(b, c) { less(a, c) }
}

pub proof fn on_common_bottom(a: Fraction, b: Fraction, scale: Int) {
  require scale > 0
  claim less(a, b) == (a.top * b.bottom * scale < b.top * a.bottom * scale)
  claim less(b, a) == (a.top * b.bottom * scale > b.top * a.bottom * scale)
}

proof fn middle_is_between(a: Fraction, b: Fraction) {
  spec middle = fraction(a.top * b.bottom + b.top * a.bottom, a.bottom * b.bottom * 2)
  claim if less(a, b) { less(a, middle) and less(middle, b) }
}

pub proof fn can_be_sorted<T: Exact>(items: [T], key: fn(T) -> Fraction) {
  claim is_strict_weak_order(items, (a, b) => less(key(a), key(b)))
}

pub proof fn floor_decides(x: Fraction, floor: Int, number: Int) {
  require rounds_down_to(x, floor)
  claim less(x, whole(number)) == (floor < number)
}

// In a sorted list, the numbers that are at most `limit` come first.
pub proof fn small_ones_lead(ratios: [Ratio], limit: Fraction) {
  require is_in_order(ratios)
  claim every at, each in ratios {
    at_most(each.value(), limit) == (at < ratios.count(other => at_most(other.value(), limit)))
  }

  decreases ratios.size

  if ratios.last() is some(last) {
    rest = ratios[..ratios.size - 1]
    small_ones_lead(rest, limit)
  }
}

pub proof fn wholes_keep_order(a: Int, b: Int) {
  claim less(whole(a), whole(b)) == (a < b) and less(whole(b), whole(a)) == (b < a)
}

pub proof fn wider_range_holds(x: Fraction, low: Int, high: Int, lower: Int, higher: Int) {
  require at_most(whole(low), x), at_most(x, whole(high)), lower <= low, high < higher
  claim at_most(whole(lower), x) and less(x, whole(higher))
}
