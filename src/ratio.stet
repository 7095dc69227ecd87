// Exact fractions, for the places where sides cross. They aren't reduced, so use `compare`, not ==.
part proofs/ratio

import big { Integer }

// Any rational number, for claims. It isn't reduced either.
pub spec data Fraction { top: Int, bottom: Int } where bottom > 0

// Dividing by 0 gives 0, so that claims needn't rule it out.
pub spec fn fraction(top: Int, bottom: Int) -> Fraction {
  if bottom > 0 {
    Fraction { top, bottom }
  } else if bottom < 0 {
    Fraction { top: -top, bottom: -bottom }
  } else {
    whole(0)
  }
}

pub spec fn whole(number: Int) -> Fraction { Fraction { top: number, bottom: 1 } }

pub spec fn less(a: Fraction, b: Fraction) -> Bool {
  opaque
  a.top * b.bottom < b.top * a.bottom
}

pub spec fn at_most(a: Fraction, b: Fraction) -> Bool { not less(b, a) }

pub spec fn same(a: Fraction, b: Fraction) -> Bool { at_most(a, b) and at_most(b, a) }

pub spec fn rounds_down_to(x: Fraction, number: Int) -> Bool {
  at_most(whole(number), x) and less(x, whole(number + 1))
}

// A proof about sorting has to know that comparing can't run out of room, so sizes have a limit.
// The longest coordinates lead to fractions of under 50 limbs.
const max_limbs = 1000

pub type Ratio { top: Integer, bottom: Integer }
  where top.magnitude.limbs.size <= max_limbs and bottom.magnitude.limbs.size <= max_limbs
  claim @bottom.value() > 0

pub spec fn Ratio.value(self) -> Fraction {
  Fraction { top: @top.value(), bottom: @bottom.value() }
}

pub fn Ratio.new(take top: Integer, take bottom: Integer) -> Ratio {
  require not bottom.is_zero()
  claim result.value() == fraction((old top).value(), (old bottom).value())

  if bottom.negative {
    Ratio { top: top.neg(), bottom: bottom.neg() }
  } else {
    Ratio { top, bottom }
  }
}

pub fn Ratio.whole(take number: Integer) -> Ratio {
  claim result.value() == whole((old number).value())

  Ratio { top: number, bottom: Integer.from_int(1) }
}

pub fn Ratio.compare(self, other: Ratio) -> Int {
  @top.mul(other.bottom).compare(other.top.mul(@bottom))
}

pub fn Ratio.is_below(self, other: Ratio) -> Bool {
  claim result == less(@value(), other.value())

  @compare(other) < 0
}

pub fn Ratio.plus(self, number: Integer) -> Ratio {
  claim result.value().top == @value().top + number.value() * @value().bottom
  claim result.value().bottom == @value().bottom

  Ratio(@top.add(number.mul(@bottom)), @bottom)
}

pub fn Ratio.times(self, number: Integer) -> Ratio {
  claim result.value().top == @value().top * number.value()
  claim result.value().bottom == @value().bottom

  Ratio(@top.mul(number), @bottom)
}

pub fn Ratio.over(self, number: Integer) -> Ratio {
  claim number.value() != 0
  claim result.value() == fraction(@value().top, @value().bottom * number.value())

  Ratio(@top, @bottom.mul(number))
}

pub fn Ratio.halfway_to(self, other: Ratio) -> Ratio {
  claim if less(@value(), other.value()) {
    less(@value(), result.value()) and less(result.value(), other.value())
  }

  proof middle_is_between(@value(), other.value())
  Ratio(@top.mul(other.bottom).add(other.top.mul(@bottom)), @bottom.mul(other.bottom).mul_int(2))
}

pub fn Ratio.floor(self) -> Integer {
  claim rounds_down_to(@value(), result.value())

  (@top.div_rem_floor(@bottom) else panic("the bottom is positive")).quotient
}

// Sorts from the least to the greatest.
pub fn sort(edit ratios: List<Ratio>) {
  claim is_permutation(ratios, old ratios)
  claim is_in_order(ratios)

  ratios.sort_with((a, b) => a.is_below(b))
}

pub spec fn is_in_order(ratios: [Ratio]) -> Bool {
  every later in 0..ratios.size {
    every earlier in 0..later { at_most(ratios[earlier].value(), ratios[later].value()) }
  }
}
