// Exact fractions, for the places where sides cross. They aren't reduced, so use `compare`, not ==.
import big { Integer }

pub type Ratio { top: Integer, bottom: Integer }
  claim @bottom.value() > 0

pub fn Ratio.new(take top: Integer, take bottom: Integer) -> Ratio {
  require not bottom.is_zero()

  if bottom.negative {
    Ratio { top: top.neg(), bottom: bottom.neg() }
  } else {
    Ratio { top, bottom }
  }
}

pub fn Ratio.whole(take number: Integer) -> Ratio {
  Ratio { top: number, bottom: Integer.from_int(1) }
}

pub fn Ratio.compare(self, other: Ratio) -> Int {
  @top.mul(other.bottom).compare(other.top.mul(@bottom))
}

pub fn Ratio.is_below(self, other: Ratio) -> Bool { @compare(other) < 0 }

pub fn Ratio.plus(self, number: Integer) -> Ratio { Ratio(@top.add(number.mul(@bottom)), @bottom) }

pub fn Ratio.times(self, number: Integer) -> Ratio { Ratio(@top.mul(number), @bottom) }

pub fn Ratio.over(self, number: Integer) -> Ratio { Ratio(@top, @bottom.mul(number)) }

pub fn Ratio.halfway_to(self, other: Ratio) -> Ratio {
  Ratio(@top.mul(other.bottom).add(other.top.mul(@bottom)), @bottom.mul(other.bottom).mul_int(2))
}

pub fn Ratio.floor(self) -> Integer {
  (@top.div_rem_floor(@bottom) else panic("the bottom is positive")).quotient
}
