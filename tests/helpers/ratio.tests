// Fractions for the slow models, which share nothing with the package's.

import big { Integer }

pub data Ratio { top: Integer, bottom: Integer }

pub Ratio is Shown {
  fn text(self) -> Text { "({@top}/{@bottom})" }
}

pub fn Ratio.new(top: Int, bottom: Int = 1) -> Ratio {
  require bottom > 0

  reduced(Integer.from_int(top), Integer.from_int(bottom))
}

pub fn Ratio.is_zero(self) -> Bool { @top.is_zero() }

pub fn Ratio.neg(self) -> Ratio { Ratio { top: @top.neg(), bottom: @bottom } }

pub fn Ratio.add(self, other: Ratio) -> Ratio {
  reduced(@top.mul(other.bottom).add(other.top.mul(@bottom)), @bottom.mul(other.bottom))
}

pub fn Ratio.mul(self, other: Ratio) -> Ratio {
  reduced(@top.mul(other.top), @bottom.mul(other.bottom))
}

fn reduced(top: Integer, bottom: Integer) -> Ratio {
  common = top.magnitude.gcd(bottom.magnitude).to_integer()
  Ratio { top: divided(top, common), bottom: divided(bottom, common) }
}

fn divided(number: Integer, divisor: Integer) -> Integer {
  number.div_rem_floor(divisor)?.quotient else panic("the bottom isn't 0")
}
