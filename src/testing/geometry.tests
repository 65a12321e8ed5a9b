// Geometry for the tests, in fractions of any size. It shares no code with the program's.
import big { Integer }
import ./cases { Circle }

// This is in lowest terms, with a positive bottom, so == compares values.
pub data Fraction { top: Integer, bottom: Integer }

pub fn ratio(top: Integer, bottom: Integer) -> Fraction {
  common = Integer.from_sign_and_magnitude(bottom.negative, top.magnitude.gcd(bottom.magnitude))
  Fraction { top: exact_quotient(top, common), bottom: exact_quotient(bottom, common) }
}

fn exact_quotient(dividend: Integer, divisor: Integer) -> Integer {
  (dividend.div_rem_truncated(divisor) else panic("divided by zero")).quotient
}

pub fn whole(n: Int) -> Fraction {
  Fraction { top: Integer.from_int(n), bottom: Integer.from_int(1) }
}

pub fn Fraction.plus(self, other: Fraction) -> Fraction {
  ratio(@top.mul(other.bottom).add(other.top.mul(@bottom)), @bottom.mul(other.bottom))
}

pub fn Fraction.minus(self, other: Fraction) -> Fraction {
  @plus(Fraction { top: other.top.neg(), bottom: other.bottom })
}

pub fn Fraction.times(self, other: Fraction) -> Fraction {
  ratio(@top.mul(other.top), @bottom.mul(other.bottom))
}

pub fn Fraction.over(self, other: Fraction) -> Fraction {
  ratio(@top.mul(other.bottom), @bottom.mul(other.top))
}

pub fn Fraction.squared(self) -> Fraction { Fraction { top: @top.pow(2), bottom: @bottom.pow(2) } }

pub fn Fraction.is_above(self, other: Fraction) -> Bool {
  @top.mul(other.bottom).compare(other.top.mul(@bottom)) > 0
}

pub data Mark { x: Fraction, y: Fraction }

pub fn center(hole: Circle) -> Mark { Mark { x: whole(hole.x), y: whole(hole.y) } }

pub data Laying { is_flipped: Bool, cos: Fraction, sin: Fraction, origin: Mark }

// As README.md says: flip the bracket, turn it counterclockwise, and move (0, 0) to the origin.
pub fn Laying.lay(self, hole: Circle) -> Mark {
  x = whole(hole.x).times(whole(if @is_flipped { -1 } else { 1 }))
  y = whole(hole.y)
  Mark {
    x: @cos.times(x).minus(@sin.times(y)).plus(@origin.x),
    y: @sin.times(x).plus(@cos.times(y)).plus(@origin.y),
  }
}

pub fn lines_up(at: Mark, millionths: Int, other: Circle, tolerance: Int) -> Bool {
  (millionths - other.millionths).abs() <= tolerance and at == center(other)
}

// Returns true if a hole at this mark neither touches nor overlaps the other.
pub fn is_apart_from(at: Mark, millionths: Int, other: Circle) -> Bool {
  // This is the inner loop of every test, so it doesn't put its fractions in lowest terms.
  (x, y) = (at.x, at.y)
  across = x.top.sub(x.bottom.mul_int(other.x)).mul(y.bottom)
  up = y.top.sub(y.bottom.mul_int(other.y)).mul(x.bottom)
  gap = Fraction { top: across.pow(2).add(up.pow(2)), bottom: x.bottom.mul(y.bottom).pow(2) }
  radii = Fraction {
    top: Integer.from_int(millionths).add_int(other.millionths),
    bottom: Integer.from_int(2_000_000),
  }

  gap.is_above(radii.squared())
}
