// How fractions are written for people.
import big { Integer }

// Writes a fraction in lowest terms, as in "-12/5" or "3".
pub fn fraction(numerator: Integer, denominator: Integer) -> Text {
  require denominator.sign() > 0

  common = numerator.magnitude.gcd(denominator.magnitude).to_integer()
  (top, bottom) = (quotient(numerator, common), quotient(denominator, common))
  if bottom.to_int() == 1 { "{top}" } else { "{top}/{bottom}" }
}

// Writes a fraction to the nearest thousandth, as in "-2.400".
pub fn rounded(numerator: Integer, denominator: Integer) -> Text {
  require denominator.sign() > 0

  thousandths = quotient(numerator.mul_int(1000), denominator)
  digits = "{thousandths.abs()}".pad_start(4, '0')
  point = digits.size - 3
  "{if thousandths.negative { "-" } else { "" }}{digits[..point]}.{digits[point..]}"
}

fn quotient(dividend: Integer, divisor: Integer) -> Integer {
  dividend.div_rounded(divisor, :half_even) else panic("the divisor is positive")
}
