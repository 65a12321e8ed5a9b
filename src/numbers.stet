// How fractions are written for people.
import big { Integer }

// A fraction as the claims see it, with no limit on its size.
pub spec data Ratio { top: Int, bottom: Int }

pub spec fn Ratio.text(self) -> [u8] {
  if @bottom == 1 {
    signed_decimal(@top)
  } else {
    signed_decimal(@top) + ['/'] + signed_decimal(@bottom)
  }
}

// The text is a whole number or a fraction that equals numerator / denominator.
pub spec fn says_exactly(text: [u8], numerator: Int, denominator: Int) -> Bool {
  any written: Ratio {
    text == written.text()
      and written.bottom > 0
      and written.top * denominator == numerator * written.bottom
  }
}

pub spec data Thousandths { count: Int }

pub spec fn Thousandths.text(self) -> [u8] {
  size = max(@count, -@count)
  (if @count < 0 { "-".bytes } else { [] })
    + signed_decimal(size / 1000)
    + ['.']
    + zero_padded(size % 1000, 3)
}

// The text has three decimal places, and is within half a thousandth of numerator / denominator.
pub spec fn says_nearly(text: [u8], numerator: Int, denominator: Int) -> Bool {
  any written: Thousandths {
    text == written.text()
      and -denominator <= 2 * (written.count * denominator - 1000 * numerator) <= denominator
  }
}

// Writes a fraction in lowest terms, as in "-12/5" or "3".
pub fn fraction(numerator: Integer, denominator: Integer) -> Text {
  require denominator.sign() > 0
  claim says_exactly(result.bytes, numerator.value(), denominator.value())

  common = numerator.magnitude.gcd(denominator.magnitude).to_integer()
  (top, bottom) = (exact_quotient(numerator, common), exact_quotient(denominator, common))
  text = if bottom.to_int() == 1 { "{top}" } else { "{top}/{bottom}" }
  spec written = Ratio { top: top.value(), bottom: bottom.value() }
  prove text.bytes == written.text()
  text
}

// The library's gcd is only tested, so this checks that nothing is left over.
fn exact_quotient(dividend: Integer, factor: Integer) -> Integer {
  claim result.value() * factor.value() == dividend.value()

  division = dividend.div_rem_truncated(factor) else panic("a common factor isn't zero")
  if not division.remainder.is_zero() { panic("a common factor leaves no remainder") }
  division.quotient
}

// Writes a fraction to the nearest thousandth, as in "-2.400".
pub fn rounded(numerator: Integer, denominator: Integer) -> Text {
  require denominator.sign() > 0
  claim says_nearly(result.bytes, numerator.value(), denominator.value())

  thousandths = numerator.mul_int(1000).div_rounded(denominator, :half_even)
    else panic("the denominator is positive")
  split = thousandths.abs().div_rem_floor(Integer.from_int(1000)) else panic("1000 isn't zero")
  places = split.remainder.to_int() else panic("the remainder is below 1000")
  text = "{if thousandths.negative { "-" } else { "" }}{split.quotient}.{places.zero_pad(3)}"
  spec written = Thousandths { count: thousandths.value() }
  prove text.bytes == written.text()
  text
}
