import ./testing/builder
import ./testing/geometry

fn both(numerator: Int, denominator: Int) -> Text {
  (top, bottom) = (Integer.from_int(numerator), Integer.from_int(denominator))
  "{fraction(top, bottom)} {rounded(top, bottom)}"
}

expect both(0, 25) == "0 0.000"
expect both(-75, 25) == "-3 -3.000"
expect both(-60, 25) == "-12/5 -2.400"
expect both(2, 13) == "2/13 0.154"
expect both(-1, 13) == "-1/13 -0.077"
expect both(-1, 4225) == "-1/4225 0.000"
expect both(4224, 4225) == "4224/4225 1.000"
expect both(Int.max_value(), 5) == "9223372036854775807/5 1844674407370955161.400"

test "a fraction keeps its value, and is in lowest terms" (numerator: i32, below: u16) {
  denominator = Int(below) + 1
  text = fraction(Integer.from_int(numerator), Integer.from_int(denominator))
  (top_text, bottom_text) = text.cut('/')
  top = top_text.to_int() else panic("not a number")
  bottom = (bottom_text else "1").to_int() else panic("not a number")
  expect top * denominator == bottom * numerator
  expect bottom > 0 and top.gcd(bottom) == 1
}

test "a decimal is the nearest thousandth, and reads back" (numerator: Int, below: u32, shift: u8) {
  top = Integer.from_int(numerator).shl(shift / 2)
  bottom = Integer.from_int(Int(below) + 1)
  builder.expect_nearest(rounded(top, bottom), geometry.ratio(top, bottom))
}

test "decimals are right on both sides of zero, and where they carry" {
  bottom = Integer.from_int(each(1997, 2000, 2003))
  for numerator in -2100..=2100 {
    top = Integer.from_int(numerator)
    builder.expect_nearest(rounded(top, bottom), geometry.ratio(top, bottom))
  }
}
