part of report

// What the printed words mean.

spec fn pair_text(x: [u8], y: [u8]) -> [u8] { "(".bytes + x + ", ".bytes + y + ")".bytes }

// The numbers that are printed for a position. The last two are left out unless has_decimals.
spec data Numerals { x: [u8], y: [u8], has_decimals: Bool, about_x: [u8], about_y: [u8] }

spec fn Numerals.text(self) -> [u8] {
  pair_text(@x, @y)
    + if @has_decimals { ", about ".bytes + pair_text(@about_x, @about_y) } else { [] }
}

spec fn says_position(text: [u8], at: Position) -> Bool {
  any numerals: Numerals {
    text == numerals.text()
      and says_exactly(numerals.x, at.x, at.over)
      and says_exactly(numerals.y, at.y, at.over)
      and (not numerals.has_decimals
        or (says_nearly(numerals.about_x, at.x, at.over)
          and says_nearly(numerals.about_y, at.y, at.over)))
  }
}

// The numbers that are printed for a turn. No claim says that the degrees are right.
spec data TurnNumerals { degrees: [u8], cos: [u8], sin: [u8] }

spec fn TurnNumerals.text(self) -> [u8] {
  "about ".bytes + @degrees + " degrees (cos ".bytes + @cos + ", sin ".bytes + @sin + ")".bytes
}

spec fn says_turn(text: [u8], cos: Int, sin: Int, over: Int) -> Bool {
  (text == "0 degrees".bytes and cos == over and sin == 0)
    or (text == "90 degrees".bytes and cos == 0 and sin == over)
    or (text == "180 degrees".bytes and cos == -over and sin == 0)
    or (text == "270 degrees".bytes and cos == 0 and sin == -over)
    or any numerals: TurnNumerals {
      text == numerals.text()
        and says_exactly(numerals.cos, cos, over)
        and says_exactly(numerals.sin, sin, over)
    }
}
