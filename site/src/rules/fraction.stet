// Exact fractions, for shares of the link, rates and times.

pub type Fraction { pub readonly top: Size, pub readonly bottom: Size }
  claim @bottom > 0

// Returns `part / whole` in its lowest terms.
pub fn Fraction.new(part: Size, whole: Size) -> Fraction {
  require whole > 0
  claim result.top * whole == part * result.bottom

  common = part.gcd(whole)
  Fraction { top: part / common, bottom: whole / common }
}

pub fn Fraction.is_below(self, other: Fraction) -> Bool {
  @top * other.bottom < other.top * @bottom
}

// Gives "1/3", or "2" for a whole number.
pub fn Fraction.exact(self) -> Text {
  if @bottom == 1 { "{@top}" } else { "{@top}/{@bottom}" }
}

pub type Rounding = down | up

// Gives at most two decimal places. Rates are rounded down and gaps up, so that a figure which
// misses its limit never looks as if it met it.
pub fn Fraction.decimal(self, rounding: Rounding) -> Text {
  claim is_rounded(result, @top, @bottom, rounding)

  hundredths = match rounding {
    :down => @top * 100 / @bottom
    :up => (@top * 100).ceil_div(@bottom)
  }

  (whole, rest) = (hundredths / 100, hundredths % 100)
  if rest == 0 { return "{whole}" }
  if rest % 10 == 0 { "{whole}.{rest / 10}" } else { "{whole}.{rest.zero_pad(2)}" }
}

// The text reads as the nearest hundredth to `top / bottom`, on that side of it.
pub spec fn is_rounded(text: [u8], top: Int, bottom: Int, rounding: Rounding) -> Bool {
  hundredths_in(text) is some(shown) and match rounding {
    :down => shown * bottom <= 100 * top < (shown + 1) * bottom
    :up => (shown - 1) * bottom < 100 * top <= shown * bottom
  }
}

// Reads a number such as "4", "2.5" or "166.67".
spec fn hundredths_in(text: [u8]) -> Int? {
  (before, after) = text.cut('.')
  whole = 100 * try parsed_int(before)
  match after {
    none => whole
    some([tenths]) if tenths.is_digit() => whole + 10 * (Int(tenths) - 48)
    some([tenths, last]) if tenths.is_digit() and last.is_digit() =>
      whole + 10 * (Int(tenths) - 48) + Int(last) - 48
    else => none
  }
}

expect Fraction(24, 72).exact() == "1/3"
expect Fraction(72, 72).exact() == "1" and Fraction(0, 72).exact() == "0"
expect Fraction(500, 3).decimal(:down) == "166.66" and Fraction(500, 3).decimal(:up) == "166.67"
expect Fraction(5, 2).decimal(:up) == "2.5" and Fraction(41, 20).decimal(:up) == "2.05"
expect Fraction(8, 2).decimal(:up) == "4"
