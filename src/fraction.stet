// A part of the whole, which is kept exact until it's written, so that it's only rounded once.

pub data Fraction { numerator: i128, denominator: i128 } where denominator > 0

// This is for lengths in the picture, and never for a number that's shown.
pub fn Fraction.to_float(self) -> F64 { F64(@numerator) / F64(@denominator) }

// The fraction's distance from zero, to the nearest 1 / `scale`, with halves going up. It comes as
// the wholes and the rest, since their sum in those units may be too large for an i128.
pub fn Fraction.rounded(self, scale: Int) -> (i128, i128) {
  require scale > 0
  spec exact = max(@numerator, -@numerator) * scale
  spec steps = result.0 * scale + result.1
  claim result.0 >= 0 and 0 <= result.1 < scale
  claim (2 * steps - 1) * @denominator <= 2 * exact < (2 * steps + 1) * @denominator

  size = @numerator.abs()
  wholes = size / @denominator
  rest = (size % @denominator).mul_div(scale, @denominator, :half_up)
    else panic("a remainder is less than a whole")
  spec left_over = size % @denominator
  prove (2 * rest - 1) * @denominator <= 2 * left_over * scale < (2 * rest + 1) * @denominator
  if rest == scale { (wholes + 1, 0) } else { (wholes, rest) }
}

// Whether the fraction is nearer to zero than 1 / `scale` is.
pub fn Fraction.is_under_one_in(self, scale: Int) -> Bool {
  require scale > 0
  claim result == (max(@numerator, -@numerator) * scale < @denominator)

  @numerator.abs() <= (@denominator - 1) / scale
}
