// An exact number. No score is rounded until it's shown, so rounding can't decide a trophy.
//
// Use a Fraction for any one number, such as a race's points, a total or an average place. Two
// other types are built on it, each to keep numbers within an i128:
// - `credits.Points` is a boat's fractions for a whole season, written over one divisor. Totals and
//   discards then only add and compare whole numbers.
// - `figure.Figure` is a fraction and the scale that it's shown at. Only a Figure, or the `Gap`
//   between two, can be rounded.

// It needn't be in its lowest terms, so `==` can tell two equal numbers apart.
pub data Fraction { numerator: i128, divisor: i128 = 1 } where divisor >= 1

// For drawing and sorting. An exact half may come out on either side, so don't round this.
pub fn Fraction.to_float(self) -> F64 { F64(@numerator) / F64(@divisor) }

pub spec fn is_less(a: Fraction, b: Fraction) -> Bool {
  a.numerator * b.divisor < b.numerator * a.divisor
}

pub fn Fraction.is_under(self, other: Fraction) -> Bool {
  claim result == is_less(self, other)

  is_smaller(@numerator, @divisor, other.numerator, other.divisor)
}

// Whether a / b < c / d. Multiplying across could overflow, so this compares the whole parts, and
// then what's left of each, turned upside down.
fn is_smaller(a: i128, b: i128, c: i128, d: i128) -> Bool {
  proved require b > 0 and d > 0
  claim result == (a * d < c * b)

  (whole_a, whole_c) = (a.floor_div(b), c.floor_div(d))
  (rest_a, rest_c) = (a.floor_mod(b), c.floor_mod(d))
  prove a * d - c * b == (whole_a - whole_c) * b * d + rest_a * d - rest_c * b
  if whole_a != whole_c { return whole_a < whole_c }
  if rest_a == 0 or rest_c == 0 { return rest_a < rest_c }
  is_smaller(d, rest_c, b, rest_a)
}
