// A number that people read. It's kept exact, and rounded just once, to be shown.

pub type Hundredths = Decimal(2)

// A factor of `times / over`.
pub data Scale { times: Int = 1, over: Int = 1 } where over >= 1

// This is `numerator / divisor`, scaled. The scale is kept apart, since multiplying it in could
// overflow.
pub data Figure { numerator: i128, divisor: i128 = 1, scale: Scale = Scale {} } where divisor >= 1

// For drawing and sorting. An exact half may come out on either side, so don't round this.
pub fn Figure.to_float(self) -> F64 {
  F64(@numerator) / F64(@divisor) * F64(@scale.times) / F64(@scale.over)
}

pub fn Figure.times(self, other: Figure) -> Figure {
  Figure {
    numerator: @numerator * other.numerator,
    divisor: @divisor * other.divisor,
    scale: Scale { times: @scale.times * other.scale.times, over: @scale.over * other.scale.over },
  }
}

// `shown` is the hundredth that's nearest to `numerator / divisor`, or the higher if two are.
spec fn is_nearest(shown: Hundredths, numerator: Int, divisor: Int) -> Bool {
  -divisor < 2 * (shown.units * divisor - 100 * numerator) <= divisor
}

pub fn Figure.rounded(self) -> Hundredths {
  claim is_nearest(result, @numerator * @scale.times, @divisor * @scale.over)

  Gap { high: self, low: Figure { numerator: 0, scale: @scale } }.rounded()
}

// One figure less another, which is only rounded after the subtraction.
pub data Gap { high: Figure, low: Figure }

pub fn Gap.to_float(self) -> F64 { @high.to_float() - @low.to_float() }

pub fn Gap.rounded(self) -> Hundredths {
  require @high.scale == @low.scale
  claim is_nearest(
    result,
    (@high.numerator * @low.divisor - @low.numerator * @high.divisor) * @high.scale.times,
    @high.divisor * @low.divisor * @high.scale.over,
  )

  // These count in halves of a hundredth, and have yet to be divided by the scale's `over`.
  (factor, over) = (200 * i128(@high.scale.times), i128(@high.scale.over))
  (whole_high, rest_high) = @high.multiplied(factor)
  (whole_low, rest_low) = @low.multiplied(factor)
  borrow = if is_smaller(rest_high, @high.divisor, rest_low, @low.divisor) { 1 } else { 0 }
  halves = whole_high - whole_low - borrow
  units = (halves + over).floor_div(2 * over)

  // Over their common divisor, the difference is at least `halves`, and less than one more.
  spec common = @high.divisor * @low.divisor
  spec exact = factor * (@high.numerator * @low.divisor - @low.numerator * @high.divisor)
  prove halves * common <= exact < (halves + 1) * common

  // So it's no more than half a hundredth below the answer, and less than that above it.
  prove (2 * units - 1) * over * common <= halves * common
    and (halves + 1) * common <= (2 * units + 1) * over * common
  Hundredths.units(Int(units))
}

// The whole part of `factor * numerator / divisor`, and the remainder. The numerator may be too
// large to multiply, so it's divided first.
fn Figure.multiplied(self, factor: i128) -> (i128, i128) {
  claim result.0 * @divisor + result.1 == factor * @numerator and 0 <= result.1 < @divisor

  rest = factor * @numerator.floor_mod(@divisor)
  (factor * @numerator.floor_div(@divisor) + rest.floor_div(@divisor), rest.floor_mod(@divisor))
}

// Whether a / b < c / d. Multiplying across could overflow, so this compares the whole parts, and
// then what's left of each, turned upside down.
pub fn is_smaller(a: i128, b: i128, c: i128, d: i128) -> Bool {
  proved require b > 0 and d > 0
  claim result == (a * d < c * b)

  (whole_a, whole_c) = (a.floor_div(b), c.floor_div(d))
  (rest_a, rest_c) = (a.floor_mod(b), c.floor_mod(d))
  prove a * d - c * b == (whole_a - whole_c) * b * d + rest_a * d - rest_c * b
  if whole_a != whole_c { return whole_a < whole_c }
  if rest_a == 0 or rest_c == 0 { return rest_a < rest_c }
  is_smaller(d, rest_c, b, rest_a)
}
