// A number that people read. It's kept exact, and rounded just once, to be shown.
import ./fraction { Fraction }

pub type Tenths = Decimal(1)
pub type Hundredths = Decimal(2)

// A factor of `times / over`.
pub data Scale { times: Int = 1, over: Int = 1 } where over >= 1

// The scale is kept apart, since multiplying it in could overflow.
pub data Figure { unscaled: Fraction, scale: Scale = Scale {} }

// For drawing and sorting. An exact half may come out on either side, so don't round this.
pub fn Figure.to_float(self) -> F64 { @unscaled.to_float() * F64(@scale.times) / F64(@scale.over) }

pub fn Figure.times(self, other: Figure) -> Figure {
  (own, theirs) = (@unscaled, other.unscaled)
  Figure {
    unscaled: Fraction {
      numerator: own.numerator * theirs.numerator,
      divisor: own.divisor * theirs.divisor,
    },
    scale: Scale { times: @scale.times * other.scale.times, over: @scale.over * other.scale.over },
  }
}

// Counting in `parts` of one, `units` is the nearest to `numerator / divisor`, or the higher if two
// are.
spec fn is_nearest(units: Int, parts: Int, numerator: Int, divisor: Int) -> Bool {
  -divisor < 2 * (units * divisor - parts * numerator) <= divisor
}

pub fn Figure.rounded(self) -> Hundredths {
  claim is_nearest(
    result.units,
    100,
    @unscaled.numerator * @scale.times,
    @unscaled.divisor * @scale.over,
  )

  @above_zero().rounded()
}

pub fn Figure.rounded_to_tenths(self) -> Tenths {
  claim is_nearest(
    result.units,
    10,
    @unscaled.numerator * @scale.times,
    @unscaled.divisor * @scale.over,
  )

  Tenths.units(@above_zero().nearest(10))
}

fn Figure.above_zero(self) -> Gap {
  Gap { high: self, low: Figure { unscaled: Fraction { numerator: 0 }, scale: @scale } }
}

// One figure less another, which is only rounded after the subtraction.
pub data Gap { high: Figure, low: Figure }

pub fn Gap.to_float(self) -> F64 { @high.to_float() - @low.to_float() }

spec fn is_nearest_to_gap(units: Int, parts: Int, gap: Gap) -> Bool {
  (high, low, scale) = (gap.high.unscaled, gap.low.unscaled, gap.high.scale)
  is_nearest(
    units,
    parts,
    (high.numerator * low.divisor - low.numerator * high.divisor) * scale.times,
    high.divisor * low.divisor * scale.over,
  )
}

pub fn Gap.rounded(self) -> Hundredths {
  claim is_nearest_to_gap(result.units, 100, self)

  Hundredths.units(@nearest(100))
}

// Every figure is rounded here, to a whole number of these `parts` of one.
fn Gap.nearest(self, parts: Int) -> Int {
  require @high.scale == @low.scale
  claim is_nearest_to_gap(result, parts, self)

  // These count in halves of a part, and have yet to be divided by the scale's `over`.
  (high, low) = (@high.unscaled, @low.unscaled)
  (factor, over) = (2 * i128(parts) * @high.scale.times, i128(@high.scale.over))
  (whole_high, rest_high) = multiplied(high, factor)
  (whole_low, rest_low) = multiplied(low, factor)
  borrow = if rest_high.is_under(rest_low) { 1 } else { 0 }
  halves = whole_high - whole_low - borrow
  units = (halves + over).floor_div(2 * over)

  // Over their common divisor, the difference is at least `halves`, and less than one more.
  spec common = high.divisor * low.divisor
  spec exact = factor * (high.numerator * low.divisor - low.numerator * high.divisor)
  prove halves * common <= exact < (halves + 1) * common

  // So it's no more than half a part below the answer, and less than that above it.
  prove (2 * units - 1) * over * common <= halves * common
    and (halves + 1) * common <= (2 * units + 1) * over * common
  Int(units)
}

// The whole part of `factor * number`, and the fraction that's left. The numerator may be too large
// to multiply, so it's divided first.
fn multiplied(number: Fraction, factor: i128) -> (i128, Fraction) {
  claim result.0 * number.divisor + result.1.numerator == factor * number.numerator
  claim 0 <= result.1.numerator < result.1.divisor == number.divisor

  Fraction { numerator, divisor } = number
  rest = factor * numerator.floor_mod(divisor)
  whole = factor * numerator.floor_div(divisor) + rest.floor_div(divisor)
  (whole, Fraction { numerator: rest.floor_mod(divisor), divisor })
}
