fn figure(numerator: i128, divisor: i128, scale: Scale = Scale {}) -> Figure {
  Figure { unscaled: Fraction { numerator, divisor }, scale }
}

test "a half goes up, and anything short of it goes down, however large the divisor" {
  divisor: i128 = 200 * each(1, 3, (1 << 100) - 1)
  half = 905 * (divisor / 200)
  expect [half - 1, half].map(numerator => figure(numerator, divisor).rounded().units) == [452, 453]
}

test "a gap is rounded once, after the subtraction" {
  (divisor, scale): (i128, Scale) = (3 << 100, Scale { times: 3, over: 200 })
  low = figure(2, 3, scale: scale)
  gaps = [divisor - 1, divisor].map(numerator => Gap {
    high: figure(numerator, divisor, scale: scale),
    low,
  })

  expect gaps.map(it => it.rounded().units) == [0, 1]
}
