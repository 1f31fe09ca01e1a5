import ../rules/fraction { Fraction }

fn figure(numerator: i128, divisor: i128) -> Figure {
  Figure { unscaled: Fraction { numerator, divisor } }
}

expect [60, 15, 14].map(sixths => short(figure(sixths, 6))) == ["10", "2.5", "2.33"]

expect [1, 1000, 1500].map(thousandths => margin(Gap {
  high: figure(thousandths, 1000),
  low: figure(0, 1),
})) == ["less than 0.01 points", "1 point", "1.5 points"]

test "up to three boats are named, and more are counted" {
  boats = ["Auk", "Brant", "Coot", "Dunlin"].map(name => Boat { id: 0, name, handicap: 1 })
  expect List.filled_by(5, count => names(boats[..count]))
    == ["Nobody", "Auk", "Auk and Brant", "Auk, Brant and Coot", "Auk and 3 others"]
}
