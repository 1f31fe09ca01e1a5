fn split(evening: Percent, weekend: Percent) -> Shares {
  Shares { evening, weekend, regatta: 100 - evening - weekend }
}

test "the other two kinds keep their proportion" {
  expect split(50, 30).with_share(:evening, 0) == split(0, 60)
  expect split(50, 30).with_share(:weekend, 65) == split(25, 65)
  expect split(50, 30).with_share(:regatta, 60) == split(25, 15)
}

test "two kinds that had nothing divide what they're given evenly" {
  expect split(100, 0).with_share(:evening, 60) == split(60, 20)
}

test "raising one share never raises another" (shares: Shares, kind: Kind, share: Percent) {
  moved = shares.with_share(kind, max(share, shares.share(kind)))
  expect Kind.all.all(other => other == kind or moved.share(other) <= shares.share(other))
}

test "one weekend race balances three evenings when their shares are equal" {
  races: List<Kind> = [:evening, :weekend, :evening, :evening]
  expect split(50, 50).race_weight(:weekend, races)
    == 3 * split(50, 50).race_weight(:evening, races)
}
