fn optional(cost: Int) -> Result { Result { cost, must_stay: false } }
fn compulsory(cost: Int) -> Result { Result { cost, must_stay: true } }

test "the costliest results go, and the earlier of two equals" {
  expect choose([optional(4), optional(9), optional(4), optional(1)], 2)
    == [true, true, false, false]
}

test "a compulsory race stays, even if it's the worst and there are discards to spare" {
  expect choose([optional(1), compulsory(9), optional(2)], 1) == [false, false, true]
  expect choose([optional(1), compulsory(9), optional(2)], 5) == [true, false, true]
}

test "there may be no discards, or no results" {
  expect choose([optional(3)], 0) == [false]
  expect choose([], 2).is_empty()
}

test "no other choice of discards saves more" (drawn: List<(u8, Bool, Bool)>) {
  results = drawn.map(((cost, must_stay, _)) => Result { cost, must_stay })
  others = drawn.filter(((_, must_stay, is_picked)) => is_picked and not must_stay)
  var saved: i128 = 0
  for i, is_discarded in choose(results, others.size) {
    if is_discarded { saved += results[i].cost }
  }

  expect saved >= others.sum(other => Int(other.0))
}
