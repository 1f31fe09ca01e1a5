import ./examples { add_race, four_races, rules, three_boats }
import ./race { Entry }
import ./season { Season }

fn ranks(season: Season, chosen: Rules) -> List<Int> {
  all = totals(Scoresheet(season), chosen)
  all.map(total => total.rank(all) else panic("every boat qualifies"))
}

test "the shares decide who wins" {
  expect ranks(four_races(), rules(100, 0, 0)) == [1, 2, 3]
  expect ranks(four_races(), rules(0, 100, 0)) == [2, 3, 1]
  expect ranks(four_races(), rules(0, 0, 100)) == [3, 2, 1]
}

test "equal totals share a rank" {
  // Auk and Brant have 8.5 points each, and Coot has 7.
  expect ranks(four_races(), rules(50, 25, 25)) == [2, 2, 1]
}

test "Auk has to keep the compulsory race that she missed" {
  auk = totals(Scoresheet(four_races()), rules(50, 25, 25, discards: 1))[0]
  expect auk.discarded == [false, false, true, false]
}

test "a discard goes to the result that costs most once it's weighted" {
  coot = totals(Scoresheet(four_races()), rules(10, 80, 10, discards: 1))[2]
  expect coot.discarded == [false, false, true, false]
}

test "no number of discards lets a boat that stayed at home share the trophy" {
  var season = three_boats()
  add_race(edit season, :evening, [:finished(10), :finished(20), :absent])
  add_race(edit season, :evening, [:finished(10), :finished(20), :absent])
  add_race(edit season, :regatta, [:finished(10), :finished(20), :absent], is_compulsory: true)
  expect ranks(season, rules(100, 0, 0, discards: each(0..6))) == [1, 2, 3]
}

test "a race that nobody finished is left out" {
  var season = four_races()
  add_race(edit season, :weekend, [:retired, :on_duty, :absent], is_compulsory: true)
  expect Scoresheet(season) == Scoresheet(four_races())
}

test "a boat that has to keep its absences discards its duty, but not a race that has no weight" {
  chosen = Rules { ..rules(100, 0, 0, discards: each(1, 3)), may_discard_absences: false }
  expect totals(Scoresheet(four_races()), chosen)[2].discarded == [false, true, false, false]
}

test "a duty with no average may go, where an absence may not" {
  var season = three_boats()
  for entry in [Entry.absent, :on_duty, :absent] {
    add_race(edit season, :evening, [:finished(10), entry])
  }

  add_race(edit season, :weekend, [:finished(10), :on_duty])
  chosen = Rules { ..rules(100, 0, 0, discards: 2), may_discard_absences: false }
  expect totals(Scoresheet(season), chosen)[1].discarded == [false, true, false, false]
}

fn total_of(numerator: i128, divisor: i128) -> Total {
  Total { cost: Fraction { numerator, divisor }, discarded: [], is_qualified: true }
}

test "totals are compared exactly, however many digits they have" {
  divisor = each<i128>(7, 1 << 60, 1 << 120)
  three = total_of(3 * divisor, divisor)
  also_three = total_of(3 * (divisor + 1), divisor + 1)
  just_under = total_of(3 * (divisor + 1) - 1, divisor + 1)
  expect just_under.beats(three) and not three.beats(just_under)
  expect not three.beats(also_three) and not also_three.beats(three)
}
