// Chooses which of a boat's results to throw out.

part proofs/discards

// One of a boat's results. Its cost is its points times the weight of its race. One that
// must stay, such as a compulsory race, is never discarded.
pub data Result { cost: i128, must_stay: Bool }

// Returns whether each result is discarded. Of two that cost the same, the earlier one goes.
pub fn choose(results: [Result], allowed: Size) -> List<Bool> {
  claim result.size == results.size
  claim every i, each in results { not (each.must_stay and result[i]) }
  claim result.count(it => it) == min(allowed, results.count(each => not each.must_stay))
  claim takes_the_worst(results, result)

  var discarded = List.filled(results.size, false)
  for _ in 0..allowed {
    worst = worst_left(results, discarded) else break
    discarded[worst] = true
  }

  discarded
}

fn worst_left(results: [Result], discarded: [Bool]) -> Size? {
  proved require discarded.size == results.size
  claim if result is some(at) {
    at < results.size and not (results[at].must_stay or discarded[at])
  }

  claim every i, each in results {
    each.must_stay or discarded[i] or (result is some(at) and results[at].cost >= each.cost)
  }

  var worst: Size? = none
  for i, candidate in results {
    if candidate.must_stay or discarded[i] { continue }
    if worst is some(so_far) and results[so_far].cost >= candidate.cost { continue }
    worst = i
  }

  worst
}

// No result is kept that could have been discarded in place of a cheaper one.
pub spec fn takes_the_worst(results: [Result], discarded: [Bool]) -> Bool {
  every i, gone in results {
    every j, kept in results {
      if discarded[i] and not discarded[j] and not kept.must_stay { gone.cost >= kept.cost }
    }
  }
}

// What's left of the first `count` results.
pub spec fn cost_kept(results: [Result], discarded: [Bool], count: Int) -> Int {
  require 0 <= count <= results.size == discarded.size

  range_list(0, count).sum(i => if discarded[i] { 0 } else { results[i].cost })
}

pub proof fn no_other_choice_keeps_less(results: [Result], allowed: Size, other: [Bool]) {
  require other.size == results.size and other.count(it => it) <= allowed
  require every i, each in results { each.cost >= 0 and not (each.must_stay and other[i]) }

  spec chosen = choose(results, allowed)
  claim cost_kept(results, chosen, results.size) <= cost_kept(results, other, results.size)

  // Each result that's chosen costs at least this, and any other that might go costs at most this.
  bar = if worst_left(results, chosen) is some(at) { results[at].cost } else { 0 }
  swapping_across_the_bar(results, chosen, other, bar, results.size)
}
