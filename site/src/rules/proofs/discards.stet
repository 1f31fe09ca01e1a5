// The lemma that compares two choices of discards, a result at a time.
part of discards

proof fn swapping_across_the_bar(
  results: [Result],
  chosen: [Bool],
  other: [Bool],
  bar: Int,
  count: Int,
) {
  require 0 <= count <= results.size and results.size == chosen.size == other.size
  require every i, each in results {
    if chosen[i] { each.cost >= bar } else { not other[i] or each.cost <= bar }
  }

  claim cost_kept(results, chosen, count) + bar * chosen[..count].count(it => it)
    <= cost_kept(results, other, count) + bar * other[..count].count(it => it)

  if count > 0 {
    swapping_across_the_bar(results, chosen, other, bar, count - 1)
  }
}
