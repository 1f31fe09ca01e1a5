// The lemma that adds up a boat's sailed results, a race at a time.
part of credits

proof fn sailed_sum_is_scaled(
  marks: [Mark],
  numerators: [i128],
  divisor: i128,
  scale: Int,
  count: Int,
) {
  require 0 <= count <= marks.size == numerators.size
  require every i, mark in marks {
    if mark.outcome.is_sailed() { numerators[i] == mark.over(divisor) * scale }
  }

  claim range_list(0, count)
      .filter(i => marks[i].outcome is :finished(_) | :retired)
      .sum(at => numerators[at])
    == marks[..count].filter(mark => mark.outcome.is_sailed()).sum(mark => mark.over(divisor))
      * scale
  claim range_list(0, count).filter(i => marks[i].outcome is :finished(_) | :retired).size
    == marks[..count].filter(mark => mark.outcome.is_sailed()).size

  if count > 0 {
    sailed_sum_is_scaled(marks, numerators, divisor, scale, count - 1)
  }
}
