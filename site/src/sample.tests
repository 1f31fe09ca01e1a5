import ./rules/report
import ./rules/scoresheet { Scoresheet }

// The answers come from a separate scorer, which was written in Python.
test "each of the sample's proposals has a different winner" {
  season = gull_reach()
  verdicts = season.proposals.filter_map(
    it => report.verdict(report.rank_fleet(Scoresheet(season), it.rules))
  )
  expect verdicts.map(it => "{it.winners[0].name} {it.margin.rounded()}")
    == ["Patience 4.86", "Firecrest 12.29", "Long Shot 5.51", "Jackdaw 3.17"]
}
