import test_tabs { css }
import ../helpers/opening { open_four_races }
import ../helpers/readings { download_csv }

with test_tabs

test "the scorecard has every result, with the discards struck out" {
  tab = open_four_races()
  tab.type("Discards per boat", "1")
  tab.click("Scorecard")
  expect tab.texts(css("#scorecard td :is(.boat-name, strong, .score)"))
      .chunks(6)
      .map(row => row.join(", "))
    == [
      "Coot, 3.00, 4 DNC discarded, 1 DUTY, 1, 1",
      "Brant, 5.50, 2, 1.5, 3 discarded, 2",
      "Auk, 6.50, 1, 1.5, 2 discarded, 4 DNC",
    ]

  tab.click("Race 3")
  expect tab.texts(css("#race h2")) == ["Race 3"]
}

test "the download has the same results" {
  tab = open_four_races()
  tab.type("Discards per boat", "1")
  tab.click("Scorecard")
  expect download_csv(tab) == [
    "Rank,Boat,Sailor,Total,Race 1,Race 2,Race 3,Race 4",
    "1,Coot,Cy,3.00,[4 DNC],1 DUTY,1,1",
    "2,Brant,Bo,5.50,2,1.5,[3],2",
    "3,Auk,Ann,6.50,1,1.5,[2],4 DNC",
  ]
  expect tab.downloads()[0].body.starts_with("\u{feff}")
}
