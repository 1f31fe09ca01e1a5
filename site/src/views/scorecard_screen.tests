import test_tabs { css }
import ../helpers/opening { open_four_races, open_page }
import ../helpers/readings { download_csv }

with test_tabs

test "the scorecard has every result, with the discards struck out" {
  tab = open_four_races()
  tab.type("Discards per boat", "1")
  tab.click("Scorecard")
  expect tab.texts(css("#scorecard td :is(.boat-name, strong, .score)"))
      .chunks(6)
      .map(row => row.join(", "))
    == [
      "Coot, 3.00, 4 DNC discarded, 1 DUTY, 1, 1",
      "Brant, 5.50, 2, 1.5, 3 discarded, 2",
      "Auk, 6.50, 1, 1.5, 2 discarded, 4 DNC",
    ]

  tab.click("Race 3")
  expect tab.texts(css("#race h2")) == ["Race 3"]
}

test "the download has the same results" {
  tab = open_four_races()
  tab.type("Discards per boat", "1")
  tab.click("Scorecard")
  expect download_csv(tab) == [
    "Rank,Boat,Sailor,Total,Race 1,Race 2,Race 3,Race 4",
    "1,Coot,Cy,3.00,[4 DNC],1 DUTY,1,1",
    "2,Brant,Bo,5.50,2,1.5,[3],2",
    "3,Auk,Ann,6.50,1,1.5,[2],4 DNC",
  ]
  expect tab.downloads()[0].body.starts_with("\u{feff}")
}

test "the download is in the order of rank however the table is sorted, and no name is a formula" {
  set_time_limit(3m)
  tab = open_page()
  tab.click("Fleet")
  tab.click("Edit Patience")
  tab.type("Name", "=1+1")
  tab.type("Sailor", `Okafor, "Walt"`)
  tab.click("Save")
  tab.click("Scorecard")
  for _ in 0..2 { tab.click("Total") }
  expect tab.texts(css("#scorecard .boat-name"))[0] == "Dabchick"
  expect download_csv(tab)[1..].map(line => line.cut(',').0.to_int())
    == List.filled_by(10, n => some(n + 1))

  [headings, first, ..] = tab.downloads()[0].text().lines() else panic("the file has the boats")
  results = first.strip_prefix(`"1","'=1+1","Okafor, ""Walt""","64.42",`) else panic("{first}")
  races = headings.split(',').list()[4..]
  for (race, points) in [
    ("Regatta 2", `"[8]"`),
    ("Regatta Final", `"8"`),
    ("Wednesday 10", `"[6]"`),
  ] {
    expect races.find(race).map(at => "{results.split(',').list()[at]}") == points
  }
}
