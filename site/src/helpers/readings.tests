// Reads back what the page shows and saves.
import json
import test_tabs { BrowserTab, css }
import ../rules/season { Season }

// Each line of the standings, as in "1 Coot 7.00".
pub fn ladder(tab: BrowserTab) -> List<Text> {
  tab.texts(css("#ladder .rank, #ladder .boat-name, #ladder .points"))
    .chunks(3)
    .map(row => row.join(" "))
}

pub fn verdict(tab: BrowserTab) -> List<Text> { tab.texts(css("#verdict > *")) }

// The points by which each proposal is won, as in "4.86".
pub fn margins(tab: BrowserTab) -> List<Text> {
  tab.texts(css(".margin")).map(margin => "{margin.cut(' ').0}")
}

// Each notice, oldest first, with the label of any button that it offers.
pub fn notices(tab: BrowserTab) -> List<Text> {
  tab.texts(css(".toast")).reversed().map(text => text.replace(" ×", ""))
}

// What each slider is set to, as in "50%" or "2".
pub fn slider_readings(tab: BrowserTab) -> List<Text> { tab.texts(css(".reading")) }

// A boat's finish on the open race's sheet, and then its elapsed and corrected times and points.
pub fn sheet_row(tab: BrowserTab, boat: Str) -> List<Text> {
  row = "#race tr:has([aria-label='Finish of {boat}'])"
  [tab.value("Finish of {boat}")]
    + tab.texts(css("{row} td:nth-child(n + 3):not(:nth-child(4)) > *"))
}

// Downloads the open scorecard, and gives the file's lines without their quotation marks.
pub fn download_csv(tab: BrowserTab) -> List<Text> {
  tab.click("Download as CSV")
  file = tab.downloads().last() else panic("the button downloads a file")
  file.text().replace(`"`, "").lines().map(line => "{line}")
}

pub fn saved_season(tab: BrowserTab) -> Season? {
  json.try_decode<Season>(try tab.stored(:unsent, "season"))
}

// For a tab that has to have saved a season by now.
pub fn season_in(tab: BrowserTab) -> Season { saved_season(tab) else panic("a season is saved") }
