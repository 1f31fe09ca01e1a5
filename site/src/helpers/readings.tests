// Reads back what the page shows and saves.
import json
import test_tabs { BrowserTab, css }
import ../rules/season { Season }

// Each line of the standings, as in "1 Coot 7.00".
pub fn ladder(tab: BrowserTab) -> List<Text> {
  tab.texts(css("#ladder .rank, #ladder .boat-name, #ladder .points"))
    .chunks(3)
    .map(row => row.join(" "))
}

pub fn verdict(tab: BrowserTab) -> List<Text> { tab.texts(css("#verdict > *")) }

// The points by which each proposal is won, as in "4.86".
pub fn margins(tab: BrowserTab) -> List<Text> {
  tab.texts(css(".margin")).map(margin => "{margin.cut(' ').0}")
}

// Each notice, oldest first, with the label of any button that it offers.
pub fn notices(tab: BrowserTab) -> List<Text> {
  tab.texts(css(".toast")).reversed().map(text => text.replace(" ×", ""))
}

// A boat's finish on the open race's sheet, and then its elapsed and corrected times and points.
pub fn sheet_row(tab: BrowserTab, boat: Str) -> List<Text> {
  row = "#race tr:has([aria-label='Finish of {boat}'])"
  [tab.value("Finish of {boat}")]
    + tab.texts(css("{row} td:nth-child(n + 3):not(:nth-child(4)) > *"))
}

pub fn saved_season(tab: BrowserTab) -> Season? {
  json.try_decode<Season>(try tab.stored(:unsent, "season"))
}
