import test_tabs { css }
import ../helpers/actions { save_proposal, undo_offer }
import ../helpers/opening { open_four_races }
import ../helpers/readings { ladder }

with test_tabs

test "each saved proposal shows its winner and margin, and can be tried again" {
  tab = open_four_races()
  save_proposal(tab, "Even")
  tab.type("Evening races", "80")
  save_proposal(tab, "Midweek")
  tab.reload()
  expect tab.texts(css("#proposals .winners")) == ["Coot", "Auk"]
  expect tab.texts(css(".margin")) == ["1.5 points over Auk and Brant", "1.2 points over Brant"]
  expect tab.texts(css(".shares span"))[..4] == ["50", "25", "25", "80"]
  tab.click("Try Even")
  expect ladder(tab)[0] == "1 Coot 7.00"
  expect tab.texts(css("#proposals [aria-pressed]")) == ["On trial", "Try"]
}

test "a proposal needs a name of its own" {
  tab = open_four_races()
  save_proposal(tab, "Even")
  save_proposal(tab, " EVEN ")
  expect tab.is_visible("Another proposal has that name.")
  tab.type("Name", " ")
  tab.click("Save")
  expect tab.is_visible("Give the proposal a name.")
  tab.click("Cancel")
  expect tab.count(css(".margin")) == 1
}

test "a deleted proposal can be brought back, until something else has changed" {
  tab = open_four_races()
  save_proposal(tab, "Even")
  tab.click("Delete Even")
  expect tab.count(css(".margin")) == 0
  tab.click(undo_offer())
  expect tab.count(css(".margin")) == 1
  tab.click("Delete Even")
  save_proposal(tab, "Other")
  expect not tab.is_visible(undo_offer())
}

test "a proposal keeps its own discards when the slider moves on" {
  tab = open_four_races()
  tab.type("Discards per boat", "1")
  save_proposal(tab, "One discard")
  tab.type("Discards per boat", "3")
  expect tab.texts(css("#proposals tr:has(.winners) td"))[2..5]
    == ["1", "Coot", "2.5 points over Brant"]
}
