import test_tabs { css }
import ../helpers/opening { open_page }

with test_tabs

test "a compulsory race whose kind has no share is kept but counts for nothing, as the page says" {
  set_time_limit(3m)
  tab = open_page()
  tab.type("Regatta races", "0")
  expect tab.has_text(
    css("main"),
    "a compulsory race counts for nothing when its kind has no share.",
  )

  tab.click("Open Patience's season")
  final = ".logbook tbody tr:has([data-kind=regatta] [aria-label=Compulsory])"
  expect tab.texts(css("{final} :is([data-kind], .weight, strong)"))
    == ["Regatta Final", "×0", "0.00"]
  tab.click("Close")
  tab.click("Scorecard")
  expect tab.texts(css("#scorecard th:nth-child(18)")) == ["Regatta Final"]
  results = tab.texts(css("#scorecard td:nth-child(18) .score"))
  expect results.size == 10 and not results.any(it => it.contains("discarded"))
  expect tab.has_text(css("#scorecard .on-screen"), "discarded")
}
