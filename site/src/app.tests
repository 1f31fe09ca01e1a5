import test_tabs { open_tab }
import ./helpers { ladder }

with test_tabs

test "the first visit shows the sample season" {
  tab = open_tab("/")
  expect tab.is_visible("Gull Reach Yacht Club, 2026 (a sample)")
  expect ladder(tab)[..3] == ["1 Patience 64.42", "2 Marigold 69.29", "3 Firecrest 75.00"]
}
