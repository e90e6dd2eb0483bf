import test_tabs { css, open_tab }
import ../page_helpers { board }

with test_tabs

test "each square counts the verdicts for its work and its site" {
  tab = open_tab("/overview")
  tallies = tab.texts(css(".square strong"))
  expect tallies[0..3]
    == ["2 cleared · 1 waived · 1 blocked", "3 cleared · 1 blocked", "1 cleared · 3 blocked"]
  expect tallies[3..6].all(it => it == "1 cleared · 1 blocked")
  expect tallies[6..] == ["2 blocked", "2 cleared", "1 waived · 1 blocked"]
  expect tab.texts(css(".square[data-verdict=waived] span")) == ["Saffron Table (waived)"]
  expect tab.texts(css(".square[data-verdict=blocked] span")) == ["Nobody may be used"]
}

test "a square opens its job check, on the same dates" {
  tab = open_tab("/overview")
  tab.type("Job ends", "2027-03-29")
  tab.click(css(".square[data-verdict=waived]"))
  expect board(tab) == ["", "Saffron Table", "Juniper Kitchen"]
  expect tab.value("Site") == "school" and tab.value("Job ends") == "2027-03-29"
}
