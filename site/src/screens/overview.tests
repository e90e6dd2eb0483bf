import json
import test_tabs { css, open_tab }
import ../page_helpers { board, store_register }
import ../rules/sample
import ../rules/suppliers { Supplier }

with test_tabs

test "each square counts the verdicts for its work and its site" {
  tab = open_tab("/overview")
  tallies = tab.texts(css(".square strong"))
  expect tallies[0..3]
    == ["2 cleared · 1 waived · 1 blocked", "3 cleared · 1 blocked", "1 cleared · 3 blocked"]
  expect tallies[3..6].all(it => it == "1 cleared · 1 blocked")
  expect tallies[6..] == ["2 blocked", "2 cleared", "1 waived · 1 blocked"]
  expect tab.texts(css(".square[data-verdict=waived] span")) == ["Saffron Table (waived)"]
  expect tab.texts(css(".square[data-verdict=blocked] span")) == ["Nobody may be used"]
}

test "a square opens its job check, on the same dates" {
  tab = open_tab("/overview")
  tab.type("Job ends", "2027-03-29")
  tab.click(css(".square[data-verdict=waived]"))
  expect board(tab) == ["", "Saffron Table", "Juniper Kitchen"]
  expect tab.value("Site") == "school" and tab.value("Job ends") == "2027-03-29"
}

test "with nothing required everyone is cleared, a square names just four, and the check warns" {
  var book = sample.as_of(20_878)
  for edit checklist in book.checklists { checklist.needs.clear() }
  book.bookings.clear()
  book.suppliers =
    List.filled_by(6, n => Supplier { id: "{n}", name: "Firm {6 - n}", checklists: ["roofing"] })
  tab = open_tab("/overview")
  store_register(tab, json.encode(book))
  expect tab.texts(css(".square span"))[..5]
    == ["Firm 1", "Firm 2", "Firm 3", "Firm 4", "and 2 more"]
  expect tab.texts(css(".square strong"))[2..4] == ["6 cleared", "No suppliers"]
  tab.click("Job check")
  expect tab.is_visible("Nothing is required for this job, so every supplier is cleared.")
}
