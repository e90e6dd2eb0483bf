import test_tabs { css, open_tab, role }
import ../page_helpers { board, enter_dates, gaps_of, problem }

with test_tabs

test "a document and a waiver, added from the gaps, move a supplier from blocked to waived" {
  tab = open_tab("/")
  tab.click("Add document: General liability for Copper & Slate from Mar 15")
  enter_dates(tab, "2027-03-01", "2028-02-29")
  tab.type("Coverage", "5m")
  tab.click("Save")
  expect board(tab)[2] == "Copper & Slate" and gaps_of(tab, "Copper & Slate")[0] == "Workers' comp"

  tab.click("Waive: Workers' comp for Copper & Slate from Mar 18")
  expect tab.value("First day") == "2027-03-18" and tab.value("Last day") == "2027-03-20"
  tab.type("Reason", "No crew on site")
  tab.type("Approved by", "Lee")
  tab.click("Save")
  tab.reload()
  expect board(tab)[1] == "Copper & Slate, Ironwood Contractors"
  expect gaps_of(tab, "Copper & Slate").last() == "Waived by Lee: No crew on site"
}

test "a half-filled document says what it lacks" {
  tab = open_tab("/")
  tab.click("Add document: General liability for Copper & Slate from Mar 15")
  expect problem(tab) == "Give a first and a last day."
  enter_dates(tab, "2027-03-02", "2027-03-01")
  expect problem(tab) == "The last day can't be before the first."
  tab.type("Last day", "2027-03-02")
  expect problem(tab) == "Give the coverage in whole dollars, such as 2,000,000 or 2m."
  tab.type("Requirement", "Choose one")
  expect problem(tab) == "Choose a requirement."
}

test "an amount that was typed for insurance isn't kept for a certificate" {
  tab = open_tab("/")
  tab.click("Add document: Hazmat training for Ironwood Contractors from Mar 22")
  tab.type("Requirement", "General liability")
  tab.type("Coverage", "5m")
  tab.type("Requirement", "Hazmat training")
  enter_dates(tab, "2027-03-22", "2027-03-26")
  tab.click("Save")
  expect board(tab)[0] == "Ironwood Contractors, Northgate Exteriors, Summit Roofing"
}

test "a waiver needs a reason and an approver, and one that's abandoned leaves nothing" {
  tab = open_tab("/")
  tab.click("Waive: Workers' comp for Copper & Slate from Mar 18")
  expect problem(tab) == "Give a reason for the waiver."
  tab.type("Reason", "Urgent")
  tab.type("Approved by", "  ")
  expect problem(tab) == "Say who approved the waiver."
  tab.press("escape")
  expect tab.count(role(:dialog)) == 0 and tab.is_disabled("Undo the last change")
  tab.click("Waive: General liability for Copper & Slate from Mar 15")
  expect tab.value("Reason") == "" and tab.value("Requirement") == "liability"
}
