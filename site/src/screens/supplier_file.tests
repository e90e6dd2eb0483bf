import test_tabs { css, open_blank_tab, open_tab, wait }
import ../page_helpers { bar, board, cells, confirm_deletion, delete }

with test_tabs

test "a supplier's file lists its documents, and draws its year" {
  tab = open_tab("/")
  tab.click(css("a", text: "Copper & Slate"))
  expect cells(tab, "#documents", 1)
    == ["General liability", "Hazmat training", "Roofing license", "Workers' comp", "Workers' comp"]
  expect cells(tab, "#documents", 3) == ["$2,000,000", "", "", "$1,000,000", "$1,000,000"]
  expect cells(tab, "#documents", 4)[3..]
    == ["Mar 18, 2026 – Mar 17, 2027", "Mar 21, 2027 – Mar 19, 2028"]
  expect cells(tab, "#documents", 5)[3..] == ["Ends in 16 days", "Starts in 20 days"]
  expect tab.texts(css(".status.warning")) == ["Ends in 16 days"]
  expect bar(tab, "The year ahead", "General liability") == [
    "cleared 185; Mar 1 – Sep 1, 2027: covered by LIA-3820",
    "blocked 180; Sep 2, 2027 – Feb 28, 2028: no document",
  ]

  // That policy ends on September 1, so its bar should end at September's mark.
  policy = tab.bounding_boxes(css(".bar span"))[0]
  september = tab.bounding_box(css(".months span", text: "Sep"))
  expect (policy.x + policy.width - september.x).abs() < 4.0
}

test "starting a renewal a day late opens a gap of one day" {
  tab = open_tab("/suppliers/summit")
  tab.click("Edit General liability to Mar 18, 2028")
  expect tab.value("Coverage") == "$5,000,000" and tab.value("First day") == "2027-03-20"
  tab.type("First day", "2027-03-21")
  tab.click("Save")
  expect cells(tab, "#documents", 1).size == 6
  tab.click("Job check")
  expect board(tab)[2] == "Copper & Slate, Summit Roofing"
    and tab.is_visible("Mar 20, 2027 · 1 day")
}

test "a waiver that's moved to another requirement no longer excuses the first" {
  tab = open_tab("/suppliers/ironwood")
  expect cells(tab, "#waivers", 4) == ["Mar 22 – Apr 10, 2027"]
  tab.click("Edit the waiver of Hazmat training to Apr 10, 2027")
  tab.type("Requirement", "Roofing license")
  tab.click("Save")
  tab.click("Job check")
  expect board(tab)[2] == "Copper & Slate, Ironwood Contractors"
  tab.back()
  delete(tab, "Delete the waiver of Roofing license to Apr 10, 2027")
  expect tab.is_visible("Nothing has been waived.")
}

test "a double click deletes only one document, and Undo brings it back" {
  tab = open_tab("/suppliers/northgate")
  tab.double_click("Delete General liability to Dec 30, 2027")
  confirm_deletion(tab)
  expect cells(tab, "#documents", 1) == ["Hazmat training", "Roofing license", "Workers' comp"]
  tab.click("Undo")
  expect cells(tab, "#documents", 1).size == 4
}

test "today moves on at the reader's own midnight" {
  tab = open_blank_tab()
  tab.set_time_zone("Pacific/Kiritimati")  // It's 11 at night there.
  tab.visit("/suppliers/volt")
  expect cells(tab, "#documents", 5)[0] == "Ended 12 days ago"
  wait(62m)
  expect cells(tab, "#documents", 5)[0] == "Ended 13 days ago"
}
