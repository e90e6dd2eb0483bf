import test_tabs { BrowserTab, open_tab }
import ./page_helpers { board }

with test_tabs

fn begin_waiver(tab: BrowserTab, requirement: Str, from: Str) {
  tab.click("Waive: {requirement} for Copper & Slate from {from}")
  tab.type("Reason", "Urgent")
  tab.type("Approved by", "Lee")
}

test "changes can be undone and redone, one at a time" {
  tab = open_tab("/")
  begin_waiver(tab, "General liability", "Mar 15")
  tab.click("Save")
  begin_waiver(tab, "Workers' comp", "Mar 18")
  tab.click("Save")
  expect board(tab)[2] == ""
  tab.click("Undo")
  expect board(tab)[2] == "Copper & Slate" and tab.is_visible("Waived by Lee: Urgent")
  tab.click("Undo the last change")
  expect not tab.is_visible("Waived by Lee: Urgent") and tab.is_disabled("Undo the last change")
  tab.click("Redo")
  tab.press("ctrl+shift+z")
  tab.reload()
  expect board(tab)[2] == ""
}

test "two tabs with forms open at once both save, and neither can undo the other's work" {
  (one, other) = (open_tab("/"), open_tab("/"))
  begin_waiver(one, "General liability", "Mar 15")
  begin_waiver(other, "Workers' comp", "Mar 18")
  one.click("Save")
  other.click("Save")
  expect board(one)[2] == "" and board(other)[2] == ""
  expect one.is_disabled("Undo the last change") and not one.is_visible("Undo")
}
