import test_tabs { BrowserTab, css, open_tab, role }
import ../message_helpers { recipients }
import ../page_helpers { board, cells, keep_sample, problem, saved_json }

with test_tabs

fn begin_ash(field: Str, text: Str) -> BrowserTab {
  keep_sample()
  tab = open_tab("/suppliers")
  tab.click("Add supplier")
  tab.type("Name", "Ash")
  tab.type(field, text)
  tab.press("tab")
  tab
}

test "a site that's typed but not picked is saved, and chased" {
  keep_sample()
  tab = open_tab("/suppliers/juniper")
  tab.click("Edit details")
  tab.type("Usual sites", "harbor lab")
  tab.click("Name")
  tab.click("Save")
  expect tab.texts(css(".year .badge")) == ["Every job", "Catering", "Harbor Lab", "Head Office"]
  tab.click("Suppliers")
  expect (cells(tab, "main", 1)[3], cells(tab, "main", 4)[3]) == ("Juniper Kitchen", "Incomplete")
  expect recipients(tab)[2] == "Juniper Kitchen (2 items)"
}

test "so is a kind of work" {
  tab = begin_ash("Work that it does", "Roofing")
  tab.click("Save")
  tab.click("Job check")
  expect board(tab)[2] == "Ash, Copper & Slate"
}

test "Save can be pressed straight after typing, while the list is open" {
  (field, text) = each(("Work that it does", "Roofing"), ("Usual sites", "Harbor Lab"))
  tab = open_tab("/suppliers/juniper")
  tab.resize(1280, 800)
  tab.click("Edit details")
  tab.type(field, text)
  expect not tab.bounding_box(role(:option, text)).overlaps(tab.bounding_box("Save"))
  tab.click("Save")
  expect tab.texts(css(".year .badge")).has(text)
}

test "text that isn't one of the field's choices is refused until it's cleared" {
  text = each("Plumbing", "Roof", "Harbor Lab")
  tab = begin_ash("Work that it does", text)
  expect problem(tab) == "“{text}” isn't on the list. Pick one from the list, or clear it."
  expect (tab.value("Name"), tab.value("Work that it does")) == ("Ash", text)
  expect not saved_json(tab).contains("Ash")
  tab.type("Work that it does", "")
  tab.press("tab")
  expect problem(tab) == "" and tab.texts(css("h1")) == ["Ash"]
  expect tab.texts(css(".year .badge")) == ["Every job"]
}

test "text that's left in a picker is unsaved work, unless it's blank" {
  (text, asked) = each(("Roof", "Leave without saving?"), (" \u{200b}", ""))
  tab = open_tab("/")
  tab.click("Suppliers")
  tab.click("Add supplier")
  tab.type(each("Work that it does", "Usual sites"), text)
  tab.back()
  expect tab.browser_messages().join("") == asked
}
