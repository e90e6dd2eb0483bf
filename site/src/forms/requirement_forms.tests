import test_tabs { css, open_tab }
import ../page_helpers { form_title, keep_sample, problem, restore, saved_json }

with test_tabs

test "paperwork's kind can be chosen only while it's new" {
  keep_sample()
  tab = open_tab("/requirements")
  tab.click("Add paperwork")
  expect form_title(tab) == "New paperwork" and tab.is_enabled("Kind")
  tab.click("Cancel")
  tab.click("Edit General liability")
  expect form_title(tab) == "General liability" and tab.is_disabled("Kind")
}

test "a checklist's form says what it's for, and the one for every job has no name to change" {
  (button, title, has_name) = each(
    ("Add site", "New site", true),
    ("Add kind of work", "New kind of work", true),
    ("Edit Every job", "Every job", false),
  )
  keep_sample()
  tab = open_tab("/requirements")
  tab.click(button)
  expect form_title(tab) == title and tab.texts(css("form label")).has("Name") == has_name
}

test "of two restored names that look the same, one is saved only once it's been changed" {
  keep_sample()
  tab = open_tab("/requirements")
  restore(tab, saved_json(tab).replace("Maple Street School", "Harbor\u{a0}Lab"))
  expect tab.is_visible("Replaced the register.")
  tab.click(css("[data-scope=site] li:first-child [data-tip=Edit]"))
  expect problem(tab) == "“Harbor Lab” is already on the register."
  tab.type("Name", "Dock Lab")
  expect problem(tab) == "" and tab.is_visible("Saved Dock Lab.")
}
