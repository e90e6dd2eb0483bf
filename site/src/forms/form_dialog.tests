import test_tabs { css, open_tab, role }
import ../page_helpers { Form, fill_in, form_title, keep_sample, problem, restore, saved_json }

with test_tabs

type Fate = untouched | typed | canceled | saved | failed | saved_later

test "the browser asks before a reload just if any form's work would be lost" {
  (form, fate) = (Form.all[each(0..Form.all.size)], Fate.all[each(0..Fate.all.size)])
  tab = if fate == :untouched { open_tab(form.address) } else { fill_in(form, "New words") }
  tab.set_storage_full(fate is :failed | :saved_later)
  match fate {
    :untouched => tab.click("Edit {form.record}")
    :typed => {}
    :canceled => tab.click("Cancel")
    :saved | :failed | :saved_later => {
      tab.click("Save")

      // Another screen has the same register, so going there loses nothing.
      tab.click("Overview")
      expect tab.address() == "/overview"
    }
  }

  tab.set_storage_full(false)
  if fate == :saved_later {
    tab.click("Undo the last change")
    tab.click("Redo")
  }

  tab.reload()
  expect tab.browser_messages().join("")
    == if fate is :typed | :failed { "Leave site?" } else { "" }
}

test "a choice in a picker counts as unsaved work, even after a failed save" {
  tab = open_tab("/")
  tab.set_storage_full(each(false, true))
  tab.click("Keep this one")
  tab.click("Suppliers")
  tab.click("Add supplier")
  tab.type("Usual sites", "lab")
  tab.click(role(:option, "Harbor Lab"))
  tab.back()
  expect tab.browser_messages() == ["Leave without saving?"] and tab.address() == "/suppliers"
}

test "a zero-width space doesn't fill a field" {
  (form, field, refusal) = each(
    (Form.supplier, "Name", "Give it a name."),
    (Form.waiver, "Approved by", "Say who approved the waiver."),
    (Form.booking, "Order number", "Give an order number."),
  )
  tab = fill_in(form, "New words")
  tab.type(field, "\u{200b}")
  expect problem(tab) == refusal
}

// This finds the fields on the page, so it covers any that a form is given later.
test "words in any field of any form are unsaved work, and are saved or else refused" {
  set_time_limit(120s)
  form = Form.all[each(0..Form.all.size)]
  first = fill_in(form, "New words")
  var fields = first.texts(css("form label:has(input:not([type])), form label[for]"))
  if form == :checklist { fields.push("Minimum for General liability") }
  expect fields.size == first.count(css("form input:not([type=date]):not([type=checkbox])"))

  for field in fields {
    tab = open_tab(form.address, browser: field)
    tab.click("Messages")
    tab.back()
    tab.click("Edit {form.record}")
    tab.type(field, "Zebra")
    tab.forward()
    expect tab.browser_messages() == ["Leave without saving?"]
    if problem(tab) == "" { expect saved_json(tab).contains("Zebra") }
  }
}

test "a record that a backup left with no name opens as a new one, and is saved in its own place" {
  (name, address, button, title) = each(
    (
      "General liability",
      "/requirements",
      css("#paperwork li:first-child [data-tip=Edit]"),
      "New paperwork",
    ),
    (
      "Harbor Lab",
      "/requirements",
      css("[data-scope=site] li:first-child [data-tip=Edit]"),
      "New site",
    ),
    ("Volt Brothers", "/suppliers/volt", "Edit details", "New supplier"),
  )
  keep_sample()
  tab = open_tab(address)
  original = saved_json(tab)
  restore(tab, original.replace(name, ""))
  tab.click(button)
  expect form_title(tab) == title
  tab.type("Name", name)
  expect problem(tab) == "" and saved_json(tab) == original
}
