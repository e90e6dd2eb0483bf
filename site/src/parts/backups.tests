import json
import test_tabs { BrowserTab, css, open_tab, role, wait }
import ../one_firm { open_with_ash, policy }
import ../page_helpers {
  board, drop_backup, enter_dates, fill_in, from_menu, open_with_saved, replace_from_menu, restore,
  saved_json, store_register,
}

with test_tabs

test "a backup brings back a register that was emptied, and a cut one is refused" {
  tab = open_tab("/")
  before = board(tab)
  from_menu(tab, "Download a backup")
  backup = tab.downloads()[0]
  expect backup.name == "supplier-register-2027-03-01.json"
  replace_from_menu(tab, "Empty the register")

  drop_backup(tab, backup.body[..900])
  expect tab.is_visible("That isn't a backup, or it's damaged. Nothing was changed.")
  tab.click("Close")
  expect board(tab) == ["", "", ""]
  drop_backup(tab, backup.body)
  expect tab.is_visible("Replace this register with a backup of 8 suppliers?")
  tab.click("Replace")
  expect board(tab) == before
}

const lab_needs = `"needs":[{"requirement":"liability","minimum":5000000}]`

test "a backup with a misspelled or missing field is refused, and clears nobody" {
  tab = open_with_ash([policy(1_000_000, "01-01", "12-31")])
  from_menu(tab, "Download a backup")
  backup = tab.downloads()[0].text()
  for damaged in [
    backup.replace(`"minimum":5000000`, `"minimun":5000000`),
    backup.replace(`,"minimum":5000000`, ""),
    backup.replace(",{lab_needs}", ""),
    backup.replace(`"waivers"`, `"wavers"`),
  ] {
    drop_backup(tab, damaged)
    expect tab.is_visible("That isn't a backup, or it's damaged. Nothing was changed.")
    tab.click("Close")
    expect board(tab) == ["", "", "Ash"] and saved_json(tab) == backup
  }
}

test "a backup that's been repaired by hand restores, whatever its spacing and order" {
  tab = open_with_ash([policy(1_000_000, "01-01", "12-31")])
  from_menu(tab, "Download a backup")
  repaired = tab.downloads()[0]
    .text()
    .replace(
      `"id":"lab","scope":"site","name":"Lab",` + lab_needs,
      `"needs":[{"minimum":1000000,"requirement":"liability"}],"name":"Lab","scope":"site","id":"lab"`,
    )
  restore(tab, json.pretty(repaired))
  expect board(tab) == ["Ash", "", ""]
}

test "a saved register with a misspelled field is unreadable" {
  tab = open_with_ash([policy(1_000_000, "01-01", "12-31")])
  damaged = saved_json(tab).replace(`"minimum":5000000`, `"minimun":5000000`)
  store_register(tab, damaged)
  tab.reload()
  expect tab.has_text(role(:alert), "The saved register can't be read, so this is the sample.")
  tab.click("Download what was saved")
  expect tab.downloads()[0].text() == damaged
}

test "an office goes from an empty register to a cleared supplier" {
  tab = open_tab("/messages")
  tab.click("Start your own")
  tab.click("Replace")
  expect tab.is_visible("There's nobody to chase.") and not tab.is_visible("Start your own")
  tab.click("Overview")
  tab.click("Set up requirements")
  for (button, name) in [
    ("Add paperwork", "Liability"), ("Add site", "Depot"), ("Add kind of work", "Paving"),
  ] {
    tab.click(button)
    tab.type("Name", name)
    if name == "Paving" { tab.click(role(:checkbox, "Liability")) }
    tab.click("Save")
  }

  tab.click("Suppliers")
  expect tab.is_visible("There are no suppliers yet.")
  tab.click("Add supplier")
  tab.type("Name", "Flint")
  tab.type("Work that it does", "p")
  tab.click(role(:option, "Paving"))
  tab.click("Save")
  tab.click("Add document")
  tab.type("Requirement", "Liability")
  enter_dates(tab, "2027-03-15", "2027-03-26")
  tab.type("Coverage", "1k")
  tab.double_click("Save")
  expect tab.count(css("#documents tbody tr")) == 1
  tab.visit("/")
  expect board(tab) == ["Flint", "", ""]
}

test "the sample can be kept" {
  tab = open_tab("/")
  tab.click("Keep this one")
  tab.reload()
  expect not tab.is_visible("Keep this one") and tab.texts(css(".count")) == ["2", "1", "1"]
}

test "saved text that can't be read is reported, and can be rescued" {
  tab = open_with_saved("damaged")
  tab.click("Download what was saved")
  expect tab.downloads()[0].text() == "damaged"
}

test "it can still be rescued after a change to the sample that stands in for it" {
  tab = open_with_saved("damaged", "/suppliers/volt")
  tab.click("Edit details")
  tab.type("Name", "Volt Sisters")
  tab.click("Save")
  from_menu(tab, "Download the unreadable register")
  expect tab.downloads()[0].text() == "damaged"
}

test "whatever is saved over an unreadable register, each tab can still download it" {
  (tab, other) = (open_tab("/suppliers/volt"), open_tab("/"))
  other.click("Backups and more")
  expect not other.is_visible("Download the unreadable register")
  other.press("escape")

  damaged = `{"requirements":[{"id":"liability","name":"General lia`
  store_register(tab, damaged)
  tab.reload()
  presses: List<Text> = match each(0..=2) {
    0 => ["Delete supplier", role(:button, "Delete"), "Undo"]
    1 => ["Backups and more", "Empty the register", "Replace"]
    else => ["Requirements", "Delete Roofing", role(:button, "Delete"), "Keep this one"]
  }

  for target in presses { tab.click(target) }
  for reader in [tab, other, open_tab("/")] {
    from_menu(reader, "Download the unreadable register")
    expect reader.downloads().last()?.text() == damaged
  }
}

test "after a failed save, a backup still has the change" {
  tab = open_tab("/suppliers/volt")
  tab.set_storage_full(true)
  tab.click("Edit details")
  tab.type("Name", "Volt Sisters")
  tab.click("Save")
  expect tab.has_text(css("main"), "This browser couldn't save your changes.")
  from_menu(tab, "Download a backup")
  expect tab.downloads()[0].text().contains("Volt Sisters")
}

test "a waiver that couldn't be saved isn't said to be saved" {
  is_full = each(false, true)
  tab = fill_in(:waiver, "Urgent")
  tab.set_storage_full(is_full)
  tab.click("Save")
  expect tab.is_visible("Saved the waiver.") == not is_full
}

test "the toast for any change, undo or redo is an error just if it wasn't saved" {
  is_full = each(false, true)
  tab = fill_in(:waiver, "Urgent")
  tab.click("Save")
  presses: List<Text> = match each(0..=4) {
    0 => ["Edit details", "Save"]
    1 => ["Delete supplier", role(:button, "Delete")]
    2 => ["Start your own", "Replace"]
    3 => ["Undo the last change"]
    else => {
      tab.click("Undo")
      ["Redo"]
    }
  }

  wait(1m)
  tab.set_storage_full(is_full)
  for target in presses {
    tab.click(target)
    if target == "Edit details" { tab.type("Name", "Oak") }
  }

  expect tab.count(css("[data-kind]")) == 1
  expect tab.attribute(css("[data-kind]"), "data-kind") == if is_full { "error" } else { "info" }
  expect tab.has_text(css("[data-kind]"), "couldn't save") == is_full
}

test "a reload doesn't throw away a change that couldn't be saved unasked" {
  tab = fill_in(:waiver, "Urgent")
  tab.set_storage_full(true)
  tab.click("Save")
  tab.reload()
  expect tab.browser_messages() == ["Leave site?"]
}

test "a backup with names that look the same, or an order number that looks blank, still restores" {
  tab = open_tab("/")
  tab.click("Keep this one")
  backup = saved_json(tab).replace("Head Office", "Harbor\u{a0}Lab").replace("PO-1041", "\u{200b}")
  restore(tab, backup)
  tab.reload()
  expect saved_json(tab) == backup and tab.count(role(:alert)) == 0
  expect board(tab)
    == ["Northgate Exteriors, Summit Roofing", "Ironwood Contractors", "Copper & Slate"]
}
