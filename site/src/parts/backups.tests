import json
import test_tabs { open_tab, role }
import ../one_firm { open_with_ash, policy }
import ../page_helpers { board, drop_backup, from_menu, replace_from_menu, restore, saved_json }

with test_tabs

test "a backup brings back a register that was emptied, and a cut one is refused" {
  tab = open_tab("/")
  before = board(tab)
  from_menu(tab, "Download a backup")
  backup = tab.downloads()[0]
  expect backup.name == "supplier-register-2027-03-01.json"
  replace_from_menu(tab, "Empty the register")

  drop_backup(tab, backup.body[..900])
  expect tab.is_visible("That isn't a backup, or it's damaged. Nothing was changed.")
  tab.click("Close")
  expect board(tab) == ["", "", ""]
  drop_backup(tab, backup.body)
  expect tab.is_visible("Replace this register with a backup of 8 suppliers?")
  tab.click("Replace")
  expect board(tab) == before
}

const lab_needs = `"needs":[{"requirement":"liability","minimum":5000000}]`

test "a backup with a misspelled or missing field is refused, and clears nobody" {
  tab = open_with_ash([policy(1_000_000, "01-01", "12-31")])
  from_menu(tab, "Download a backup")
  backup = tab.downloads()[0].text()
  for damaged in [
    backup.replace(`"minimum":5000000`, `"minimun":5000000`),
    backup.replace(`,"minimum":5000000`, ""),
    backup.replace(",{lab_needs}", ""),
    backup.replace(`"waivers"`, `"wavers"`),
  ] {
    drop_backup(tab, damaged)
    expect tab.is_visible("That isn't a backup, or it's damaged. Nothing was changed.")
    tab.click("Close")
    expect board(tab) == ["", "", "Ash"] and saved_json(tab) == backup
  }
}

test "a backup that's been repaired by hand restores, whatever its spacing and order" {
  tab = open_with_ash([policy(1_000_000, "01-01", "12-31")])
  from_menu(tab, "Download a backup")
  repaired = tab.downloads()[0]
    .text()
    .replace(
      `"id":"lab","scope":"site","name":"Lab",` + lab_needs,
      `"needs":[{"minimum":1000000,"requirement":"liability"}],"name":"Lab","scope":"site","id":"lab"`,
    )
  restore(tab, json.pretty(repaired))
  expect board(tab) == ["Ash", "", ""]
}

test "a backup with names that look the same, or an order number that looks blank, still restores" {
  tab = open_tab("/")
  tab.click("Keep this one")
  backup = saved_json(tab).replace("Head Office", "Harbor\u{a0}Lab").replace("PO-1041", "\u{200b}")
  restore(tab, backup)
  tab.reload()
  expect saved_json(tab) == backup and tab.count(role(:alert)) == 0
  expect board(tab)
    == ["Northgate Exteriors, Summit Roofing", "Ironwood Contractors", "Copper & Slate"]
}
