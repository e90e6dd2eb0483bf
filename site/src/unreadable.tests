// Recovering from a register that can't be read. Storage that's nearly full is Chromium's own.
import json
import test_tabs { BrowserTab, css, open_tab, role }
import ./page_helpers { drop_backup, from_menu, saved_json }
import ./rules/fixtures { booking, days, document }
import ./rules/register { Register }
import ./rules/sample
import ./rules/suppliers { Document, Supplier }

with test_tabs

const warning = "The saved register can't be read, so this is the sample."
const no_room = "There's no room to keep the unreadable register"

// Each supplier has 18 documents, and there are 10 bookings for every 3 suppliers.
fn backup_of(supplier_count: Int) -> Text {
  documents = List.filled_by(18, at => Document {
    ..document("liability", days(20_800 + 30 * at, 20_829 + 30 * at), 5_000_000),
    reference: "GL-{at}-{"0".repeat(86)}",
  })

  json.encode(Register {
    ..sample.as_of(20_878),
    suppliers: List.filled_by(supplier_count, at => Supplier {
      id: "firm-{at}",
      name: "Firm {at}",
      checklists: ["catering"],
      documents,
    }),
    bookings: List.filled_by(supplier_count * 10 / 3, at => {
      booking("PO-{at}", "firm-{at % supplier_count}", "lab", days(18_000 + at / 10, 18_300))
    }),
    is_sample: false,
  })
}

fn damaged(backup: Str) -> Text {
  (before, after) = backup.cut_text("minimum")
  "{before}minimun{after else panic("it has a minimum")}"
}

fn open_unreadable(text: Str) -> BrowserTab {
  tab = open_tab("/requirements")
  tab.store(:unsent, "register", text)
  tab.reload()
  expect tab.has_text(role(:alert), warning)
  tab
}

fn restore(tab: BrowserTab, backup: Str) {
  drop_backup(tab, backup)
  tab.click("Replace")
}

fn menu(tab: BrowserTab) -> List<Text> {
  tab.click("Backups and more")
  items = tab.texts(role(:menuitem))
  tab.press("escape")
  items
}

fn expect_saved(tab: BrowserTab, backup: Str) {
  expect tab.count(css("main [role=alert]")) == 0
  tab.reload()
  expect tab.count(css("main [role=alert]")) == 0 and saved_json(tab) == backup
}

test "a register of 2.7 MB can be restored, once staff agree to lose its unreadable text" {
  set_time_limit(240s)
  backup = backup_of(600)
  expect backup.size / 100_000 == 27
  tab = open_unreadable(damaged(backup))
  restore(tab, backup)
  expect tab.is_visible(no_room)
  tab.click("Download the unreadable register")
  expect tab.downloads()[0].text() == damaged(backup)
  tab.click("Cancel")
  expect saved_json(tab) == damaged(backup) and tab.has_text(role(:alert), warning)

  restore(tab, backup)
  tab.click("Discard and replace")
  expect_saved(tab, backup)
  expect not menu(tab).has("Download the unreadable register")
}

test "it can be emptied too, and then there's room for its text" {
  set_time_limit(240s)
  text = damaged(backup_of(600))
  tab = open_unreadable(text)
  from_menu(tab, "Empty the register")
  tab.click("Replace")
  expect_saved(tab, json.encode(Register.empty()))
  from_menu(tab, "Download the unreadable register")
  expect tab.downloads()[0].text() == text
}

test "the text of one of 2 MB is kept until it's discarded, which gives its room back" {
  set_time_limit(240s)
  (backup, larger) = (backup_of(445), backup_of(760))
  expect (backup.size / 100_000, larger.size / 100_000) == (20, 35)
  tab = open_unreadable(damaged(backup))
  restore(tab, backup)
  expect_saved(tab, backup)
  from_menu(tab, "Discard the unreadable register")
  tab.click("Cancel")
  from_menu(tab, "Download the unreadable register")
  expect tab.downloads()[0].text() == damaged(backup)

  from_menu(tab, "Discard the unreadable register")
  tab.click("Discard")
  expect not menu(tab).has("Download the unreadable register")
  restore(tab, larger)
  expect_saved(tab, larger)
}

test "the sample that stands in isn't offered as a backup" {
  tab = open_unreadable("damaged")
  expect menu(tab) == ["Restore a backup", "Load the sample", "Empty the register"]
  from_menu(tab, "Empty the register")
  tab.click("Replace")
  expect menu(tab).has("Download a backup")
}
