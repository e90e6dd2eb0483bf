// Recovering from a register that can't be read. Storage that's nearly full is Chromium's own.
import json
import test_tabs { BrowserTab, css, open_tab, role }
import ./page_helpers {
  delete, fill_in, from_menu, has_toast, open_with_saved, problem, replace_from_menu, restore,
  saved_json, store_register,
}
import ./rules/fixtures { booking, days, document }
import ./rules/register { Register }
import ./rules/sample
import ./rules/suppliers { Document, Supplier }

with test_tabs

const warning = "The saved register can't be read, so this is the sample."
const no_room = "There's no room to keep the unreadable register"

// Each supplier has 18 documents, and there are 10 bookings for every 3 suppliers.
fn backup_of(supplier_count: Int) -> Text {
  documents = List.filled_by(18, at => Document {
    ..document("liability", days(20_800 + 30 * at, 20_829 + 30 * at), 5_000_000),
    reference: "GL-{at}-{"0".repeat(86)}",
  })

  json.encode(Register {
    ..sample.as_of(20_878),
    suppliers: List.filled_by(supplier_count, at => Supplier {
      id: "firm-{at}",
      name: "Firm {at}",
      checklists: ["catering"],
      documents,
    }),
    bookings: List.filled_by(supplier_count * 10 / 3, at => {
      booking(
        "PO-{at}",
        "firm-{at % supplier_count}",
        "lab",
        days(18_000 + at / supplier_count, 18_300),
      )
    }),
    is_sample: false,
  })
}

fn damaged(backup: Str) -> Text {
  (before, after) = backup.cut_text("minimum")
  "{before}minimun{after else panic("it has a minimum")}"
}

fn open_unreadable(text: Str) -> BrowserTab {
  tab = open_with_saved(text, "/requirements")
  expect tab.has_text(role(:alert), warning)
  tab
}

fn menu(tab: BrowserTab) -> List<Text> {
  tab.click("Backups and more")
  items = tab.texts(role(:menuitem))
  tab.press("escape")
  items
}

fn expect_saved(tab: BrowserTab, backup: Str) {
  expect tab.count(css("main [role=alert]")) == 0
  tab.reload()
  expect tab.count(css("main [role=alert]")) == 0 and saved_json(tab) == backup
}

test "saved text that's no register, or has a misspelled field, is reported and can be rescued" {
  text = each("damaged", damaged(backup_of(1)))
  tab = open_unreadable(text)
  tab.click("Download what was saved")
  expect tab.downloads()[0].text() == text
}

test "whatever is saved over an unreadable register, each tab can still download it" {
  set_time_limit(120s)
  (tab, other) = (open_tab("/suppliers/volt"), open_tab("/"))
  expect not menu(other).has("Download the unreadable register")

  text = `{"requirements":[{"id":"liability","name":"General lia`
  store_register(tab, text)
  tab.reload()
  match each(0..=3) {
    0 => {
      tab.click("Edit details")
      tab.type("Name", "Volt Sisters")
      tab.click("Save")
    }
    1 => {
      delete(tab, "Delete supplier")
      tab.click("Undo")
    }
    2 => replace_from_menu(tab, "Empty the register")
    else => {
      tab.click("Requirements")
      delete(tab, "Delete Roofing")
      tab.click("Keep this one")
    }
  }

  for reader in [tab, other, open_tab("/")] {
    from_menu(reader, "Download the unreadable register")
    expect reader.downloads().last()?.text() == text
  }
}

test "a register of 2.7 MB can be restored, once staff agree to lose its unreadable text" {
  set_time_limit(240s)
  backup = backup_of(600)
  expect backup.size / 100_000 == 27
  tab = open_unreadable(damaged(backup))
  restore(tab, backup)
  expect tab.is_visible(no_room)
  tab.click("Download the unreadable register")
  expect tab.downloads()[0].text() == damaged(backup)
  tab.click("Cancel")
  expect saved_json(tab) == damaged(backup) and tab.has_text(role(:alert), warning)

  restore(tab, backup)
  tab.click("Discard and replace")
  expect_saved(tab, backup)
  expect not menu(tab).has("Download the unreadable register")
}

test "it can be emptied too, and then there's room for its text" {
  set_time_limit(240s)
  text = damaged(backup_of(600))
  tab = open_unreadable(text)
  replace_from_menu(tab, "Empty the register")
  expect_saved(tab, json.encode(Register.empty()))
  from_menu(tab, "Download the unreadable register")
  expect tab.downloads()[0].text() == text
}

test "the text of one of 2 MB is kept until it's discarded, which gives its room back" {
  set_time_limit(240s)
  (backup, larger) = (backup_of(445), backup_of(760))
  expect (backup.size / 100_000, larger.size / 100_000) == (20, 35)
  tab = open_unreadable(damaged(backup))
  restore(tab, backup)
  expect_saved(tab, backup)
  from_menu(tab, "Discard the unreadable register")
  tab.click("Cancel")
  from_menu(tab, "Download the unreadable register")
  expect tab.downloads()[0].text() == damaged(backup)

  from_menu(tab, "Discard the unreadable register")
  tab.click("Discard")
  expect not menu(tab).has("Download the unreadable register")
  restore(tab, larger)
  expect_saved(tab, larger)
}

test "the sample that stands in isn't offered as a backup" {
  tab = open_unreadable("damaged")
  expect menu(tab) == ["Restore a backup", "Load the sample", "Empty the register"]
  replace_from_menu(tab, "Empty the register")
  expect menu(tab).has("Download a backup")
}

test "two texts are numbered in the menu, until one is discarded" {
  set_time_limit(120s)
  tab = open_tab("/")
  for text in ["first", "second"] {
    store_register(tab, text)
    tab.reload()
    replace_from_menu(tab, "Empty the register")
  }

  expect menu(tab).filter(it => it.contains("unreadable")) == [
    "Download unreadable register 1", "Discard unreadable register 1",
    "Download unreadable register 2", "Discard unreadable register 2",
  ]
  from_menu(tab, "Download unreadable register 1")
  from_menu(tab, "Discard unreadable register 1")
  expect tab.is_visible("Discard unreadable register 1?")
  tab.click("Discard")
  expect tab.is_visible("Discarded unreadable register 1.")
  from_menu(tab, "Download the unreadable register")
  expect tab.downloads().map(it => it.text()) == ["first", "second"]
}

// Where the unreadable text is. The page has kept several since before it offered more than one.
type Place = in_register | kept | in_register_and_two_kept

type Room = for_both | for_backup_alone | for_neither

// Each text is about 100 KB. Storage is then filled, apart from `free` characters.
fn open_crowded(place: Place, free: Int) -> (BrowserTab, List<Text>) {
  keys: List<Text> = match place {
    :in_register => ["register"]
    :kept => ["register.unread"]
    :in_register_and_two_kept => ["register", "register.unread", "register.unread.2"]
  }

  texts = keys.map(key => "{key}: {"d\u{e9}g\u{e2}t \u{1f4a5}".repeat(12_500)}")
  tab = open_tab("/suppliers/firm-0")
  store_register(tab, backup_of(1))
  for at, key in keys { tab.store(:unsent, key, texts[at]) }
  used = tab.stored_keys(:unsent).sum(key => (tab.stored(:unsent, key) else "").utf16_size())
  tab.store(:local, "filler", " ".repeat(5 * 1024 * 1024 - used - free))
  tab.reload()
  expect tab.is_visible("Download what was saved") == (place != :kept)
  (tab, texts)
}

// All the unreadable text that the warning and the menu let staff download.
fn offered(tab: BrowserTab) -> List<Text> {
  earlier = tab.downloads().size
  if tab.is_visible("Download what was saved") { tab.click("Download what was saved") }
  for item in menu(tab) {
    if item.starts_with("Download") and item.contains("unreadable") { from_menu(tab, item) }
  }

  tab.downloads()[earlier..].map(it => it.text()).sorted()
}

test "a backup is saved whenever it fits, and unreadable text goes only if it must and staff agree" {
  set_time_limit(240s)
  (place, room) = (Place.all[each(0..Place.all.size)], Room.all[each(0..Room.all.size)])
  (tab, texts) = open_crowded(place, if room == :for_both { 60_000 } else { 500 })
  backup = backup_of(if room == :for_neither { 80 } else { 10 })
  before = saved_json(tab)
  restore(tab, backup)
  expect tab.is_visible(no_room) == (room == :for_backup_alone)
  match room {
    :for_both => {
      expect_saved(tab, backup)
      expect offered(tab) == texts.sorted()
    }
    :for_backup_alone => {
      tab.click("Cancel")
      expect saved_json(tab) == before and offered(tab) == texts.sorted()
      restore(tab, backup)
      tab.click("Download the unreadable register")
      given_up = tab.downloads().last()?.text() else panic("nothing was downloaded")
      tab.click("Discard and replace")
      expect_saved(tab, backup)
      expect (offered(tab) + [given_up]).sorted() == texts.sorted()
    }
    :for_neither => {
      expect tab.is_visible("This browser couldn't save that change.")
      expect saved_json(tab) == before and offered(tab) == texts.sorted()
    }
  }
}

test "several texts go together if one isn't enough, and each is offered first" {
  set_time_limit(240s)
  (tab, texts) = open_crowded(:in_register_and_two_kept, 500)
  restore(tab, backup_of(30))
  for number in 1..=2 { tab.click("Download unreadable register {number}") }
  given_up = tab.downloads().map(it => it.text())
  tab.click("Discard and replace")
  expect_saved(tab, backup_of(30))
  expect (offered(tab) + given_up).sorted() == texts.sorted()
}

test "a change to the sample that stands in never costs the text, and is saved if there's room" {
  set_time_limit(240s)
  has_room = each(true, false)
  (tab, texts) = open_crowded(:in_register_and_two_kept, if has_room { 60_000 } else { 500 })
  tab.visit("/suppliers/volt")
  tab.click("Edit details")
  tab.type("Name", "Volt Sisters")
  expect problem(tab) == if has_room { "" } else { "This browser couldn't save that change." }
  if not has_room { tab.click("Cancel") }
  expect saved_json(tab).contains("Volt Sisters") == has_room and offered(tab) == texts.sorted()
}

test "no text goes if it, or the register, has changed since staff were asked" {
  set_time_limit(240s)
  (tab, _) = open_crowded(:kept, 500)
  (is_restoring, key) =
    each((false, "register.unread"), (true, "register.unread"), (true, "register"))
  if is_restoring {
    restore(tab, backup_of(10))
  } else {
    from_menu(tab, "Discard the unreadable register")
  }

  changed = (tab.stored(:unsent, key) else "").replace(": d", ": D").replace("Firm 0", "Firm Z")
  tab.store(:unsent, key, changed, is_heard: false)
  before = (saved_json(tab), tab.stored(:unsent, "register.unread"))
  tab.click(if is_restoring { "Discard and replace" } else { "Discard" })
  expect tab.is_visible("That has changed since you were asked, so it wasn't deleted.")
  expect (saved_json(tab), tab.stored(:unsent, "register.unread")) == before
}

test "nor does it go for a browser that saves nothing" {
  tab = open_unreadable("damaged ".repeat(100))
  tab.set_storage_full(true)
  replace_from_menu(tab, "Empty the register")
  expect tab.is_visible("This browser couldn't save that change.")
  expect offered(tab) == ["damaged ".repeat(100)]
}

test "in such a browser, nothing is deleted from the sample that stands in" {
  tab = open_with_saved("damaged", "/suppliers/volt")
  tab.set_storage_full(true)
  delete(tab, "Delete supplier")
  expect has_toast(tab, "error", "This browser couldn't save that change.")
  expect tab.texts(css("h1")) == ["Volt Brothers"]
  expect tab.has_text(css("main [role=alert]"), warning) and saved_json(tab) == "damaged"
}

test "text that turns up under an open tab is kept, whatever that tab does next" {
  tab = fill_in(:supplier, "Our words")
  tab.click("Save")
  store_register(tab, "damaged", is_heard: each(true, false))
  presses: List<Text> = match each(0..=2) {
    0 => ["Undo the last change"]
    1 => ["Edit details", "Save"]
    else => ["Backups and more", "Empty the register", "Replace"]
  }

  for target in presses { tab.click(target) }
  expect tab.count(css("form")) == 0 and offered(tab) == ["damaged"]
}

test "such a tab can restore a backup in that text's place" {
  set_time_limit(240s)
  (tab, texts) = open_crowded(:in_register, 500)
  store_register(tab, backup_of(1))
  store_register(tab, texts[0])
  restore(tab, backup_of(10))
  tab.click("Discard and replace")
  expect_saved(tab, backup_of(10))
}

test "once it has saved over that text, its earlier changes can't be undone" {
  tab = fill_in(:supplier, "Our words")
  tab.click("Save")
  store_register(tab, "damaged")
  tab.click("Edit details")
  tab.type("Contact person", "Later words")
  tab.click("Save")
  tab.click("Undo the last change")
  expect saved_json(tab).contains("Our words") and tab.is_disabled("Undo the last change")
}
