// Ways to use the page and read it back. In a test today is March 1, 2027, so the job that's first
// proposed runs from March 15 to 26.
import json
import test_tabs { BrowserTab, css, open_tab, role }
import time
import ./rules/register { Register }
import ./rules/sample

// Until it's saved, the sample's dates count from the day on which each tab is opened.
pub fn keep_sample() {
  tab = open_tab("/")
  tab.click("Keep this one")
  tab.close()
}

pub fn open_sample_unbooked() -> BrowserTab {
  today = time.date(Clock.now()).day_number()
  open_with_saved(json.encode(Register { ..sample.as_of(today), bookings: [] }))
}

pub fn open_with_saved(text: Str, address: Str = "/") -> BrowserTab {
  tab = open_tab(address)
  store_register(tab, text)
  tab.reload()
  tab
}

// Saves the text as another tab would. A tab that's asleep doesn't hear of that.
pub fn store_register(tab: BrowserTab, text: Str, is_heard: Bool = true) {
  tab.store(:unsent, "register", text, is_heard: is_heard)
}

pub fn saved_json(tab: BrowserTab) -> Text {
  tab.stored(:unsent, "register") else panic("the register isn't saved")
}

// The names under Cleared, Waived and Blocked.
pub fn board(tab: BrowserTab) -> List<Text> {
  ["cleared", "waived", "blocked"].map(
    verdict => tab.texts(css(".group[data-verdict={verdict}] .name")).join(", ")
  )
}

pub fn gaps_of(tab: BrowserTab, supplier: Str) -> List<Text> {
  tab.texts(css("article[aria-label='{supplier}'] .gap p"))
}

// Each piece of one bar of a timeline: its color, its width in days, and its words.
pub fn bar(tab: BrowserTab, within: Str, requirement: Str) -> List<Text> {
  pieces = "[aria-label='{within}'] .bar[aria-label=\"{requirement}\"] span"
  List.filled_by(tab.count(css(pieces)), index => {
    piece = css("{pieces}:nth-child({index + 1})")
    ["data-verdict", "style", "aria-label"]
      .map(name => tab.attribute(piece, name) else "none")
      .join(" ")
      .replace("flex-grow: ", "")
  })
}

pub fn enter_dates(tab: BrowserTab, first: Str, last: Str) {
  tab.type("First day", first)
  tab.type("Last day", last)
}

// Presses Save, and returns what the form says is wrong.
pub fn problem(tab: BrowserTab) -> Text {
  tab.click("Save")
  tab.texts(css("form [role=alert]")).join(" ")
}

pub fn form_title(tab: BrowserTab) -> Text { tab.texts(css("form h2")).join(" ") }

// `kind` is "info", "success" or "error".
pub fn has_toast(tab: BrowserTab, kind: Str, text: Str) -> Bool {
  tab.has_text(css("[data-kind={kind}]"), text)
}

// The texts in one column of a table, which counts from 1.
pub fn cells(tab: BrowserTab, within: Str, column: Int) -> List<Text> {
  tab.texts(css("{within} tbody tr > :nth-child({column})"))
}

// Each of the page's forms: where it is, the sample's record to open it for, and one of its fields.
pub table Form | address: Str          | record: Str                                     | field: Str {
  requirement  | "/requirements"       | "Hazmat training"                               | "Name"
  checklist    | "/requirements"       | "Harbor Lab"                                    | "Name"
  supplier     | "/suppliers/ironwood" | "details"                                       | "Contact person"
  document     | "/suppliers/ironwood" | "Hazmat training to Mar 21, 2027"               | "Policy or certificate number"
  waiver       | "/suppliers/ironwood" | "the waiver of Hazmat training to Apr 10, 2027" | "Reason"
  booking      | "/bookings"           | "the booking of Saffron Table for Catering at Head Office, Mar 29 – Apr 1, 2027" | "Order number"
}

pub fn Form.delete_button(self) -> Text {
  if self == :supplier { "Delete supplier" } else { "Delete {@record}" }
}

// Opens the form in a new tab, and types in it without saving.
pub fn fill_in(form: Form, text: Str) -> BrowserTab {
  tab = open_tab(form.address)
  tab.click("Edit {form.record}")
  tab.type(form.field, text)
  tab
}

// Presses a record's Delete button, and agrees to the question.
pub fn delete(tab: BrowserTab, button: Str) {
  tab.click(button)
  confirm_deletion(tab)
}

pub fn confirm_deletion(tab: BrowserTab) { tab.click(role(:button, "Delete")) }

pub fn from_menu(tab: BrowserTab, item: Str) {
  tab.click("Backups and more")
  tab.click(item)
}

// Chooses an item that replaces the register, and agrees to the question.
pub fn replace_from_menu(tab: BrowserTab, item: Str) {
  from_menu(tab, item)
  tab.click("Replace")
}

pub fn drop_backup(tab: BrowserTab, contents: [u8]) {
  from_menu(tab, "Restore a backup")
  tab.add_file("backup.json", "application/json", contents)
  tab.drop_files(css(".drop-zone"), ["backup.json"])
}

pub fn restore(tab: BrowserTab, backup: [u8]) {
  drop_backup(tab, backup)
  tab.click("Replace")
}
