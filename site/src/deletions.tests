// A deletion's question stays open while another tab changes the register.
import test_tabs { BrowserTab, open_tab, role }
import ./page_helpers {
  Form, confirm_deletion, delete, drop_backup, enter_dates, fill_in, from_menu, has_toast,
  keep_sample, saved_json, store_register,
}

with test_tabs

// Agrees to the question, and expects that to change nothing.
fn expect_refusal(tab: BrowserTab, answer: Str = "Delete") {
  before = saved_json(tab)
  tab.click(role(:button, answer))
  expect saved_json(tab) == before
  expect has_toast(tab, "info", "That has changed since you were asked, so it wasn't deleted.")
}

test "paperwork doesn't take a document that its question didn't count" {
  keep_sample()
  (tab, other) = (open_tab("/requirements"), open_tab("/suppliers/volt"))
  tab.click("Add paperwork")
  tab.type("Name", "Auto")
  tab.click("Save")
  tab.click("Delete Auto")
  expect tab.is_visible("No job will need it any more. 0 documents and 0 waivers will go with it.")
  other.click("Add document")
  other.type("Requirement", "Auto")
  enter_dates(other, "2027-01-01", "2027-12-31")
  other.type("Coverage", "1m")
  other.click("Save")
  expect_refusal(tab)

  tab.click("Delete Auto")
  expect tab.is_visible("No job will need it any more. 1 document and 0 waivers will go with it.")
  other.visit("/suppliers/juniper")
  other.click("Edit details")
  other.type("Contact person", "Kim Lee")
  other.click("Save")
  confirm_deletion(tab)
  expect not saved_json(tab).contains("Auto") and saved_json(tab).contains("Kim Lee")
}

test "a document isn't deleted if it's been extended meanwhile" {
  keep_sample()
  (tab, other) = (open_tab("/suppliers/ironwood"), open_tab("/suppliers/ironwood"))
  tab.click("Delete Hazmat training to Mar 21, 2027")
  other.click("Edit Hazmat training to Mar 21, 2027")
  other.type("Last day", "2030-03-21")
  other.click("Save")
  expect_refusal(tab)
}

test "nor is a supplier that's been given a waiver" {
  keep_sample()
  (tab, other) = (open_tab("/suppliers/ironwood"), open_tab("/suppliers/ironwood"))
  tab.click("Delete supplier")
  other.click("Add waiver")
  other.type("Requirement", "Roofing license")
  enter_dates(other, "2027-04-01", "2027-04-30")
  other.type("Reason", "Urgent")
  other.type("Approved by", "Lee")
  other.click("Save")
  expect_refusal(tab)
}

test "a document that another tab has deleted meanwhile is said to have changed" {
  keep_sample()
  (tab, other) = (open_tab("/suppliers/ironwood"), open_tab("/suppliers/ironwood"))
  tab.click("Delete Hazmat training to Mar 21, 2027")
  delete(other, "Delete Hazmat training to Mar 21, 2027")
  expect_refusal(tab)
  expect tab.is_disabled("Undo the last change") and not tab.is_visible("Undo")
}

test "whatever the question is about, it's refused just if that has changed, heard of or not" {
  form = Form.all[each(0..Form.all.size)]
  keep_sample()
  other = fill_in(form, "New words")
  other.click("Save")
  changed = saved_json(other)
  other.click("Undo")
  original = saved_json(other)
  other.close()

  // No form's record, nor anything that goes with one, has to do with Juniper's contact.
  tab = open_tab(form.address)
  is_heard = each(true, false)
  tab.click(form.delete_button())
  store_register(tab, changed, is_heard: is_heard)
  expect_refusal(tab)

  store_register(tab, original)
  tab.click(form.delete_button())
  store_register(tab, original.replace("Ben Carter", "Kim Lee"), is_heard: is_heard)
  confirm_deletion(tab)
  expect saved_json(tab).size < original.size - 20 and saved_json(tab).contains("Kim Lee")
}

test "the whole register isn't replaced if any of it has changed" {
  keep_sample()
  tab = open_tab("/")
  original = saved_json(tab)
  match each(0..=2) {
    0 => from_menu(tab, "Empty the register")
    1 => from_menu(tab, "Load the sample")
    else => drop_backup(tab, original)
  }

  store_register(tab, original.replace("Ben Carter", "Kim Lee"))
  expect_refusal(tab, "Replace")
}
