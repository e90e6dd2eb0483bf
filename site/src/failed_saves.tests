// Changes that are made while the browser refuses to save them.
import test_tabs { css, open_tab, wait }
import ./page_helpers { delete, fill_in, from_menu }

with test_tabs

test "after a failed save, a backup still has the change" {
  tab = open_tab("/suppliers/volt")
  tab.set_storage_full(true)
  tab.click("Edit details")
  tab.type("Name", "Volt Sisters")
  tab.click("Save")
  expect tab.has_text(css("main"), "This browser couldn't save your changes.")
  from_menu(tab, "Download a backup")
  expect tab.downloads()[0].text().contains("Volt Sisters")
}

test "a waiver that couldn't be saved isn't said to be saved" {
  is_full = each(false, true)
  tab = fill_in(:waiver, "Urgent")
  tab.set_storage_full(is_full)
  tab.click("Save")
  expect tab.is_visible("Saved the waiver.") == not is_full
}

type Act = save_form | delete | start_afresh | undo | redo

test "the toast for any change, undo or redo is an error just if it wasn't saved" {
  (is_full, act) = (each(false, true), Act.all[each(0..Act.all.size)])
  tab = fill_in(:waiver, "Urgent")
  tab.click("Save")
  if act == :redo { tab.click("Undo") }
  wait(1m)
  tab.set_storage_full(is_full)
  match act {
    :save_form => {
      tab.click("Edit details")
      tab.type("Name", "Oak")
      tab.click("Save")
    }
    :delete => delete(tab, "Delete supplier")
    :start_afresh => {
      tab.click("Start your own")
      tab.click("Replace")
    }
    :undo => tab.click("Undo the last change")
    :redo => tab.click("Redo")
  }

  expect tab.count(css("[data-kind]")) == 1
  expect tab.attribute(css("[data-kind]"), "data-kind") == if is_full { "error" } else { "info" }
  expect tab.has_text(css("[data-kind]"), "couldn't save") == is_full
}

test "a reload doesn't throw away a change that couldn't be saved unasked" {
  tab = fill_in(:waiver, "Urgent")
  tab.set_storage_full(true)
  tab.click("Save")
  tab.reload()
  expect tab.browser_messages() == ["Leave site?"]
}
