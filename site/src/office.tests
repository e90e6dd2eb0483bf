import test_tabs { BrowserTab, css, open_tab, role }
import ./page_helpers {
  Form, board, delete, fill_in, keep_sample, problem, saved_json, store_register,
}

with test_tabs

fn begin_waiver(tab: BrowserTab, requirement: Str, from: Str) {
  tab.click("Waive: {requirement} for Copper & Slate from {from}")
  tab.type("Reason", "Urgent")
  tab.type("Approved by", "Lee")
}

test "changes can be undone and redone, one at a time" {
  tab = open_tab("/")
  begin_waiver(tab, "General liability", "Mar 15")
  tab.click("Save")
  begin_waiver(tab, "Workers' comp", "Mar 18")
  tab.click("Save")
  expect board(tab)[2] == ""
  tab.click("Undo")
  expect board(tab)[2] == "Copper & Slate" and tab.is_visible("Waived by Lee: Urgent")
  tab.click("Undo the last change")
  expect not tab.is_visible("Waived by Lee: Urgent") and tab.is_disabled("Undo the last change")
  tab.click("Redo")
  tab.press("ctrl+shift+z")
  tab.reload()
  expect board(tab)[2] == ""
}

test "just the last 50 changes can be undone" {
  set_time_limit(240s)
  keep_sample()
  tab = open_tab("/suppliers/juniper")
  for number in 1..=51 {
    tab.click("Edit details")
    tab.type("Contact person", "Person {number}")
    tab.click("Save")
  }

  for _ in 0..50 { tab.click("Undo the last change") }
  expect tab.texts(css("hgroup p")) == ["Person 1 · office@juniper.example"]
  expect tab.is_visible("Undone.") and tab.is_disabled("Undo the last change")
  tab.click("Redo")
  expect tab.texts(css("hgroup p")) == ["Person 2 · office@juniper.example"]
  expect tab.is_visible("Redone.")
}

test "two tabs with forms open at once both save, and neither can undo the other's work" {
  (one, other) = (open_tab("/"), open_tab("/"))
  begin_waiver(one, "General liability", "Mar 15")
  begin_waiver(other, "Workers' comp", "Mar 18")
  one.click("Save")
  other.click("Save")
  expect board(one)[2] == "" and board(other)[2] == ""
  expect one.is_disabled("Undo the last change") and not one.is_visible("Undo")
}

test "renaming a site doesn't drop a need that another tab gave it meanwhile" {
  (one, other) = (open_tab("/requirements"), open_tab("/requirements"))
  one.click("Edit Harbor Lab")
  other.click("Edit Harbor Lab")
  other.click(role(:checkbox, "Background check"))
  other.click("Save")
  one.type("Name", "Dock Lab")
  one.click("Save")
  other.click("Job check")
  expect board(other)[0] == "Summit Roofing"
}

test "a form that was left open doesn't bring back a waiver that's been withdrawn" {
  (one, other) = (open_tab("/suppliers/ironwood"), open_tab("/suppliers/ironwood"))
  one.click("Edit the waiver of Hazmat training to Apr 10, 2027")
  delete(other, "Delete the waiver of Hazmat training to Apr 10, 2027")
  one.click("Save")
  other.click("Job check")
  expect board(other)[2] == "Copper & Slate, Ironwood Contractors"
}

test "of any two forms that are open at once, the later save keeps the earlier one" {
  (early, late) = (Form.all[each(0..Form.all.size)], Form.all[each(0..Form.all.size)])
  (one, other) = (fill_in(early, "Early words"), fill_in(late, "Late words"))
  one.click("Save")
  refusal = problem(other)
  expect saved_json(one).contains("Early words")
  if early == late {
    expect refusal.contains("another tab") and other.value(late.field) == "Late words"
  } else {
    expect refusal == "" and saved_json(one).contains("Late words")
  }
}

test "no form brings back a record that another tab has deleted" {
  form = Form.all[each(0..Form.all.size)]
  (one, other) = (fill_in(form, "Late words"), open_tab(form.address))
  delete(other, form.delete_button())
  theirs = saved_json(other)

  // A supplier's form goes with its file.
  if form == :supplier { expect one.count(css("form")) == 0 } else { one.click("Save") }
  expect saved_json(other) == theirs
}

test "Undo doesn't erase what another tab saved while this one was asleep" {
  tab = fill_in(:supplier, "Our words")
  tab.click("Save")
  store_register(tab, saved_json(tab).replace("Juniper", "Their"), is_heard: false)
  tab.click("Undo the last change")
  expect saved_json(tab).contains("Their Kitchen")
}

// A tab misses another's save if it's asleep, and doesn't take one while it has unsaved changes.
type Hearing = awake | asleep | unsaved
type Act = undo | undo_by_toast | redo | save_form | delete

test "nothing that a tab does erases another's save, whether or not it heard of that" {
  (hearing, act) = (Hearing.all[each(0..Hearing.all.size)], Act.all[each(0..Act.all.size)])
  keep_sample()
  tab = fill_in(:supplier, "Our words")
  tab.set_storage_full(hearing == :unsaved)
  tab.click("Save")
  if act == :redo { tab.click("Undo") }
  tab.set_storage_full(false)

  theirs = saved_json(tab).replace("Juniper", "Their")
  store_register(tab, theirs, is_heard: hearing != :asleep)
  match act {
    :undo => tab.press("ctrl+z")
    :undo_by_toast => if hearing != :awake { tab.click("Undo") }
    :redo => tab.press("ctrl+shift+z")
    :save_form => {
      tab.click("Edit details")
      tab.click("Save")
    }
    :delete => delete(tab, "Delete supplier")
  }

  expect saved_json(tab).contains("Their Kitchen")
}

test "a tab that's refused because it was asleep catches up" {
  tab = fill_in(:supplier, "Our words")
  tab.click("Save")
  store_register(tab, saved_json(tab).replace("Our", "Their"), is_heard: false)
  if each(true, false) {
    tab.click("Undo the last change")
    expect tab.is_visible("Another tab has changed the register, so that can't be done.")
  } else {
    tab.click("Edit details")
    expect problem(tab)
      == "This can't be saved, because another tab has changed or deleted it. Cancel to see how it stands now."
    tab.click("Cancel")
  }

  expect tab.has_text(css("hgroup"), "Their words") and tab.is_disabled("Undo the last change")
}
