import test_tabs { BrowserTab, css, in_row, open_tab }
import ../page_helpers {
  form_title, keep_sample, board, confirm_deletion, delete, problem, saved_json, store_register,
}
import ../two_firms {
  book_ash, open_booked, open_on_june_job, redate_policy, show_ash, show_bookings, show_job,
}

with test_tabs

// What a card on the job check has at its foot.
fn offer(tab: BrowserTab, supplier: Str) -> Text {
  tab.texts(css("article[aria-label='{supplier}'] footer")).join("")
}

test "a cleared firm is booked under a trimmed order number, and a blocked one can't be" {
  tab = open_on_june_job()
  expect board(tab) == ["Ash", "", "Birch"]
  expect (offer(tab, "Ash"), offer(tab, "Birch")) == ("Book", "")
  tab.click("Book Ash")
  expect tab.is_visible("Roofing at Lab, Jun 7 – Jun 18, 2027")
  tab.type("Order number", "   ")
  expect problem(tab) == "Give an order number."
  tab.type("Order number", " PO-1 ")
  expect problem(tab) == "" and saved_json(tab).contains(`"order":"PO-1"`)
  tab.reload()
  expect (offer(tab, "Ash"), offer(tab, "Birch")) == ("Booked: PO-1", "")
}

test "a new booking's form has the job's dates as a line, and a saved one's has fields for them" {
  keep_sample()
  tab = open_tab("/")
  job = "Roofing at Harbor Lab, Mar 15 – Mar 26, 2027"
  tab.click("Book Summit Roofing")
  expect form_title(tab) == "Book Summit Roofing" and tab.texts(css("form p")) == [job]
  expect tab.texts(css("form label")) == ["Order number"]
  tab.type("Order number", "PO-9")
  tab.click("Save")
  expect tab.is_visible("Saved the booking.")

  show_bookings(tab)
  tab.click("Edit the booking of Summit Roofing for {job}")
  expect form_title(tab) == "Booking for Summit Roofing" and tab.texts(css("form p")) == [job]
  expect tab.texts(css("form label")) == ["Order number", "First day", "Last day"]
}

test "a waived firm can be booked, and that can be undone" {
  tab = open_tab("/")
  tab.click("Book Ironwood Contractors")
  tab.type("Order number", "PO-1")
  tab.click("Save")
  expect offer(tab, "Ironwood Contractors") == "Booked: PO-1"
  tab.click("Undo")
  expect offer(tab, "Ironwood Contractors") == "Book"
}

test "a card says that it's booked for just that very job, even once it's blocked" {
  tab = open_booked()
  for (site, first) in [("Office", "06-07"), ("Lab", "06-08")] {
    show_job(tab, site, first, "06-18")
    expect offer(tab, "Ash") == "Book"
  }

  redate_policy(tab, "$5,000,000", "01-01", "06-10")
  show_job(tab, "Lab", "06-07", "06-18")
  expect board(tab)[2] == "Ash, Birch" and offer(tab, "Ash") == "Booked: PO-1"
}

test "a booking is refused if another tab has deleted the policy, whether or not this one heard" {
  tab = open_on_june_job()
  tab.click("Book Ash")
  tab.type("Order number", "PO-1")
  if each(true, false) {
    delete(open_tab("/suppliers/ash"), in_row("$5,000,000", css("[data-tip=Delete]")))
  } else {
    store_register(tab, saved_json(tab).replace(`"amount":5`, `"amount":4`), is_heard: false)
  }

  theirs = saved_json(tab)
  expect problem(tab) == "Ash may not be used on those dates."
  expect saved_json(tab) == theirs and theirs.contains(`"bookings":[]`)
  tab.click("Cancel")
  expect board(tab) == ["", "", "Ash, Birch"]
}

test "of two tabs that book the same job at once, the second is refused" {
  (tab, other) = (open_on_june_job(), open_tab("/"))
  tab.click("Book Ash")
  tab.type("Order number", "PO-2")
  show_job(other, "Lab", "06-07", "06-18")
  book_ash(other, "PO-1")
  expect problem(tab) == "Ash is already booked for that job (order PO-1)."
}

test "a booking is refused if another tab has deleted its work, its site or its firm" {
  tab = open_on_june_job()
  tab.click("Book Ash")
  tab.type("Order number", "PO-1")
  (address, name) =
    each(("/requirements", "Roofing"), ("/requirements", "Lab"), ("/suppliers/ash", "supplier"))
  delete(open_tab(address), "Delete {name}")
  expect problem(tab)
    == "This can't be saved, because something that it names was deleted in another tab."
}

test "a booking's site, work and firm can't be deleted, but another site can" {
  tab = open_booked()
  before = saved_json(tab)
  tab.click("Requirements")
  for name in ["Lab", "Roofing"] {
    tab.click("Delete {name}")
    expect tab.is_visible("{name} has bookings. Delete those first.")
  }

  show_ash(tab)
  tab.click("Delete supplier")
  expect tab.is_visible("Ash has bookings. Delete those first.") and saved_json(tab) == before
  tab.click("Requirements")
  delete(tab, "Delete Office")
  expect tab.is_visible("Deleted Office.")
}

test "nor is a site deleted if another tab books it while this one is asking" {
  (other, tab) = (open_on_june_job(), open_tab("/requirements"))
  tab.click("Delete Lab")
  book_ash(other, "PO-1")
  confirm_deletion(tab)
  expect tab.is_visible("Lab has bookings. Delete those first.")
  expect offer(other, "Ash") == "Booked: PO-1"
}
