import test_tabs { BrowserTab, css, in_row }
import ../page_helpers { cells, delete, enter_dates, gaps_of, problem }
import ../two_firms {
  groups, link_number, open_at_risk, open_booked, open_on_old_jobs, show_ash, show_bookings,
  take_roofing_off_ash,
}

with test_tabs

// Returns what the form says is wrong, if it's refused.
fn redate(tab: BrowserTab, order: Str, first: Str, last: Str) -> Text {
  show_bookings(tab)
  tab.click(in_row("Order {order}", css("[data-tip=Edit]")))
  enter_dates(tab, "2027-{first}", "2027-{last}")
  refusal = problem(tab)
  if refusal != "" { tab.click("Cancel") }
  refusal
}

const unusable = "Ash may not be used on those dates."

test "a booking's dates can change, so long as that adds no blocked day" {
  tab = open_at_risk()
  expect redate(tab, "PO-1", "06-07", "06-19") == unusable
  expect redate(tab, "PO-1", "06-01", "06-15") == "" and groups(tab) == ["At risk: PO-1"]
  expect redate(tab, "PO-1", "06-01", "06-10") == "" and groups(tab) == ["Covered: PO-1"]
  expect redate(tab, "PO-1", "06-01", "06-11") == unusable
  expect redate(tab, "PO-1", "06-02", "06-01") == "The last day can't be before the first."
  tab.click("Undo the last change")
  expect groups(tab) == ["At risk: PO-1"] and tab.is_visible("Roofing at Lab, Jun 1 – Jun 15, 2027")
}

test "nor can they change to make it the same job as another" {
  expect redate(open_on_old_jobs(), "PO-2", "02-22", "03-01")
    == "Ash is already booked for that job (order PO-1)."
}

test "once its firm isn't listed, a booking can be shortened or deleted, but not lengthened" {
  tab = open_booked()
  take_roofing_off_ash(tab)
  expect groups(tab) == ["At risk: PO-1"] and link_number(tab) == "1"
  expect tab.is_visible("No longer listed for this work.") and gaps_of(tab, "Ash").is_empty()
  expect redate(tab, "PO-1", "06-07", "06-17") == ""
  expect redate(tab, "PO-1", "06-07", "06-18") == unusable
  delete(tab, "Delete the booking of Ash for Roofing at Lab, Jun 7 – Jun 17, 2027")
  expect groups(tab).is_empty() and link_number(tab) == ""
  tab.click("Requirements")
  delete(tab, "Delete Lab")
  expect tab.is_visible("Deleted Lab.")
}

test "a supplier's page lists its own bookings, whose order numbers can be changed there" {
  tab = open_on_old_jobs()
  show_ash(tab)
  expect List.filled_by(5, at => cells(tab, "#bookings", at + 1).join("; ")) == [
    "PO-1; PO-2",
    "Roofing; Roofing",
    "Lab; Lab",
    "Feb 22 – Mar 1, 2027; Feb 22 – Feb 28, 2027",
    "Covered; Finished",
  ]
  tab.click(in_row("PO-2", css("[data-tip=Edit]")))
  tab.type("Order number", "PO-1")
  expect problem(tab) == "" and cells(tab, "#bookings", 1) == ["PO-1", "PO-1"]
  tab.visit("/suppliers/birch")
  expect tab.is_visible("Nothing is booked.")
}
