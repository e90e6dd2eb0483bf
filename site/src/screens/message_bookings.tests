// The lists that bookings get in a message, and the rest of their orders.
import test_tabs { BrowserTab, role, wait }
import ../message_helpers { draft_for, recipients, tick }
import ../page_helpers { delete, problem }
import ../two_firms {
  book_ash, link_number, open_at_risk, open_booked, open_on_old_jobs, open_with_both, redate_policy,
  show_job, open_on_june_job, show_bookings, take_roofing_off_ash, waive_june_gap,
}

with test_tabs

// The paragraphs between a message's greeting and its two closing ones.
fn lists_for(tab: BrowserTab, supplier: Str) -> List<Text> {
  body = draft_for(tab, supplier)
  paragraphs = body.split_text("\n\n").list()
  paragraphs[1..paragraphs.size - 2].map(it => "{it}")
}

const june_opening =
  "We've booked Ash for Roofing at Lab, Jun 7 – Jun 18, 2027 (order PO-1). For that job we need:"

const too_low =
  "- Liability: Covers $1,000,000, but $5,000,000 is needed. The lower amount applies to"

test "a covered booking needs no message, even if its firm is no longer listed" {
  tab = open_booked()
  expect recipients(tab).is_empty()
  take_roofing_off_ash(tab)
  expect recipients(tab).is_empty()
}

test "a booked gap is chased with no tick, and no other firm hears of the booking" {
  tab = open_at_risk()
  expected: List<Text> = [june_opening, "{too_low} Jun 11 – Dec 31, 2027."]
  expect recipients(tab) == ["Ash (1 item)"] and lists_for(tab, "Ash") == expected
  tick(tab)
  expect lists_for(tab, "Ash") == expected
  expect lists_for(tab, "Birch") == [
    "We're considering Birch for Roofing at Lab, Jun 7 – Jun 18, 2027. For that job we need:",
    "{too_low} Jan 1 – Dec 31, 2027.",
  ]
}

test "it's still chased if it's waived, or the firm is no longer listed" {
  tab = open_at_risk()
  waive_june_gap(tab, "06-18")
  expected: List<Text> = [
    june_opening,
    "{too_low} Jun 11 – Dec 31, 2027. We've waived this for Jun 11 – Jun 18, 2027 only.",
  ]
  expect lists_for(tab, "Ash") == expected
  take_roofing_off_ash(tab)
  expect lists_for(tab, "Ash") == expected
}

test "a booking's past gap is chased only once that job is ticked" {
  tab = open_on_old_jobs()
  redate_policy(tab, "$5,000,000", "03-01", "12-31")
  expect recipients(tab).is_empty()
  tick(tab)
  expect lists_for(tab, "Ash") == [
    "We've booked Ash for Roofing at Lab, Feb 22 – Feb 28, 2027 (order PO-2). For that job we need:",
    "{too_low} Jan 1 – Feb 28, 2027.",
  ]
}

test "bookings come by first day and before the ticked job, each with the routine item it shares" {
  tab = open_with_both()
  for (order, first, last) in [("PO-1", "04-05", "04-09"), ("PO-2", "03-15", "03-26")] {
    show_job(tab, "Office", first, last)
    book_ash(tab, order)
  }

  redate_policy(tab, "$1,000,000", "01-01", "03-20")
  show_job(tab, "Lab", "05-03", "05-07")
  tick(tab)
  expect link_number(tab) == "2" and recipients(tab) == ["Ash (3 items)", "Birch (1 item)"]
  shared = "- Liability (at least $1,000,000): Expires on Mar 20, 2027. We need this even without that job."
  expect lists_for(tab, "Ash") == [
    "We've booked Ash for Roofing at Office, Mar 15 – Mar 26, 2027 (order PO-2). For that job we need:",
    shared,
    "We've booked Ash for Roofing at Office, Apr 5 – Apr 9, 2027 (order PO-1). For that job we need:",
    shared,
    "We're considering Ash for Roofing at Lab, May 3 – May 7, 2027. For that job we need:",
    "- Liability (at least $5,000,000): Expires on Mar 20, 2027.",
  ]
}

fn book_job(tab: BrowserTab, order: Str, site: Str, first: Str, last: Str) {
  show_job(tab, site, first, last)
  book_ash(tab, order)
}

// PO-1 has the Lab in June, and then the Office in July and in April.
fn open_on_long_order() -> BrowserTab {
  tab = open_booked()
  book_job(tab, "PO-1", "Office", "07-05", "07-09")
  book_job(tab, "PO-1", "Office", "04-05", "04-09")
  tab
}

fn cut_policy(tab: BrowserTab) { redate_policy(tab, "$5,000,000", "01-01", "06-10") }

const june_item = "{too_low} Jun 11 – Dec 31, 2027."
const april_job = "Roofing at Office, Apr 5 – Apr 9, 2027"
const july_job = "Roofing at Office, Jul 5 – Jul 9, 2027"
const rest_of_order = "Order PO-1 also includes {april_job}; {july_job}."

test "a message names the rest of an order, by first day, and that isn't an item" {
  tab = open_on_long_order()
  expect recipients(tab).is_empty()
  cut_policy(tab)
  expect recipients(tab) == ["Ash (1 item)"] and lists_for(tab, "Ash").size == 3
  expect tab.copied() == """
    Hello Ash,

    We've booked Ash for Roofing at Lab, Jun 7 – Jun 18, 2027 (order PO-1). For that job we need:

    - Liability: Covers $1,000,000, but $5,000,000 is needed. The lower amount applies to Jun 11 – Dec 31, 2027.

    Order PO-1 also includes Roofing at Office, Apr 5 – Apr 9, 2027; Roofing at Office, Jul 5 – Jul 9, 2027.

    Please reply with a copy of each new document.

    Thank you,
    The purchasing office
    """
}

test "order numbers match exactly, and there's no paragraph with nothing to name" {
  tab = open_on_long_order()
  cut_policy(tab)
  show_bookings(tab)
  tab.click("Edit the booking of Ash for {july_job}")
  tab.type("Order number", "po-1")
  expect problem(tab) == ""
  expected: List<Text> = [june_opening, june_item, "Order PO-1 also includes {april_job}."]
  expect lists_for(tab, "Ash") == expected
  show_bookings(tab)
  delete(tab, "Delete the booking of Ash for {april_job}")
  expect lists_for(tab, "Ash") == [june_opening, june_item]
  tab.click("Undo the last change")
  expect lists_for(tab, "Ash") == expected
}

test "a job is named with all of its dates until it's finished" {
  set_time_limit(120s)
  tab = open_on_long_order()
  cut_policy(tab)
  for last in ["02-28", "03-01"] { book_job(tab, "PO-1", "Office", "02-22", last) }
  expect lists_for(tab, "Ash") == [
    june_opening,
    june_item,
    "Order PO-1 also includes Roofing at Office, Feb 22 – Mar 1, 2027; {april_job}; {july_job}.",
  ]
  wait(24h)
  expect lists_for(tab, "Ash") == [june_opening, june_item, rest_of_order]
}

test "jobs that start together are named as they were booked" {
  tab = open_on_long_order()
  cut_policy(tab)
  book_job(tab, "PO-1", "Lab", "04-05", "04-06")
  expect lists_for(tab, "Ash") == [
    june_opening,
    june_item,
    "Order PO-1 also includes {april_job}; Roofing at Lab, Apr 5 – Apr 6, 2027; {july_job}.",
  ]
}

test "each order has its paragraph once, after the last of its lists" {
  tab = open_on_long_order()
  book_job(tab, "PO-1", "Lab", "08-02", "08-06")
  book_job(tab, "PO-2", "Lab", "06-14", "06-15")
  book_job(tab, "PO-2", "Office", "05-03", "05-07")
  cut_policy(tab)
  expect recipients(tab) == ["Ash (3 items)"]
  expect lists_for(tab, "Ash") == [
    june_opening,
    june_item,
    "We've booked Ash for Roofing at Lab, Jun 14 – Jun 15, 2027 (order PO-2). For that job we need:",
    june_item,
    "Order PO-2 also includes Roofing at Office, May 3 – May 7, 2027.",
    "We've booked Ash for Roofing at Lab, Aug 2 – Aug 6, 2027 (order PO-1). For that job we need:",
    june_item,
    rest_of_order,
  ]
}

test "a ticked booking with no gap is still named, and a proposed job comes after the paragraph" {
  tab = open_on_long_order()
  cut_policy(tab)
  show_job(tab, "Office", "04-05", "04-09")
  tick(tab)
  expect lists_for(tab, "Ash") == [june_opening, june_item, rest_of_order]
  show_job(tab, "Lab", "09-06", "09-10")
  tick(tab)
  expect recipients(tab) == ["Ash (2 items)", "Birch (1 item)"]
  expect lists_for(tab, "Ash") == [
    june_opening,
    june_item,
    rest_of_order,
    "We're considering Ash for Roofing at Lab, Sep 6 – Sep 10, 2027. For that job we need:",
    june_item,
  ]
}

test "a finished booking that has a list because it's ticked is followed by the rest of its order" {
  tab = open_on_june_job()
  book_job(tab, "PO-1", "Lab", "02-22", "02-28")
  book_job(tab, "PO-1", "Office", "04-05", "04-09")
  redate_policy(tab, "$5,000,000", "03-01", "12-31")
  expect recipients(tab).is_empty()
  show_job(tab, "Lab", "02-22", "02-28")
  tick(tab)
  expect lists_for(tab, "Ash") == [
    "We've booked Ash for Roofing at Lab, Feb 22 – Feb 28, 2027 (order PO-1). For that job we need:",
    "{too_low} Jan 1 – Feb 28, 2027.",
    "Order PO-1 also includes {april_job}.",
  ]
}

test "a finished booking with no gap isn't named, even if it's ticked" {
  tab = open_at_risk()
  book_job(tab, "PO-1", "Office", "02-22", "02-28")
  tick(tab)
  expect tab.is_checked(role(:checkbox)) and lists_for(tab, "Ash") == [june_opening, june_item]
}

test "a firm isn't told of another firm's part of the order" {
  tab = open_at_risk()
  show_job(tab, "Office", "05-03", "05-07")
  tab.click("Book Birch")
  tab.type("Order number", "PO-1")
  expect problem(tab) == ""
  expect recipients(tab) == ["Ash (1 item)"] and lists_for(tab, "Ash") == [june_opening, june_item]
  book_job(tab, "PO-1", "Office", "04-05", "04-09")
  expect lists_for(tab, "Ash") == [june_opening, june_item, "Order PO-1 also includes {april_job}."]
}
