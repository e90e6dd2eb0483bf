// The lists that bookings get in a message.
import test_tabs { BrowserTab, css, role }
import ../two_firms {
  book_ash, link_number, open_at_risk, open_booked, open_on_old_jobs, open_with_both, redate_policy,
  show_job, take_roofing_off_ash, waive_june_gap,
}

with test_tabs

fn recipients(tab: BrowserTab) -> Text {
  tab.click("Messages")
  tab.texts(css("[role=tab] span")).join(" ")
}

fn tick(tab: BrowserTab) {
  tab.click("Messages")
  tab.click(role(:checkbox))
}

// The paragraphs of a message's lists, which have to be the same whether shown, copied or mailed.
fn lists_for(tab: BrowserTab, supplier: Str) -> List<Text> {
  tab.click("Messages")
  tab.click(css("[role=tab] .name", text: supplier))
  tab.click("Copy")
  body = tab.copied() else panic("nothing was copied")
  expect tab.texts(css(".letter"))[0].words().list() == body.words().list()
  (_, mailed) = (tab.attribute("Open in mail", "href") else "").cut_text("&body=")
  expect mailed?.percent_decode() == body.replace("\n", "\r\n")
  paragraphs = body.split_text("\n\n").list()
  paragraphs[1..paragraphs.size - 2].map(it => "{it}")
}

const june_opening =
  "We've booked Ash for Roofing at Lab, Jun 7 – Jun 18, 2027 (order PO-1). For that job we need:"

const too_low =
  "- Liability: Covers $1,000,000, but $5,000,000 is needed. The lower amount applies to"

test "a covered booking needs no message, even if its firm is no longer listed" {
  tab = open_booked()
  expect recipients(tab) == ""
  take_roofing_off_ash(tab)
  expect recipients(tab) == ""
}

test "a booked gap is chased with no tick, and no other firm hears of the booking" {
  tab = open_at_risk()
  expected: List<Text> = [june_opening, "{too_low} Jun 11 – Dec 31, 2027."]
  expect recipients(tab) == "Ash 1 item" and lists_for(tab, "Ash") == expected
  tick(tab)
  expect lists_for(tab, "Ash") == expected
  expect lists_for(tab, "Birch") == [
    "We're considering Birch for Roofing at Lab, Jun 7 – Jun 18, 2027. For that job we need:",
    "{too_low} Jan 1 – Dec 31, 2027.",
  ]
}

test "it's still chased if it's waived, or the firm is no longer listed" {
  tab = open_at_risk()
  waive_june_gap(tab, "06-18")
  expected: List<Text> = [
    june_opening,
    "{too_low} Jun 11 – Dec 31, 2027. We've waived this for Jun 11 – Jun 18, 2027 only.",
  ]
  expect lists_for(tab, "Ash") == expected
  take_roofing_off_ash(tab)
  expect lists_for(tab, "Ash") == expected
}

test "a booking's past gap is chased only once that job is ticked" {
  tab = open_on_old_jobs()
  redate_policy(tab, "$5,000,000", "03-01", "12-31")
  expect recipients(tab) == ""
  tick(tab)
  expect lists_for(tab, "Ash") == [
    "We've booked Ash for Roofing at Lab, Feb 22 – Feb 28, 2027 (order PO-2). For that job we need:",
    "{too_low} Jan 1 – Feb 28, 2027.",
  ]
}

test "bookings come by first day and before the ticked job, each with the routine item it shares" {
  tab = open_with_both()
  for (order, first, last) in [("PO-1", "04-05", "04-09"), ("PO-2", "03-15", "03-26")] {
    show_job(tab, "Office", first, last)
    book_ash(tab, order)
  }

  redate_policy(tab, "$1,000,000", "01-01", "03-20")
  show_job(tab, "Lab", "05-03", "05-07")
  tick(tab)
  expect link_number(tab) == "2" and recipients(tab) == "Ash 3 items Birch 1 item"
  shared = "- Liability (at least $1,000,000): Expires on Mar 20, 2027. We need this even without that job."
  expect lists_for(tab, "Ash") == [
    "We've booked Ash for Roofing at Office, Mar 15 – Mar 26, 2027 (order PO-2). For that job we need:",
    shared,
    "We've booked Ash for Roofing at Office, Apr 5 – Apr 9, 2027 (order PO-1). For that job we need:",
    shared,
    "We're considering Ash for Roofing at Lab, May 3 – May 7, 2027. For that job we need:",
    "- Liability (at least $5,000,000): Expires on Mar 20, 2027.",
  ]
}
