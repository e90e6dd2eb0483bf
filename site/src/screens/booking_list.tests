import json
import test_tabs { in_row, BrowserTab, css, open_tab, wait }
import ../page_helpers {
  bar, cells, delete, drop_backup, enter_dates, from_menu, gaps_of, restore, store_register,
}
import ../rules/fixtures { booking, days }
import ../rules/register { Register }
import ../rules/sample
import ../two_firms {
  book_ash, groups, link_number, open_at_risk, open_booked, open_on_june_job, open_on_old_jobs,
  redate_policy, waive_june_gap,
}

with test_tabs

test "the sample has a booking in each group" {
  tab = open_tab("/")
  expect link_number(tab) == "1"
  expect groups(tab)
    == ["At risk: PO-1063", "On a waiver: PO-1052", "Covered: PO-1057", "Finished: PO-1041"]
}

test "with nothing booked, the screen leads to the job check" {
  tab = open_on_june_job()
  tab.click("Bookings")
  tab.click("Check a job")
  expect tab.is_visible("Book Ash")
}

test "a new booking is covered, also after a reload" {
  tab = open_booked()
  for _ in 0..2 {
    expect groups(tab) == ["Covered: PO-1"] and link_number(tab) == ""
    expect tab.texts(css("article .name, .booking p"))
      == ["Ash", "Roofing at Lab, Jun 7 – Jun 18, 2027", "Order PO-1"]
    expect tab.texts(css(".count")) == ["0", "0", "1", "0"]
    tab.reload()
  }
}

test "a policy that's cut short puts the booking at risk, though the firm is still in order" {
  tab = open_at_risk()
  expect groups(tab) == ["At risk: PO-1"] and not tab.is_visible("No longer listed for this work.")
  expect gaps_of(tab, "Ash") == [
    "Liability",
    "Jun 11 – Jun 18, 2027 · 8 days",
    "Covers $1,000,000, but $5,000,000 is needed.",
  ]
  for screen in ["Job check", "Overview", "Requirements", "Messages", "Suppliers"] {
    tab.click(screen)
    expect link_number(tab) == "1"
  }

  expect cells(tab, "main", 4) == ["In order", "In order"]
}

test "it's on a waiver only if that has all of the gap" {
  tab = open_at_risk()
  waive_june_gap(tab, "06-17")
  expect groups(tab) == ["At risk: PO-1"] and link_number(tab) == "1"
  tab.click("Undo the last change")
  waive_june_gap(tab, "06-18")
  expect groups(tab) == ["On a waiver: PO-1"] and link_number(tab) == ""
}

test "the gap can be filled from the card, and another tab's link follows" {
  (tab, other) = (open_at_risk(), open_tab("/overview"))
  expect groups(tab) == ["At risk: PO-1"] and link_number(other) == "1"
  tab.click("Add document: Liability for Ash from Jun 11")
  enter_dates(tab, "2027-06-11", "2027-06-18")
  tab.type("Coverage", "5m")
  tab.click("Save")
  expect groups(tab) == ["Covered: PO-1"] and link_number(other) == ""
}

test "a gap that's past is shown, but puts nothing at risk" {
  set_time_limit(120s)
  tab = open_on_old_jobs()
  redate_policy(tab, "$5,000,000", "03-01", "12-31")
  expect groups(tab) == ["Covered: PO-1", "Finished: PO-2"] and link_number(tab) == ""
  expect tab.texts(css(".gap .when"))
    == ["Feb 22 – Feb 28, 2027 · 7 days", "Feb 22 – Feb 28, 2027 · 7 days"]
  expect bar(tab, "Covered", "Liability")
    == ["blocked 7; Feb 22 – Feb 28, 2027: only $1,000,000", "cleared 1; Mar 1, 2027: covered"]
}

test "a booking that's at risk on its last day is finished overnight" {
  set_time_limit(120s)
  tab = open_on_old_jobs()
  redate_policy(tab, "$5,000,000", "03-02", "12-31")
  expect groups(tab) == ["At risk: PO-1", "Finished: PO-2"] and link_number(tab) == "1"
  wait(24h)
  expect link_number(tab) == "" and groups(tab) == ["Finished: PO-2, PO-1"]
}

test "an older backup restores with no bookings, and a new one brings them back" {
  set_time_limit(120s)
  tab = open_at_risk()
  from_menu(tab, "Download a backup")
  backup = tab.downloads()[0].text()
  restore(tab, backup.cut_text(`"bookings"`).0 + `"is_sample":false}`)
  expect groups(tab).is_empty() and link_number(tab) == ""
  for wrong in [`"site":"gone"`, `"site":"roofing"`, `"sight":"lab"`] {
    drop_backup(tab, backup.replace(`"site":"lab"`, wrong))
    expect tab.is_visible("That isn't a backup, or it's damaged. Nothing was changed.")
    tab.click("Close")
  }

  restore(tab, backup)
  expect groups(tab) == ["At risk: PO-1"] and link_number(tab) == "1"
}

test "finished bookings come in pages, but all that are at risk are shown" {
  set_time_limit(120s)
  made = List.filled_by(62, n => {
    day = if n <= 30 { n } else { 30_000 + n }
    booking("{n}", "juniper", "office", days(day, day))
  })

  tab = open_tab("/bookings")
  store_register(tab, json.encode(Register { ..sample.as_of(0), bookings: made }))
  expect tab.texts(css(".count")) == ["31", "0", "0", "31"] and tab.count(css("article")) == 61
  tab.click(css(".pages button", text: "2"))
  expect groups(tab)[1] == "Finished: 0"
  delete(tab, in_row("Order 0", css("[data-tip=Delete]")))
  expect groups(tab)[1].starts_with("Finished: 30, 29,") and tab.count(css(".pages")) == 0
}

// `group` has just one card, whose order number is short enough to show the height of a line.
fn expect_dates_together(tab: BrowserTab, group: Str, text: Str) {
  card = ".group[aria-label='{group}'] article"
  outer = tab.bounding_box(css(card))
  dates = tab.bounding_box(css("{card} .dates", text: text))
  expect dates.height <= tab.bounding_box(css("{card} .order")).height
  expect outer.x <= dates.x and dates.x + dates.width <= outer.x + outer.width
  expect outer.y <= dates.y and dates.y + dates.height <= outer.y + outer.height
}

test "a job's dates are on one line, inside its card" {
  set_time_limit(120s)
  tab = open_tab("/bookings")
  expect tab.is_visible("Catering at Maple Street School, Mar 4 – Mar 5, 2027")
  for width in [1280, 390] {
    tab.resize(width, 800)
    expect_dates_together(tab, "On a waiver", "Mar 4 – Mar 5, 2027")
  }
}

test "so are dates in two years, in the narrowest cards" {
  set_time_limit(120s)
  made = booking("1", "summit", "school", days(21_180, 21_205))
  tab = open_tab("/bookings")
  store_register(tab, json.encode(Register { ..sample.as_of(0), bookings: [made] }))
  for width in [1000, 320] {
    tab.resize(width, 800)
    expect_dates_together(tab, "At risk", "Dec 28, 2027 – Jan 22, 2028")
  }
}
