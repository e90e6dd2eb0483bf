// The register of one_firm.tests, with Birch beside Ash. Both do roofing, usually at the Office,
// and have $1M for the whole year.
import test_tabs { BrowserTab, css }
import ./one_firm { open_with, policy }
import ./page_helpers { enter_dates, problem }
import ./rules/suppliers { Document, Supplier }

pub fn open_with_both(more_for_ash: [Document] = []) -> BrowserTab {
  birch = Supplier {
    id: "birch",
    name: "Birch",
    checklists: ["roofing", "office"],
    documents: [policy(1_000_000, "01-01", "12-31")],
  }

  open_with([
    Supplier { ..birch, id: "ash", name: "Ash", documents: birch.documents + more_for_ash },
    birch,
  ])
}

// Ash also has $5M for the whole year, and the job on show is at the Lab, from June 7 to 18.
pub fn open_on_june_job() -> BrowserTab {
  tab = open_with_both([policy(5_000_000, "01-01", "12-31")])
  show_job(tab, "Lab", "06-07", "06-18")
  tab
}

// Ash is booked for that job, as PO-1.
pub fn open_booked() -> BrowserTab {
  tab = open_on_june_job()
  book_ash(tab, "PO-1")
  tab
}

// Then its $5M policy is cut short, to end on June 10.
pub fn open_at_risk() -> BrowserTab {
  tab = open_booked()
  redate_policy(tab, "$5,000,000", "01-01", "06-10")
  tab
}

// Instead, Ash is booked at the Lab from February 22, as PO-1 until today and PO-2 until yesterday.
pub fn open_on_old_jobs() -> BrowserTab {
  tab = open_on_june_job()
  for (order, last) in [("PO-1", "03-01"), ("PO-2", "02-28")] {
    show_job(tab, "Lab", "02-22", last)
    book_ash(tab, order)
  }

  tab
}

pub fn show_bookings(tab: BrowserTab) { tab.click(css("nav a[href='/bookings']")) }

// Each group that has bookings, with their order numbers.
pub fn groups(tab: BrowserTab) -> List<Text> {
  show_bookings(tab)
  tab.texts(css(".group h2")).filter_map(title => {
    orders = tab.texts(css(".group[aria-label='{title}'] .order")).join(", ").replace("Order ", "")
    if orders == "" { none } else { some("{title}: {orders}") }
  })
}

pub fn link_number(tab: BrowserTab) -> Text { tab.texts(css("nav .badge")).join("") }

pub fn waive_june_gap(tab: BrowserTab, last: Str) {
  show_bookings(tab)
  tab.click("Waive: Liability for Ash from Jun 11")
  tab.type("Last day", "2027-{last}")
  tab.type("Reason", "Renewing")
  tab.type("Approved by", "Dana")
  expect problem(tab) == ""
}

pub fn show_job(tab: BrowserTab, site: Str, first: Str, last: Str) {
  tab.click("Job check")
  tab.type("Site", site)
  tab.type("Job starts", "2027-{first}")
  tab.type("Job ends", "2027-{last}")
}

pub fn book_ash(tab: BrowserTab, order: Str) {
  tab.click("Book Ash")
  tab.type("Order number", order)
  expect problem(tab) == ""
}

pub fn show_ash(tab: BrowserTab) {
  tab.click("Suppliers")
  tab.click(css("a", text: "Ash"))
}

// Changes the dates of Ash's policy for that amount.
pub fn redate_policy(tab: BrowserTab, amount: Str, first: Str, last: Str) {
  show_ash(tab)
  tab.click(test_tabs.in_row(amount, css("[data-tip=Edit]")))
  enter_dates(tab, "2027-{first}", "2027-{last}")
  expect problem(tab) == ""
}

pub fn take_roofing_off_ash(tab: BrowserTab) {
  show_ash(tab)
  tab.click("Edit details")
  tab.press_in("Work that it does", "backspace")
  expect problem(tab) == ""
}
