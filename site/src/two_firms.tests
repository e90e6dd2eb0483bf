// The register of one_firm.tests, with Birch beside Ash. Both do roofing, usually at the Office,
// and have $1M for the whole year.
import test_tabs { BrowserTab, css, role }
import ./one_firm { open_with, policy }
import ./page_helpers { enter_dates, problem }
import ./rules/suppliers { Document, Supplier }

pub fn open_with_both(more_for_ash: [Document] = []) -> BrowserTab {
  birch = Supplier {
    id: "birch",
    name: "Birch",
    checklists: ["roofing", "office"],
    documents: [policy(1_000_000, "01-01", "12-31")],
  }

  open_with([
    Supplier { ..birch, id: "ash", name: "Ash", documents: birch.documents + more_for_ash },
    birch,
  ])
}

// Ash also has $5M for the whole year, and the job on show is at the Lab, from June 7 to 18.
pub fn open_on_june_job() -> BrowserTab {
  tab = open_with_both([policy(5_000_000, "01-01", "12-31")])
  show_job(tab, "Lab", "06-07", "06-18")
  tab
}

// Ash is booked for that job, as PO-1.
pub fn open_booked() -> BrowserTab {
  tab = open_on_june_job()
  book_ash(tab, "PO-1")
  tab
}

pub fn show_job(tab: BrowserTab, site: Str, first: Str, last: Str) {
  tab.click("Job check")
  tab.type("Site", site)
  tab.type("Job starts", "2027-{first}")
  tab.type("Job ends", "2027-{last}")
}

pub fn book_ash(tab: BrowserTab, order: Str) {
  tab.click("Book Ash")
  tab.type("Order number", order)
  expect problem(tab) == ""
}

pub fn show_ash(tab: BrowserTab) {
  tab.click("Suppliers")
  tab.click(css("a", text: "Ash"))
}

// Changes the dates of Ash's policy for that amount.
pub fn redate_policy(tab: BrowserTab, amount: Str, first: Str, last: Str) {
  show_ash(tab)
  tab.click(test_tabs.in_row(amount, css("[data-tip=Edit]")))
  enter_dates(tab, "2027-{first}", "2027-{last}")
  expect problem(tab) == ""
}

pub fn delete(tab: BrowserTab, button: Str) {
  tab.click(button)
  tab.click(role(:button, "Delete"))
}
