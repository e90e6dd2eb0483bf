import test_tabs { css, open_tab, role, wait }
import ./message_helpers { items_for, tick }
import ./page_helpers { board, enter_dates, gaps_of, keep_sample, replace_from_menu }
import ./two_firms { groups }

with test_tabs

const screens: List<Text> = [
  "/", "/bookings", "/overview", "/suppliers", "/suppliers/saffron", "/requirements", "/messages",
]

// The job crosses a new year after 285 days, and today is a leap day after 365.
test "README's example runs as shown on any day, at a first visit or with the sample loaded again" {
  set_time_limit(120s)
  is_first_visit = each(true, false)
  if not is_first_visit { keep_sample() }
  wait(24h * each(0, 285, 365))
  tab = open_tab("/")
  if not is_first_visit { replace_from_menu(tab, "Load the sample") }
  expect (tab.value("Kind of work"), tab.value("Site")) == ("roofing", "lab")
  expect board(tab)
    == ["Northgate Exteriors, Summit Roofing", "Ironwood Contractors", "Copper & Slate"]

  cause = "Covers $2,000,000, but $5,000,000 is needed."
  gap = gaps_of(tab, "Copper & Slate")
  expect gap[0] == "General liability" and gap[1].ends_with("12 days") and gap[2] == cause

  tab.click("Book Summit Roofing")
  tab.type("Order number", "PO-9")
  tab.click("Save")
  expect tab.is_visible("Booked: PO-9") and groups(tab).has("Covered: PO-1057, PO-9")

  tick(tab)
  expect items_for(tab, "Copper & Slate")[0].starts_with("General liability: {cause}")
  expect tab.is_visible("Start your own")
}

test "an office goes from an empty register to a cleared supplier" {
  tab = open_tab("/messages")
  tab.click("Start your own")
  tab.click("Replace")
  expect tab.is_visible("There's nobody to chase.") and not tab.is_visible("Start your own")
  tab.click("Overview")
  tab.click("Set up requirements")
  for (button, name) in [
    ("Add paperwork", "Liability"), ("Add site", "Depot"), ("Add kind of work", "Paving"),
  ] {
    tab.click(button)
    tab.type("Name", name)
    if name == "Paving" { tab.click(role(:checkbox, "Liability")) }
    tab.click("Save")
  }

  tab.click("Suppliers")
  expect tab.is_visible("There are no suppliers yet.")
  tab.click("Add supplier")
  tab.type("Name", "Flint")
  tab.type("Work that it does", "p")
  tab.click(role(:option, "Paving"))
  tab.click("Save")
  tab.click("Add document")
  tab.type("Requirement", "Liability")
  enter_dates(tab, "2027-03-15", "2027-03-26")
  tab.type("Coverage", "1k")
  tab.double_click("Save")
  expect tab.count(css("#documents tbody tr")) == 1
  tab.visit("/")
  expect board(tab) == ["Flint", "", ""]
}

test "the sample can be kept" {
  tab = open_tab("/")
  tab.click("Keep this one")
  tab.reload()
  expect not tab.is_visible("Keep this one") and tab.texts(css(".count")) == ["2", "1", "1"]
}

test "every screen fits a phone and a tablet" {
  set_time_limit(120s)
  tab = open_tab("/")
  for screen in screens {
    tab.visit(screen)
    for width in [360, 770, 960, 1120] {
      tab.resize(width, 800)
      expect not tab.overflows_horizontally(css("html"))
    }
  }
}

test "so does a long order number" {
  tab = open_tab("/")
  tab.resize(360, 800)
  tab.click("Book Summit Roofing")
  tab.type("Order number", "1234567890".repeat(8))
  tab.click("Save")
  for screen in ["/", "/bookings", "/suppliers/summit"] {
    tab.visit(screen)
    expect not tab.overflows_horizontally(css("html"))
  }
}

test "a row's buttons don't overlap on a phone" {
  tab = open_tab("/suppliers/saffron")
  tab.resize(360, 800)
  buttons = tab.bounding_boxes(css("#waivers tbody button"))
  expect not buttons[0].overlaps(buttons[1])
}

test "a job's date can be retyped a key at a time" {
  tab = open_tab("/")
  tab.focus("Job ends")
  for key in "04112027".chars { tab.press("{key}") }
  expect tab.value("Job ends") == "2027-04-11" and tab.texts(css(".count")) == ["2", "0", "2"]
}

test "an unknown address has a way back" {
  tab = open_tab("/nowhere")
  tab.click("Check a job")
  expect tab.texts(css("h1")) == ["Who may do this job?"]
}

test "random use never breaks the page" {
  set_time_limit(120s)
  open_tab(screens[each(0..screens.size)]).run_random_steps(40)
}
