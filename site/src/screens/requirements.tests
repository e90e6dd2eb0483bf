import test_tabs { css, open_tab, role }
import ../page_helpers { board, delete, enter_dates, gaps_of, open_sample_unbooked, problem }

with test_tabs

test "each checklist shows its needs" {
  tab = open_tab("/requirements")
  expect tab.texts(css("[data-scope=every_job] .badge"))
    == ["General liability $1M", "Workers' comp $500K"]
  expect tab.texts(css("[data-scope=site] .badge"))
    == ["General liability $5M", "Hazmat training", "General liability $2M", "Background check"]
}

test "a minimum for every job that's a dollar over the site's takes its place" {
  tab = open_tab("/requirements")
  tab.click("Edit Every job")
  tab.type("Minimum for General liability", "lots")
  expect problem(tab).starts_with("Give the minimum for General liability in whole dollars")
  tab.type("Minimum for General liability", "5,000,001")
  tab.click("Save")
  tab.click("Job check")
  expect tab.texts(css(".needs strong"))[0] == "General liability $5,000,001"
  expect board(tab)[0] == "Northgate Exteriors"
}

test "a new site can ask for new paperwork" {
  tab = open_tab("/requirements")
  tab.click("Add paperwork")
  expect problem(tab) == "Give it a name."
  tab.type("Name", " hazmat  TRAINING")
  expect problem(tab) == "“Hazmat training” is already on the register."
  tab.type("Name", "Airside pass")
  tab.type("Kind", "Certificate")
  tab.click("Save")
  tab.click("Add site")
  tab.type("Name", "Airfield")
  tab.click(role(:checkbox, "Airside pass"))
  tab.click("Save")
  tab.click("Job check")
  tab.type("Site", "Airfield")
  expect gaps_of(tab, "Summit Roofing")
    == ["Airside pass", "Mar 15 – Mar 26, 2027 · 12 days", "Nothing is on file."]
}

test "deleting a requirement says what goes with it, and can be declined" {
  tab = open_tab("/requirements")
  tab.click("Delete Hazmat training")
  expect tab.is_visible("No job will need it any more. 5 documents and 1 waiver will go with it.")
  tab.click("Cancel")
  delete(tab, "Delete Hazmat training")
  tab.click("Job check")
  expect tab.texts(css(".count")) == ["3", "0", "1"]
}

test "a tab carries on when another deletes the site and the requirement that it's using" {
  (tab, other) = (open_sample_unbooked(), open_tab("/requirements"))
  tab.type("Site", "Maple Street School")
  tab.click("Add document: Background check for Copper & Slate from Mar 15")
  enter_dates(tab, "2027-03-01", "2027-12-31")
  for name in ["Background check", "Maple Street School"] { delete(other, "Delete {name}") }

  expect problem(tab) == "Choose a requirement."
  tab.click("Cancel")
  expect tab.value("Site") == "lab" and tab.texts(css(".count")) == ["2", "1", "1"]
}

test "a site can't be doubled with a no-break space" {
  tab = open_tab("/requirements")
  tab.click("Add site")
  tab.type("Name", "Harbor\u{a0}Lab")
  expect problem(tab) == "“Harbor Lab” is already on the register."
}
