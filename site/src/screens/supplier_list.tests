import test_tabs { css, open_tab, role, wait }
import ../message_helpers { recipients, tick }
import ../page_helpers { board, cells, delete, keep_sample, problem }

with test_tabs

test "each supplier's paperwork is summed up" {
  tab = open_tab("/suppliers")
  (names, healths, owed) = (cells(tab, "main", 1), cells(tab, "main", 4), cells(tab, "main", 5))
  expect List.filled_by(names.size, at => "{names[at]}|{healths[at]}|{owed[at]}") == [
    "Brightline Electric|In order|",
    "Copper & Slate|Expiring soon|Workers' comp",
    "Ironwood Contractors|Expiring soon|Hazmat training",
    "Juniper Kitchen|In order|",
    "Northgate Exteriors|In order|",
    "Saffron Table|On a waiver|Food safety permit, Background check",
    "Summit Roofing|In order|",
    "Volt Brothers|Incomplete|Electrical license",
  ]
  expect tab.texts(css(".stats dd")) == ["1", "1", "2", "4"]
}

test "a new supplier is blocked, and has a message even with no address" {
  tab = open_tab("/suppliers")
  tab.click("Add supplier")
  tab.type("Name", "summit roofing")
  expect problem(tab) == "“Summit Roofing” is already on the register."
  tab.type("Name", "Apex")
  tab.type("Email", "apex at example")
  expect problem(tab) == "That isn't an email address."
  tab.type("Email", "")
  tab.type("Work that it does", "roo")
  tab.click(role(:option, "Roofing"))
  tab.click("Save")
  expect tab.texts(css("h1")) == ["Apex"] and tab.is_visible("No documents are on file.")
  tab.click("Job check")
  expect board(tab)[2] == "Apex, Copper & Slate"
  tab.click("Messages")
  expect tab.is_visible("No email address is on file")
    and tab.has_text(css(".letter"), "Hello Apex,")
  expect recipients(tab)[0] == "Apex (3 items)"
  tick(tab)
  expect recipients(tab)[0] == "Apex (5 items)"
}

test "a usual site adds its needs to a supplier's year" {
  tab = open_tab("/suppliers/juniper")
  tab.click("Edit details")
  tab.type("Usual sites", "lab")
  tab.click(role(:option, "Harbor Lab"))
  tab.click("Save")
  expect tab.texts(css(".year .badge")) == ["Every job", "Catering", "Harbor Lab", "Head Office"]
  expect tab.texts(css(".year .label"))
    == ["General liability $5M", "Workers' comp $500K", "Food safety permit", "Hazmat training"]
}

test "a form for a supplier that another tab has deleted says so" {
  (tab, other) = (open_tab("/"), open_tab("/suppliers/copper"))
  tab.click("Waive: Workers' comp for Copper & Slate from Mar 18")
  tab.type("Reason", "Urgent")
  tab.type("Approved by", "Lee")
  delete(other, "Delete supplier")
  expect other.is_visible("This supplier isn't on the register.")
  expect problem(tab).ends_with("was deleted in another tab.")
}

test "the list looks as far ahead as the messages do" {
  tab = open_tab("/messages")
  tab.type("Expiring within", "90 days")
  tab.click("Suppliers")
  expect tab.texts(css(".stats dd")) == ["1", "1", "4", "2"]
}

test "a supplier's state and its color follow the last days of its document and its waiver" {
  keep_sample()

  // Ironwood's training ends on March 21, and is waived until April 10.
  expect ironwood_after(20) == ("Expiring soon", "primary")
  expect ironwood_after(1) == ("On a waiver", "warning")
  expect ironwood_after(19) == ("On a waiver", "warning")
  expect ironwood_after(1) == ("Incomplete", "danger")
}

// No tab is open while the days pass, since one would wake every minute.
fn ironwood_after(days: Int) -> (Text, Text) {
  wait(24h * days)
  tab = open_tab("/suppliers")
  expect cells(tab, "main", 1)[2] == "Ironwood Contractors"
  colors = ["danger", "warning", "primary", "success"].filter(
    it => tab.count(css("tbody tr:nth-child(3) .badge.{it}")) > 0
  )
  state = (cells(tab, "main", 4)[2], colors.join(" "))
  tab.close()
  state
}

test "Back doesn't throw away a half-entered supplier unasked" {
  tab = open_tab("/")
  tab.click("Suppliers")
  tab.click("Add supplier")
  tab.type("Name", "Apex")
  tab.back()
  expect tab.browser_messages() == ["Leave without saving?"]
  expect tab.value("Name") == "Apex"
}

test "a new supplier can be saved after another tab deletes the site that was picked for it" {
  (tab, other) = (open_tab("/suppliers"), open_tab("/requirements"))
  tab.click("Add supplier")
  tab.type("Name", "Apex")
  tab.type("Usual sites", "lab")
  tab.click(role(:option, "Harbor Lab"))
  delete(other, "Delete Harbor Lab")
  expect problem(tab) == "" and tab.texts(css("h1")) == ["Apex"]
}

test "a zero-width space doesn't make a new name" {
  tab = open_tab("/suppliers")
  tab.click("Add supplier")
  tab.type("Name", "Volt Brothers\u{200b}")
  expect problem(tab) == "“Volt Brothers” is already on the register."
}
