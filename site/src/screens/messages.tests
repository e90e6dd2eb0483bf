import test_tabs { BrowserTab, css, open_tab, role, wait }
import ../message_helpers { draft_for, draft_on_show, items_for, recipients, tick }
import ../page_helpers { delete, keep_sample, open_sample_unbooked }

with test_tabs

// The sample's messages after the first, to which the job that the page opens with adds nothing.
const after_copper: List<Text> = [
  "Ironwood Contractors (1 item)",
  "Saffron Table (2 items)",
  "Volt Brothers (1 item)",
]

fn open_ticked() -> BrowserTab {
  tab = open_tab("/messages")
  tick(tab)
  tab
}

// The box is unticked, and the sample's drafts have only what's routinely owed.
fn expect_no_job(tab: BrowserTab) {
  expect not tab.is_checked(role(:checkbox))
  expect recipients(tab) == ["Copper & Slate (1 item)"] + after_copper
  for supplier in tab.texts(css("[role=tab] .name")) {
    expect not draft_for(tab, supplier).contains("We're considering")
  }

  expect items_for(tab, "Copper & Slate") == [
    "Workers' comp (at least $1,000,000): Expires on Mar 17, 2027, and the next doesn't start until Mar 21, 2027.",
  ]
}

// The box is ticked for the job that the page opens with.
fn expect_first_job(tab: BrowserTab, title: Str = "Roofing at Harbor Lab") {
  expect tab.is_checked(role(:checkbox))
  expect recipients(tab) == ["Copper & Slate (2 items)"] + after_copper
  draft = draft_for(tab, "Copper & Slate")
  expect draft.contains("We're considering Copper & Slate for {title}, Mar 15 – Mar 26, 2027.")
  expect draft.contains("$5,000,000 is needed")
}

test "each supplier that owes something has one message, and a renewed policy isn't chased" {
  tab = open_ticked()
  expect recipients(tab) == ["Copper & Slate (2 items)"] + after_copper
  tab.type("Expiring within", "60 days")
  tab.reload()
  expect recipients(tab) == [
    "Copper & Slate (2 items)", "Ironwood Contractors (1 item)", "Northgate Exteriors (1 item)",
    "Saffron Table (2 items)", "Volt Brothers (1 item)",
  ]
}

test "the notice and the chosen message last through a reload, and a new tab has that notice" {
  keep_sample()
  tab = open_tab("/messages")
  tab.type("Expiring within", "14 days")
  due: List<Text> = ["Saffron Table (2 items)", "Volt Brothers (1 item)"]
  expect recipients(tab) == due
  chosen = draft_for(tab, "Volt Brothers")
  tab.reload()
  expect tab.texts(css("article h2")) == ["Paperwork needed from Volt Brothers"]
  expect draft_on_show(tab) == chosen and tab.is_visible("Copied the message.")

  other = open_tab("/messages")
  expect other.value("Expiring within") == "14" and recipients(other) == due
}

test "a message has the job's gaps and then the routine ones, with nothing said twice" {
  tab = open_sample_unbooked()
  tab.type("Kind of work", "Catering")
  tab.type("Site", "Maple Street School")
  tick(tab)
  expect draft_for(tab, "Saffron Table") == """
    Hello Leila Haddad,

    We're considering Saffron Table for Catering at Maple Street School, Mar 15 – Mar 26, 2027. For that job we need:

    - Background check: Nothing is on file. We've waived this for Feb 24 – Apr 15, 2027 only. We need this even without that job.

    To keep Saffron Table up to date on our register, we also need:

    - Food safety permit: Expires on Mar 29, 2027.

    Please reply with a copy of each new document.

    Thank you,
    The purchasing office
    """
}

test "the proposed job can be left out" {
  tab = open_ticked()
  expect tab.has_text(css(".letter"), "$5,000,000 is needed")
  tab.click(role(:checkbox))
  expect not tab.has_text(css(".letter"), "$5,000,000 is needed")
  expect tab.has_text(
    css(".letter"),
    "Workers' comp (at least $1,000,000): Expires on Mar 17, 2027",
  )
}

test "the mail link has the address, the subject and the body, with an ampersand kept safe" {
  link = open_tab("/messages").attribute("Open in mail", "href") else ""
  expect link.first_bytes(118)
    == "mailto:office@copper.example?subject=Paperwork%20needed%20from%20Copper%20%26%20Slate&body=Hello%20Tom%20Reyes%2C%0D%0"
}

test "in a new tab, no message has a job" { expect_no_job(open_tab("/messages")) }

test "ticked or unticked, the choice lasts through a reload" {
  tab = open_ticked()
  expect_first_job(tab)
  tab.reload()
  expect_first_job(tab)
  tab.click(role(:checkbox))
  tab.reload()
  expect_no_job(tab)
}

test "a ticked job keeps its dates through a reload on the next day" {
  tab = open_ticked()
  wait(24h)
  tab.reload()
  expect_first_job(tab)
}

test "a job at another site needs a tick of its own" {
  tab = open_ticked()
  tab.click("Job check")
  tab.type("Site", "Maple Street School")
  tab.click("Messages")
  expect_no_job(tab)
  tick(tab)
  expect draft_for(tab, "Northgate Exteriors").contains("for Roofing at Maple Street School")
  expect items_for(tab, "Northgate Exteriors") == ["Background check: Nothing is on file."]
}

test "another date unticks the box, and going back ticks it again" {
  tab = open_ticked()
  tab.click("Job check")
  tab.type("Job ends", "2027-03-27")
  tab.click("Messages")
  expect_no_job(tab)
  tab.click("Job check")
  tab.type("Job ends", "2027-03-26")
  tab.click("Messages")
  expect_first_job(tab)
}

test "looking at a square of the overview doesn't put its job in the messages" {
  tab = open_ticked()
  tab.click("Overview")
  tab.click(css(".square[data-verdict=blocked]"))
  expect tab.value("Kind of work") == "catering" and tab.value("Site") == "lab"
  tab.click("Messages")
  expect_no_job(tab)
}

test "the site that stands in for a deleted one isn't ticked" {
  tab = open_ticked()
  tab.click("Requirements")
  delete(tab, "Delete Harbor Lab")
  tab.click("Messages")
  expect_no_job(tab)
}

test "a renamed site is still the same job" {
  tab = open_ticked()
  tab.click("Requirements")
  tab.click("Edit Harbor Lab")
  tab.type("Name", "Dock Lab")
  tab.click("Save")
  tab.click("Messages")
  expect_first_job(tab, title: "Roofing at Dock Lab")
}

test "each tab has its own choice" {
  first = open_ticked()
  expect_no_job(open_tab("/messages"))
  expect_first_job(first)
}

// A browser duplicates or restores a tab by giving the new one the old one's storage.
test "a duplicated or restored tab keeps its job and its tick" {
  (original, duplicate) = (open_ticked(), open_tab("/messages"))
  duplicate.store(:tab, "job", original.stored(:tab, "job"))
  duplicate.reload()
  expect_first_job(duplicate)
}

test "a job that was saved with no choice opens unticked" {
  tab = open_tab("/messages")
  tab.store(
    :tab,
    "job",
    `{"work":"catering","site":"lab","first":"2027-04-01","last":"2027-04-02"}`,
  )
  tab.reload()
  expect tab.is_visible("Include the proposed job: Catering at Harbor Lab, Apr 1 – Apr 2, 2027")
  expect_no_job(tab)
}

test "if the browser refuses to save, unticking still takes the job out, and staff are told" {
  tab = open_ticked()
  tab.set_storage_full(true)
  tab.click(role(:checkbox))
  expect tab.has_text(role(:alert), "Your changes couldn't be saved on this device.")
  expect_no_job(tab)
}

test "drafts that are left open overnight move on to the new day" {
  keep_sample()

  // Copper & Slate's policy ends on March 17, and Northgate's license 33 days after that.
  wait(24h * 16)
  tab = open_tab("/messages")
  expect items_for(tab, "Copper & Slate")[0].contains("Expires on Mar 17, 2027")
  wait(24h)
  expect items_for(tab, "Copper & Slate")[0].contains("Expired on Mar 17, 2027")
  wait(24h)
  expect not recipients(tab).any(it => it.contains("Northgate"))
  wait(24h)
  expect items_for(tab, "Northgate Exteriors") == ["Roofing license: Expires on Apr 19, 2027."]
}
