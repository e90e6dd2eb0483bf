import test_tabs { BrowserTab, css, open_tab, role }

with test_tabs

fn recipients(tab: BrowserTab) -> Text { tab.texts(css("[role=tab] .name")).join(", ") }

test "each supplier that owes something has one message, and a renewed policy isn't chased" {
  tab = open_tab("/messages")
  expect recipients(tab) == "Copper & Slate, Ironwood Contractors, Saffron Table, Volt Brothers"
  expect tab.texts(css("[role=tab] .badge")) == ["2 items", "1 item", "2 items", "1 item"]
  tab.type("Expiring within", "60 days")
  tab.reload()
  expect recipients(tab)
    == "Copper & Slate, Ironwood Contractors, Northgate Exteriors, Saffron Table, Volt Brothers"
}

test "a message has the job's gaps and then the routine ones, with nothing said twice" {
  tab = open_tab("/")
  tab.type("Kind of work", "Catering")
  tab.type("Site", "Maple Street School")
  tab.click("Messages")
  tab.click(css("[role=tab] .name", text: "Saffron Table"))
  tab.click("Copy")
  expect tab.copied() == """
    Hello Leila Haddad,

    We're considering Saffron Table for Catering at Maple Street School, Mar 15 – Mar 26, 2027. For that job we need:

    - Background check: Nothing is on file. We've waived this for Feb 24 – Apr 15, 2027 only.

    To keep Saffron Table up to date on our register, we also need:

    - Food safety permit: Expires on Mar 29, 2027.

    Please reply with a copy of each new document.

    Thank you,
    The purchasing office
    """
}

test "the proposed job can be left out" {
  tab = open_tab("/messages")
  expect tab.has_text(css(".letter"), "$5,000,000 is needed")
  tab.click(role(:checkbox))
  expect not tab.has_text(css(".letter"), "$5,000,000 is needed")
  expect tab.has_text(
    css(".letter"),
    "Workers' comp (at least $1,000,000): Expires on Mar 17, 2027",
  )
}

test "the mail link has the address, the subject and the body, with an ampersand kept safe" {
  link = open_tab("/messages").attribute("Open in mail", "href") else ""
  expect link.first_bytes(118)
    == "mailto:office@copper.example?subject=Paperwork%20needed%20from%20Copper%20%26%20Slate&body=Hello%20Tom%20Reyes%2C%0D%0"
}
