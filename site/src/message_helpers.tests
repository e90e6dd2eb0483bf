// Ways to use Messages and read it back. Each goes to that screen first.
import test_tabs { BrowserTab, css, role }
import url
import ./rules/fixtures { items_in }

// Presses "Include the proposed job".
pub fn tick(tab: BrowserTab) {
  show_messages(tab)
  tab.click(role(:checkbox))
}

// Each supplier that has a message, as in "Ash (2 items)".
pub fn recipients(tab: BrowserTab) -> List<Text> {
  show_messages(tab)
  (names, counts) = (tab.texts(css("[role=tab] .name")), tab.texts(css("[role=tab] .badge")))
  List.filled_by(names.size, at => "{names[at]} ({counts[at]})")
}

// The message that's open, which has to be the same whether it's shown, copied or opened in mail.
pub fn draft_on_show(tab: BrowserTab) -> Text {
  show_messages(tab)
  tab.click("Copy")
  body = tab.copied() else panic("nothing was copied")
  expect tab.texts(css(".letter"))[0].words().list() == body.words().list()

  link = tab.attribute("Open in mail", "href") else panic("the link has no address")
  mailed = body.replace("\n", "\r\n")
  expect url.find_param(link, "body") == mailed
  expect link.cut_text("&body=").1?.percent_decode() == mailed
  body
}

pub fn draft_for(tab: BrowserTab, supplier: Str) -> Text {
  show_messages(tab)
  tab.click(css("[role=tab] .name", text: supplier))
  draft_on_show(tab)
}

pub fn items_for(tab: BrowserTab, supplier: Str) -> List<Text> {
  items_in(draft_for(tab, supplier))
}

// A tab that's there already is left alone, since drawing it afresh could hide a stale message.
fn show_messages(tab: BrowserTab) {
  if not tab.address().starts_with("/messages") { tab.click("Messages") }
}
