import random
import test_tabs { css, open_tab }
import time { Date }
import ../page_helpers { bar, board, gaps_of }
import ../rules/spans { Span }

with test_tabs

test "the first screen sorts the roofers, and leaves out the other trades" {
  tab = open_tab("/")
  expect board(tab)
    == ["Northgate Exteriors, Summit Roofing", "Ironwood Contractors", "Copper & Slate"]
  expect tab.texts(css(".count")) == ["2", "1", "1"]
  expect tab.texts(css("#left-out")) == ["Not shown: 4 suppliers not listed for this kind of work."]
}

test "each need says where it came from, and what it overruled" {
  tab = open_tab("/")
  expect tab.texts(css(".needs strong"))
    == ["General liability $5M", "Workers' comp $1M", "Roofing license", "Hazmat training"]
  expect tab.texts(css(".needs small")) == [
    "From Harbor Lab, stricter than Every job ($1M) and Roofing ($2M)",
    "From Roofing, stricter than Every job ($500K)",
    "From Roofing",
    "From Harbor Lab",
  ]
}

test "each gap is named, with its days and its cause" {
  tab = open_tab("/")
  expect gaps_of(tab, "Summit Roofing").is_empty()
  expect gaps_of(tab, "Ironwood Contractors") == [
    "Hazmat training",
    "Mar 22 – Mar 26, 2027 · 5 days",
    "Expires on Mar 21, 2027.",
    "Waived by Dana Whitfield: The refresher course is booked",
  ]
  expect gaps_of(tab, "Copper & Slate") == [
    "General liability",
    "Mar 15 – Mar 26, 2027 · 12 days",
    "Covers $2,000,000, but $5,000,000 is needed.",
    "Workers' comp",
    "Mar 18 – Mar 20, 2027 · 3 days",
    "Expires on Mar 17, 2027, and the next doesn't start until Mar 21, 2027.",
  ]
}

test "the verdicts follow the work, the site and the dates, which outlast a reload" {
  tab = open_tab("/")
  tab.type("Site", "Head Office")
  tab.type("Job starts", "2027-03-20")
  expect board(tab)[2] == "Copper & Slate"
  tab.type("Job starts", "2027-03-21")
  expect tab.texts(css(".count")) == ["4", "0", "0"] and tab.is_visible("Nobody is blocked.")
  tab.type("Kind of work", "Electrical")
  tab.reload()
  expect board(tab) == ["Brightline Electric", "", "Volt Brothers"]
  expect tab.value("Job starts") == "2027-03-21"
}

test "one day past a waiver blocks the supplier" {
  tab = open_tab("/")
  tab.type("Job ends", "2027-04-10")
  expect board(tab)[1] == "Ironwood Contractors"
  tab.type("Job ends", "2027-04-11")
  expect board(tab)[2] == "Copper & Slate, Ironwood Contractors"
}

test "no verdict is left on show while the dates are blank or backward" {
  tab = open_tab("/")
  tab.type("Job ends", "2027-03-14")
  expect tab.is_visible("The job ends before it starts.") and board(tab) == ["", "", ""]
  tab.type("Job ends", "")
  expect tab.is_visible("Give the job a first and a last day.") and board(tab) == ["", "", ""]
}

test "a job that ends on April 31 isn't checked as if it ended on April 3" {
  tab = open_tab("/")
  tab.focus("Job ends")
  for key in "0431".chars { tab.press("{key}") }
  expect board(tab) == ["", "", ""]
  expect tab.is_visible("Give the job a first and a last day.")
}

test "whatever keys are pressed in the dates, verdicts are for the dates on show or there are none" {
  set_time_limit(120s)
  var rng = random.new(each(0..6))
  keys = ["0", "1", "2", "3", "4", "9", "up", "up", "down", "right", "backspace"]
  tab = open_tab("/")
  for _ in 0..8 {
    tab.focus("Site")
    tab.focus(if rng.below(2) == 0 { "Job starts" } else { "Job ends" })
    for _ in 0..=rng.below(5) {
      tab.press(keys[rng.below(keys.size)])
      match span_of(tab.value("Job starts"), tab.value("Job ends")) {
        some(days) => {
          expect tab.texts(css(".axis span"))[..2]
            == [wording.short_date(days.first), wording.short_date(days.last)]
        }
        none => expect board(tab) == ["", "", ""]
      }
    }
  }
}

// A year that starts with 0 is still being typed.
fn span_of(first: Str, last: Str) -> Span? {
  if first.starts_with("0") or last.starts_with("0") { return none }
  Span.between(try Date.parse(first), try Date.parse(last))
}

test "the bars show each handover, waiver and gap at its true length" {
  tab = open_tab("/")
  expect tab.texts(css(".axis span"))[..2] == ["Mar 15", "Mar 26"]
  expect bar(tab, "Summit Roofing", "General liability") == [
    "cleared 5; Mar 15 – Mar 19, 2027: covered by LIA-3654",
    "cleared 7; Mar 20 – Mar 26, 2027: covered by LIA-4019",
  ]
  expect bar(tab, "Ironwood Contractors", "Hazmat training") == [
    "cleared 7; Mar 15 – Mar 21, 2027: covered by HAZ-3656",
    "waived 5; Mar 22 – Mar 26, 2027: waived by Dana Whitfield",
  ]
  expect bar(tab, "Copper & Slate", "General liability")
    == ["blocked 12; Mar 15 – Mar 26, 2027: only $2,000,000"]
  expect bar(tab, "Copper & Slate", "Workers' comp")[1]
    == "blocked 3; Mar 18 – Mar 20, 2027: no document"
}

test "a gap has a waiver's color, and no Waive button, just on the days that are waived" {
  tab = open_tab("/")
  tab.type("Job ends", "2027-04-11")
  card = "article[aria-label='Ironwood Contractors']"
  (waived, blocked) = ("{card} .gap[data-verdict=waived]", "{card} .gap[data-verdict=blocked]")
  expect tab.texts(css("{waived} .when")) == ["Mar 22 – Apr 10, 2027 · 20 days"]
  expect tab.texts(css("{waived} button")) == ["Add document"]
  expect tab.texts(css("{blocked} .when")) == ["Apr 11, 2027 · 1 day"]
  expect tab.texts(css("{blocked} button")) == ["Add document", "Waive"]
}
