// The sentences of an item, as staff would send them.
import test_tabs { BrowserTab }
import ../message_helpers { draft_on_show, tick }
import ../one_firm { open_with_ash, policy, waived }
import ../page_helpers { gaps_of }
import ../rules/fixtures { items_in }

with test_tabs

data Lists { for_job: List<Text> = [], routine: List<Text> = [] }

// Ash's items, under the ticked job and in the routine list.
fn lists(tab: BrowserTab) -> Lists {
  body = draft_on_show(tab)
  (for_job, routine) = body.cut_text("To keep Ash up to date")
  Lists { for_job: items_in(for_job), routine: items_in(routine else "") }
}

test "a shortfall ends where the renewal that's on file starts" {
  tab = open_with_ash([policy(900_000, "01-01", "03-10"), policy(1_000_000, "03-11", "12-31")])
  expect lists(tab) == Lists {
    routine: [
      "Liability: Covers $900,000, but $1,000,000 is needed. The lower amount applies to Jan 1 – Mar 10, 2027.",
    ],
  }
}

test "a shortfall of one day names that day" {
  tab = open_with_ash(
    [
      policy(1_000_000, "01-01", "12-31"), policy(5_000_000, "01-01", "03-11"),
      policy(5_000_000, "03-13", "12-31"),
    ],
    usual_site: "lab",
  )
  expect lists(tab) == Lists {
    routine: [
      "Liability: Covers $1,000,000, but $5,000,000 is needed. The lower amount applies to Mar 12, 2027.",
    ],
  }
}

// One is in the days ahead, and the other is in the proposed job.
fn open_with_two_shortfalls() -> BrowserTab {
  tab = open_with_ash(
    [policy(1_000_000, "01-01", "12-31"), policy(5_000_000, "03-06", "04-29")],
    usual_site: "lab",
  )
  tab.type("Job ends", "2027-05-05")
  tab.type("Job starts", "2027-04-25")
  tab
}

test "a shortfall in the proposed job isn't named while that's unticked" {
  expect lists(open_with_two_shortfalls()) == Lists {
    routine: [
      "Liability: Covers $1,000,000, but $5,000,000 is needed. The lower amount applies to Jan 1 – Mar 5, 2027.",
    ],
  }
}

test "a shortfall runs on through a renewal and a waiver, and past the job" {
  tab = open_with_ash(
    [policy(2_000_000, "01-01", "03-20"), policy(2_000_000, "03-21", "12-31")],
    [waived("03-17", "03-18")],
  )
  tick(tab)
  expect lists(tab) == Lists {
    for_job: [
      "Liability: Covers $2,000,000, but $5,000,000 is needed. The lower amount applies to Jan 1 – Dec 31, 2027. We've waived this for Mar 17 – Mar 18, 2027 only.",
    ],
  }
}

test "an item under the job says so if it's owed anyway, and has the days of both" {
  tab = open_with_two_shortfalls()
  tick(tab)
  expect lists(tab) == Lists {
    for_job: [
      "Liability: Covers $1,000,000, but $5,000,000 is needed. The lower amount applies to Jan 1 – Mar 5, 2027 and Apr 30 – Dec 31, 2027. We need this even without that job.",
    ],
  }
}

test "a renewal that's late and too small is said to be both, before the other sentences" {
  tab = open_with_ash(
    [policy(1_000_000, "01-01", "03-11"), policy(500_000, "04-10", "12-31")],
    [waived("03-12", "03-20")],
  )
  tab.type("Site", "Office")
  tick(tab)
  expect lists(tab) == Lists {
    for_job: [
      "Liability (at least $1,000,000): Expires on Mar 11, 2027, and the next doesn't start until Apr 10, 2027. That policy covers only $500,000. We've waived this for Mar 12 – Mar 20, 2027 only. We need this even without that job.",
    ],
  }
}

test "the largest policy on the first day is measured against each item's own amount" {
  tab = open_with_ash([policy(500_000, "04-10", "12-31"), policy(1_000_000, "04-10", "12-31")])
  tick(tab)
  expect lists(tab) == Lists {
    for_job: [
      "Liability (at least $5,000,000): Doesn't start until Apr 10, 2027. That policy covers only $1,000,000.",
    ],
    routine: ["Liability (at least $1,000,000): Doesn't start until Apr 10, 2027."],
  }
}

test "a job that's over can be ticked, and its days are asked for" {
  tab = open_with_ash([policy(1_000_000, "01-01", "01-31"), policy(5_000_000, "02-01", "12-31")])
  tab.type("Job starts", "2027-01-25")
  tab.type("Job ends", "2027-02-05")
  tick(tab)
  expect lists(tab) == Lists {
    for_job: [
      "Liability: Covers $1,000,000, but $5,000,000 is needed. The lower amount applies to Jan 1 – Jan 31, 2027.",
    ],
  }
}

// What Ash's card says is wrong with a job at the Office.
fn cause_for(tab: BrowserTab, first: Str, last: Str) -> Text {
  tab.type("Site", "Office")
  tab.type("Job starts", "2027-{first}")
  tab.type("Job ends", "2027-{last}")
  gaps_of(tab, "Ash")[2]
}

test "a policy that has started isn't spoken of as still to come" {
  (start, said) = each(
    ("02-19", "Didn't start until Feb 19, 2027."),
    ("03-01", "Didn't start until Mar 1, 2027."),
    ("03-02", "Doesn't start until Mar 2, 2027."),
  )
  tab = open_with_ash([policy(1_000_000, start, "12-31")])
  expect cause_for(tab, "01-20", "01-30") == said
  tick(tab)
  expect lists(tab).for_job[0].starts_with("Liability (at least $1,000,000): {said}")
}

test "nor is a renewal that has" {
  tab = open_with_ash([policy(1_000_000, "01-01", "02-23"), policy(1_000_000, "02-27", "12-31")])
  said = "Expired on Feb 23, 2027, and the next didn't start until Feb 27, 2027."
  expect cause_for(tab, "02-19", "03-11") == said
  tick(tab)
  expect lists(tab) == Lists { for_job: ["Liability (at least $1,000,000): {said}"] }
}
