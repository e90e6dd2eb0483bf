import ./fixtures { Few, Paper, days, document, firm, firm_with, waiver }
import ./needs { Need }
import ./suppliers { Document }

// Day 0 is January 1, 1970, so this is January 10 to 20.
const job = Span { first: 9, last: 19 }
const liability = Need { requirement: "liability", minimum: 2000 }

fn policy(first: Day, last: Day, amount: money.Amount = 2000) -> Document {
  document("liability", days(first, last), amount)
}

// What's said of these documents on January 5.
fn said_of(documents: [Document]) -> List<Text> {
  gaps.find(firm(documents), [liability], job).map(gap => "{dates(gap.span)}: {cause(gap, 4)}")
}

test "each cause of a gap is named" {
  expect said_of([policy(0, 30)]).is_empty()
  expect said_of([document("license", days(0, 3))])
    == ["Jan 10 – Jan 20, 1970: Nothing is on file."]
  expect said_of([policy(0, 18)]) == ["Jan 20, 1970: Expires on Jan 19, 1970."]
  expect said_of([policy(10, 30)]) == ["Jan 10, 1970: Doesn't start until Jan 11, 1970."]
}

test "a lapse is named by the nearest documents on each side" {
  expect said_of([policy(40, 50), policy(15, 30), policy(0, 1), policy(2, 11)]) == [
    "Jan 13 – Jan 15, 1970: Expires on Jan 12, 1970, and the next doesn't start until Jan 16, 1970.",
  ]
}

test "a policy that's too small and then runs out makes two gaps" {
  expect said_of([policy(0, 14, 1999)]) == [
    "Jan 10 – Jan 15, 1970: Covers $1,999, but $2,000 is needed.",
    "Jan 16 – Jan 20, 1970: Expires on Jan 15, 1970.",
  ]
}

test "a document hasn't expired on its last day" {
  expect said_of([policy(0, 4)]) == ["Jan 10 – Jan 20, 1970: Expires on Jan 5, 1970."]
  expect said_of([policy(0, 3)]) == ["Jan 10 – Jan 20, 1970: Expired on Jan 4, 1970."]
}

test "each day that a cause names has the right tense" (papers: List<Paper>, today: Few) {
  for gap in gaps.find(firm_with(papers), [Need { ..liability, minimum: 1 }], days(0, 24)) {
    said = cause(gap, today).lower_ascii()
    for day in 0..=24 {
      named = date(day).lower_ascii()
      wrong_end = if day < today { "expires on" } else { "expired on" }
      wrong_start = if day <= today { "doesn't start until" } else { "didn't start until" }
      expect not said.contains("{wrong_end} {named}")
      expect not said.contains("{wrong_start} {named}")
    }
  }
}

test "the waived part of a gap is told apart from the rest" {
  found = gaps.find(firm([], [waiver("liability", days(0, 12))]), [liability], job)
  expect found.map(gap => (gap.span, gap.waiver is not none))
    == [(days(9, 12), true), (days(13, 19), false)]
}

expect dates(days(364, 365)) == "Dec 31, 1970 – Jan 1, 1971"

test "a term is counted from today" {
  expect [9, 10, 20, 21].map(today => term(days(10, 20), today))
    == ["Starts in 1 day", "Ends in 10 days", "Ends today", "Ended 1 day ago"]
}
