import ./fixtures { Few, Level, Paper, days, document, firm, firm_with, waiver }

const liability = Need { requirement: "liability", minimum: 2 }

// Each stretch of days 10 to 20, in words.
fn outline(supplier: Supplier) -> List<Text> {
  stretches(supplier, liability, days(10, 20))
    .map(it => "{it.span.first}-{it.span.last} {it.standing.verdict.name}")
}

fn policy(first: Day, last: Day, amount: Level = 2) -> Document {
  document("liability", days(first, last), amount)
}

test "a document covers its first and last days, and no others" {
  expect outline(firm([policy(10, 20)])) == ["10-20 cleared"]
  expect outline(firm([policy(11, 19)])) == ["10-10 blocked", "11-19 cleared", "20-20 blocked"]
  expect outline(firm([])) == ["10-20 blocked"]
}

test "consecutive documents share a span in any order, but a day between them is a gap" {
  expect outline(firm([policy(16, 30), policy(0, 15)])) == ["10-15 cleared", "16-20 cleared"]
  expect outline(firm([policy(17, 30), policy(0, 15)]))
    == ["10-15 cleared", "16-16 blocked", "17-20 cleared"]
}

test "small policies aren't added up, and don't hide a large one" {
  expect outline(firm([policy(0, 30, 1), policy(1, 30, 1)])) == ["10-20 blocked"]
  expect outline(firm([policy(12, 14, 1), policy(0, 30)])) == ["10-20 cleared"]
}

test "a waiver excuses its own requirement on its own dates, and only where it's needed" {
  waivers = [waiver("liability", days(10, 17)), waiver("license", days(0, 30))]
  expect outline(firm([policy(0, 14)], waivers))
    == ["10-14 cleared", "15-17 waived", "18-20 blocked"]
}

test "a span can be the whole calendar" {
  found = stretches(firm([policy(10, 20)]), liability, days(-719_528, 2_932_896))
  expect found.map(it => it.span) == [days(-719_528, 9), days(10, 20), days(21, 2_932_896)]
}

// No claim says that a stretch is as long as it can be. The rest is proved too.
test "each stretch names the right papers, and is as long as it can be" (
  papers: List<Paper>,
  start: Few,
) {
  found = stretches(firm_with(papers), liability, days(start, 26))
  for at, stretch in found {
    standing = stretch.standing
    if at > 0 {
      expect found[at - 1].span.last + 1 == stretch.span.first
      expect found[at - 1].standing != standing
    }

    expect (standing.waiver is not none) == (standing.verdict == :waived)
    for day in stretch.span.first..=stretch.span.last {
      in_force = papers.filter(
        it => it.sort == :liability and not it.is_waiver and 0 <= day - it.start <= it.length
      )
      expect standing.document.map(it => Int(it.amount)) == in_force.map(it => Int(it.amount)).max()
      if standing.waiver is some(used) {
        expect used.requirement == "liability" and used.span.first <= day <= used.span.last
      }
    }
  }
}
