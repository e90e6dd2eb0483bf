// Compares letters with a model that goes through a supplier's papers a day at a time. It shares
// only the spelling of dates and amounts with the rules.
import ./clearance { Job }
import ./fixtures { Few, Level, Paper, days, firm_with }
import ./letters
import ./money
import ./needs { Checklist, Need, Requirement }
import ./register { Register }
import ./reminders
import ./spans { Day, Span }
import ./suppliers { Supplier }
import ./wording

// Generated papers and jobs lie in days 0 to 24, so they fall before, in and after the days ahead.
const today = 4
const notice_days = 5
const ahead = Span { first: 4, last: 10 }

// The liability that a supplier's usual work needs, and that the job's site does.
data Minimums { usual: Level, at_site: Level }

test "a letter lists just what the model does, with a job or without" (
  papers: List<Paper>,
  minimums: Minimums,
  start: Few,
  length: Few,
) {
  compare(papers, minimums, none)
  compare(papers, minimums, days(start, start + length))
}

// Generated papers seldom line up so that two gaps differ in just one way.
test "so does every letter about two policies and a waiver" {
  set_time_limit(120s)
  minimums = Minimums { usual: each(1, 2), at_site: each(1, 2) }
  job_days = each(days(0, 2), days(2, 8), days(8, 13), days(12, 14))
  var policies = List<Paper>()
  for start in [0, 5, 9] {
    for length in [1, 6] {
      for amount in 0..=2 {
        policies.push(Paper { sort: :liability, start, length, amount, is_waiver: false })
      }
    }
  }

  excuse = Paper { sort: :liability, start: 7, length: 1, amount: 0, is_waiver: true }
  for one in policies {
    for other in policies { compare([one, other, excuse], minimums, job_days) }
  }
}

fn compare(papers: [Paper], minimums: Minimums, job_days: Span?) {
  supplier = Supplier { ..firm_with(papers), checklists: ["usual", "light"] }
  usual = Need { requirement: "liability", minimum: minimums.usual }
  at_site = Need { requirement: "liability", minimum: minimums.at_site }
  license = Need { requirement: "license" }
  book = Register {
    requirements: ["liability", "license"].map(id => Requirement {
      id,
      name: id,
      kind: :insurance,
    }),
    checklists: [
      Checklist { id: "usual", scope: :work, name: "Usual work", needs: [usual] },
      Checklist { id: "light", scope: :work, name: "Light work" },
      Checklist { id: "site", scope: :site, name: "Site", needs: [at_site, license] },
    ],
    suppliers: [supplier],
  }

  has_license = supplier.documents.any(it => it.requirement == "license" and is_in(it.span, today))
  routine = short_days(supplier, if has_license { [usual, license] } else { [usual] }, ahead)
  for_job = job_days.map(span => short_days(supplier, [at_site, license], span)) else []
  job_lines = lines_for(for_job, routine, supplier)
  routine_lines =
    lines_for(routine.filter(one => not for_job.any(it => is_same_item(it, one))), [], supplier)

  job = job_days.map(span => Job { work: "light", site: "site", span })
  written = letters.write_all(book, reminders.days_ahead(today, notice_days), job)
  expect written.size == if (for_job + routine).is_empty() { 0 } else { 1 }
  for letter in written {
    expect list_after("We're considering", letter.body) == job_lines
    expect list_after("To keep", letter.body) == routine_lines
    expect letter.item_count == job_lines.size + routine_lines.size
    expect letter.body.contains("Light work at Site") == not for_job.is_empty()
  }
}

fn list_after(opening: Str, body: Str) -> List<Text> {
  paragraphs = body.split_text("\n\n").list()
  at = paragraphs.find_where(it => it.starts_with(opening)) else return []
  paragraphs[at + 1].lines().map(line => "{line}")
}

// A day on which a need isn't met. `held` is the largest amount in force, and `dates` says why
// there's none.
data ShortDay { need: Need, day: Day, held: money.Amount?, dates: Text, is_waived: Bool }

fn is_in(span: Span, day: Int) -> Bool { span.first <= day <= span.last }

fn held_on(day: Int, supplier: Supplier, need: Need) -> money.Amount? {
  supplier.documents
    .filter(it => it.requirement == need.requirement and is_in(it.span, day))
    .map(it => it.amount)
    .max()
}

fn short_days(supplier: Supplier, needed: [Need], span: Span) -> List<ShortDay> {
  var found = List<ShortDay>()
  for need in needed {
    sent = supplier.documents.filter(it => it.requirement == need.requirement)
    waivers = supplier.waivers.filter(it => it.requirement == need.requirement)
    for day in span.first..=span.last {
      held = held_on(day, supplier, need)
      if held is some(amount) and amount >= need.minimum { continue }
      dates = if held is none { nearest_dates(sent.map(it => it.span), day) } else { "" }
      is_waived = waivers.any(it => is_in(it.span, day))
      found.push(ShortDay { need, day, held, dates, is_waived })
    }
  }

  found
}

// Walks the calendar to the nearest covered day on each side.
fn nearest_dates(terms: [Span], day: Day) -> Text {
  var before = "", after = ""
  for other in 0..=24 {
    if not terms.any(it => is_in(it, other)) { continue }
    if other < day {
      before = "{if other < today { "Expired" } else { "Expires" }} on {wording.date(other)}"
    } else if after == "" {
      after = "start until {wording.date(other)}"
    }
  }

  match (before != "", after != "") {
    (true, true) => "{before}, and the next doesn't {after}."
    (true, false) => "{before}."
    (false, true) => "Doesn't {after}."
    (false, false) => "Nothing is on file."
  }
}

// The same thing is wrong on both days, and the same amount is needed.
fn is_same_item(one: ShortDay, other: ShortDay) -> Bool {
  (one.need, one.held, one.dates) == (other.need, other.held, other.dates)
}

// A line also speaks for the days in `owed_anyway` that have the same thing wrong, and then says
// so.
fn lines_for(listed: [ShortDay], owed_anyway: [ShortDay], supplier: Supplier) -> List<Text> {
  var lines = List<Text>()
  for at, one in listed {
    if listed[..at].any(it => is_same_item(it, one)) { continue }
    var line = line_for(one, (listed + owed_anyway).filter(it => is_same_item(one, it)), supplier)
    if owed_anyway.any(it => is_same_item(one, it)) {
      line.add(" We need this even without that job.")
    }

    lines.push(line)
  }

  lines
}

fn line_for(one: ShortDay, included: [ShortDay], supplier: Supplier) -> Text {
  needed = money.show(one.need.minimum)
  from = included.map(it => it.day).sorted()[0]
  var line = "- {one.need.requirement}"
  if one.held is some(amount) {
    line.add(": Covers {money.show(amount)}, but {needed} is needed.")
    runs = runs_around(included, supplier).map(it => wording.dates(it))
    line.add(" The lower amount applies to {runs.join(" and ")}.")
  } else {
    if one.need.minimum > 0 { line.add(" (at least {needed})") }
    line.add(": {one.dates}")
    for day in one.day..=24 {
      next = held_on(day, supplier, one.need) else continue
      if next < one.need.minimum { line.add(" That policy covers only {money.show(next)}.") }
      break
    }
  }

  if included.any(it => it.is_waived) {
    waived = waivers_from(min(from, today), supplier, one.need)
    line.add(" We've waived this for {waived.join(" and ")} only.")
  }

  line
}

// Walks the calendar both ways from each short day, for as long as the same amount is held.
fn runs_around(included: [ShortDay], supplier: Supplier) -> List<Span> {
  var runs = List<Span>()
  for one in included.sorted_by(it => it.day) {
    var first = one.day, last = one.day
    while held_on(first - 1, supplier, one.need) == one.held { first -= 1 }
    while held_on(last + 1, supplier, one.need) == one.held { last += 1 }
    if not runs.has(days(first, last)) { runs.push(days(first, last)) }
  }

  runs
}

// "Only" is true if every day from here on that's excused has its waiver named.
fn waivers_from(first: Day, supplier: Supplier, need: Need) -> List<Text> {
  var terms = List<Span>()
  for day in first..=24 {
    for waiver in supplier.waivers {
      excuses = waiver.requirement == need.requirement and is_in(waiver.span, day)
      if excuses and not terms.has(waiver.span) { terms.push(waiver.span) }
    }
  }

  terms.sorted_by(it => (it.first, it.last)).map(it => wording.dates(it))
}
