// Compares letters with a model that goes through a supplier's papers a day at a time. It shares
// only the spelling of dates and amounts with the rules.
import ./bookings { Booking }
import ./clearance { Job }
import ./fixtures { Few, Level, Paper, days, firm_with }
import ./letters
import ./money
import ./needs { Checklist, Need, Requirement }
import ./register { Register }
import ./reminders
import ./spans { Day, Span }
import ./suppliers { Supplier }
import ./wording

// Generated papers and jobs lie in days 0 to 24, so they fall before, in and after the days ahead.
const today = 4
const notice_days = 5
const ahead = Span { first: 4, last: 10 }

// The liability that a supplier's usual work needs, and that the job's site does.
data Minimums { usual: Level, at_site: Level }

test "a letter lists just what the model does, with a job or without" (
  papers: List<Paper>,
  minimums: Minimums,
  start: Few,
  length: Few,
) {
  compare(papers, minimums, none)
  compare(papers, minimums, days(start, start + length))
}

// Generated papers seldom line up so that two gaps differ in just one way.
test "so does every letter about two policies and a waiver" {
  set_time_limit(120s)
  minimums = Minimums { usual: each(1, 2), at_site: each(1, 2) }
  job_days = each(days(0, 2), days(2, 8), days(8, 13), days(12, 14))
  var policies = List<Paper>()
  for start in [0, 5, 9] {
    for length in [1, 6] {
      for amount in 0..=2 {
        policies.push(Paper { sort: :liability, start, length, amount, is_waiver: false })
      }
    }
  }

  excuse = Paper { sort: :liability, start: 7, length: 1, amount: 0, is_waiver: true }
  for one in policies {
    for other in policies { compare([one, other, excuse], minimums, job_days) }
  }
}

// A booking for light work, of this firm or of another. The yard needs the usual liability alone.
data Hire { start: Few, length: Few, is_ours: Bool, is_at_yard: Bool, order: Order }

// A booking has a number of its own, or one of two that others may share.
type Order = own | upper | lower

table order_number(order: Order, at: Int) -> Text {
  :own   | _ => "{at}"
  :upper | _ => "PO-1"
  :lower | _ => "po-1"
}

fn Hire.span(self) -> Span { days(@start, @start + @length) }

test "so does one to a firm with bookings, whichever job is ticked" (
  papers: List<Paper>,
  minimums: Minimums,
  hires: List<Hire>,
) {
  compare(papers, minimums, none, hires)
  for hire in hires[..min(hires.size, 2)] { compare(papers, minimums, hire.span(), hires) }
}

// Generated bookings seldom put several with gaps and several without on one order. Here the site
// lacks a license, and the yard is covered from day 2 to day 14.
test "and every one about an order of several bookings" {
  set_time_limit(120s)
  policy = Paper { sort: :liability, start: 2, length: 12, amount: 1, is_waiver: false }
  first = Hire { start: 6, length: 1, is_ours: true, is_at_yard: false, order: :upper }
  covered = Hire { ..first, start: 5, length: 3, is_at_yard: true }
  order = each(Order.upper, Order.lower)
  var more = List<Hire>()
  for start in [0, 2, 5, 12] {
    for length in [1, 4] {
      for is_at_yard in [false, true] { more.push(Hire { ..first, start, length, is_at_yard }) }
    }
  }

  for one in more {
    for other in more {
      hires = [Hire { ..one, order }, first, covered, other]
      compare([policy], Minimums { usual: 1, at_site: 1 }, none, hires)
      compare([policy], Minimums { usual: 1, at_site: 1 }, other.span(), hires)
    }
  }
}

// `job_days` are those of the ticked job, which is light work at the site.
fn compare(papers: [Paper], minimums: Minimums, job_days: Span?, hires: [Hire] = []) {
  supplier = Supplier { ..firm_with(papers), checklists: ["usual", "light"] }
  usual = Need { requirement: "liability", minimum: minimums.usual }
  at_site = Need { requirement: "liability", minimum: minimums.at_site }
  license = Need { requirement: "license" }
  book = Register {
    requirements: ["liability", "license"].map(id => Requirement {
      id,
      name: id,
      kind: :insurance,
    }),
    checklists: [
      Checklist { id: "usual", scope: :work, name: "Usual work", needs: [usual] },
      Checklist { id: "light", scope: :work, name: "Light work" },
      Checklist { id: "site", scope: :site, name: "Site", needs: [at_site, license] },
      Checklist { id: "yard", scope: :site, name: "Yard", needs: [usual] },
    ],
    suppliers: [supplier],
    bookings: List.filled_by(hires.size, at => Booking {
      id: "{at}",
      order: order_number(hires[at].order, at),
      supplier: if hires[at].is_ours { "acme" } else { "birch" },
      job: Job {
        work: "light",
        site: if hires[at].is_at_yard { "yard" } else { "site" },
        span: hires[at].span(),
      },
    }),
  }

  has_license = supplier.documents.any(it => it.requirement == "license" and is_in(it.span, today))
  routine = short_days(supplier, if has_license { [usual, license] } else { [usual] }, ahead)

  var jobs = List<ModelJob>(), is_ticked_job_booked = false
  for start in 0..=12 {
    for at, hire in hires {
      if hire.start != start or not hire.is_ours { continue }
      is_ticked = hire.span() == job_days and not hire.is_at_yard
      if is_ticked { is_ticked_job_booked = true }
      site = if hire.is_at_yard { "Yard" } else { "Site" }
      needed: List<Need> = if hire.is_at_yard { [usual] } else { [at_site, license] }
      jobs.push(ModelJob {
        title: "Light work at {site}, {wording.dates(hire.span())}",
        order: order_number(hire.order, at),
        is_over: hire.start + hire.length < today,
        short: short_days(supplier, needed, hire.span()).filter(it => is_ticked or it.day >= today),
      })
    }
  }

  if job_days is some(span) and not is_ticked_job_booked {
    jobs.push(ModelJob {
      title: "Light work at Site, {wording.dates(span)}",
      order: none,
      is_over: span.last < today,
      short: short_days(supplier, [at_site, license], span),
    })
  }

  expected = paragraphs_for(jobs, routine, supplier)
  job = job_days.map(span => Job { work: "light", site: "site", span })
  written = letters.write_all(book, reminders.days_ahead(today, notice_days), job)
  expect written.size == if expected.is_empty() { 0 } else { 1 }
  for letter in written {
    expect letter.body == "Hello Acme,\n\n{expected.join("\n\n")}\n\n{closing}"
    expect letter.item_count == letter.body.lines().count(it => it.starts_with("- "))
  }
}

const closing =
  "Please reply with a copy of each new document.\n\nThank you,\nThe purchasing office"

// One of Acme's bookings or the ticked job, with the days that it's short on.
data ModelJob { title: Text, order: Text?, is_over: Bool, short: List<ShortDay> }

// Each list is two paragraphs, its opening and its items. An order's last may have a third.
fn paragraphs_for(jobs: [ModelJob], routine: [ShortDay], supplier: Supplier) -> List<Text> {
  var paragraphs = List<Text>(), unlisted: List<ShortDay> = copy routine
  for at, job in jobs {
    short = job.short
    if short.is_empty() { continue }
    opening = match job.order {
      some(order) => "We've booked Acme for {job.title} (order {order})."
      none => "We're considering Acme for {job.title}."
    }

    paragraphs += [
      "{opening} For that job we need:",
      lines_for(short, routine, supplier).join("\n"),
    ]
    unlisted.retain(one => not short.any(it => is_same_item(it, one)))

    order = job.order else continue
    last_list = jobs.find_last_where(it => it.order == order and not it.short.is_empty())
    rest = jobs.filter(it => it.order == order and it.short.is_empty() and not it.is_over)
    if last_list == at and not rest.is_empty() {
      paragraphs.push("Order {order} also includes {rest.map(it => it.title).join("; ")}.")
    }
  }

  if not unlisted.is_empty() {
    need = if paragraphs.is_empty() { "we need:" } else { "we also need:" }
    paragraphs += [
      "To keep Acme up to date on our register, {need}",
      lines_for(unlisted, [], supplier).join("\n"),
    ]
  }

  paragraphs
}

// A day on which a need isn't met. `held` is the largest amount in force, and `dates` says why
// there's none.
data ShortDay { need: Need, day: Day, held: money.Amount?, dates: Text, is_waived: Bool }

fn is_in(span: Span, day: Int) -> Bool { span.first <= day <= span.last }

fn held_on(day: Int, supplier: Supplier, need: Need) -> money.Amount? {
  supplier.documents
    .filter(it => it.requirement == need.requirement and is_in(it.span, day))
    .map(it => it.amount)
    .max()
}

fn short_days(supplier: Supplier, needed: [Need], span: Span) -> List<ShortDay> {
  var found = List<ShortDay>()
  for need in needed {
    sent = supplier.documents.filter(it => it.requirement == need.requirement)
    waivers = supplier.waivers.filter(it => it.requirement == need.requirement)
    for day in span.first..=span.last {
      held = held_on(day, supplier, need)
      if held is some(amount) and amount >= need.minimum { continue }
      dates = if held is none { nearest_dates(sent.map(it => it.span), day) } else { "" }
      is_waived = waivers.any(it => is_in(it.span, day))
      found.push(ShortDay { need, day, held, dates, is_waived })
    }
  }

  found
}

// Walks the calendar to the nearest covered day on each side.
fn nearest_dates(terms: [Span], day: Day) -> Text {
  var before = "", after = "", has_started = false
  for other in 0..=24 {
    if not terms.any(it => is_in(it, other)) { continue }
    if other < day {
      before = "{if other < today { "Expired" } else { "Expires" }} on {wording.date(other)}"
    } else if after == "" {
      after = "start until {wording.date(other)}"
      has_started = other <= today
    }
  }

  match (before != "", after != "") {
    (true, true) =>
      "{before}, and the next {if has_started { "didn't" } else { "doesn't" }} {after}."
    (true, false) => "{before}."
    (false, true) => "{if has_started { "Didn't" } else { "Doesn't" }} {after}."
    (false, false) => "Nothing is on file."
  }
}

// The same thing is wrong on both days, and the same amount is needed.
fn is_same_item(one: ShortDay, other: ShortDay) -> Bool {
  (one.need, one.held, one.dates) == (other.need, other.held, other.dates)
}

// A line also speaks for the days in `owed_anyway` that have the same thing wrong, and then says
// so.
fn lines_for(listed: [ShortDay], owed_anyway: [ShortDay], supplier: Supplier) -> List<Text> {
  var lines = List<Text>()
  for at, one in listed {
    if listed[..at].any(it => is_same_item(it, one)) { continue }
    var line = line_for(one, (listed + owed_anyway).filter(it => is_same_item(one, it)), supplier)
    if owed_anyway.any(it => is_same_item(one, it)) {
      line.add(" We need this even without that job.")
    }

    lines.push(line)
  }

  lines
}

fn line_for(one: ShortDay, included: [ShortDay], supplier: Supplier) -> Text {
  needed = money.show(one.need.minimum)
  from = included.map(it => it.day).sorted()[0]
  var line = "- {one.need.requirement}"
  if one.held is some(amount) {
    line.add(": Covers {money.show(amount)}, but {needed} is needed.")
    runs = runs_around(included, supplier).map(it => wording.dates(it))
    line.add(" The lower amount applies to {runs.join(" and ")}.")
  } else {
    if one.need.minimum > 0 { line.add(" (at least {needed})") }
    line.add(": {one.dates}")
    for day in one.day..=24 {
      next = held_on(day, supplier, one.need) else continue
      if next < one.need.minimum { line.add(" That policy covers only {money.show(next)}.") }
      break
    }
  }

  if included.any(it => it.is_waived) {
    waived = waivers_from(min(from, today), supplier, one.need)
    line.add(" We've waived this for {waived.join(" and ")} only.")
  }

  line
}

// Walks the calendar both ways from each short day, for as long as the same amount is held.
fn runs_around(included: [ShortDay], supplier: Supplier) -> List<Span> {
  var runs = List<Span>()
  for one in included.sorted_by(it => it.day) {
    var first = one.day, last = one.day
    while held_on(first - 1, supplier, one.need) == one.held { first -= 1 }
    while held_on(last + 1, supplier, one.need) == one.held { last += 1 }
    if not runs.has(days(first, last)) { runs.push(days(first, last)) }
  }

  runs
}

// "Only" is true if every day from here on that's excused has its waiver named.
fn waivers_from(first: Day, supplier: Supplier, need: Need) -> List<Text> {
  var terms = List<Span>()
  for day in first..=24 {
    for waiver in supplier.waivers {
      excuses = waiver.requirement == need.requirement and is_in(waiver.span, day)
      if excuses and not terms.has(waiver.span) { terms.push(waiver.span) }
    }
  }

  terms.sorted_by(it => (it.first, it.last)).map(it => wording.dates(it))
}
