// Puts a reminder into words.
import ./clearance { Job }
import ./gaps { Gap, is_most_held }
import ./money
import ./register { Register }
import ./reminders { JobGaps, Reminder, owes }
import ./shortfalls
import ./spans { Day, Span }
import ./suppliers { Supplier }
import ./topics { Topic }
import ./wording

pub data Letter { supplier: Supplier, subject: Text, body: Text, item_count: Int }

// Writes one letter to each supplier that owes anything. Today is the first of the days ahead.
pub fn write_all(book: Register, ahead: Span, ticked: Job?) -> List<Letter> {
  claim result.map(it => it.supplier)
    == book.suppliers.filter(it => owes(it, book.checklists, book.bookings, ahead, ticked))
  claim every letter in result {
    letter == write(
      reminders.for_one(letter.supplier, book.checklists, book.bookings, ahead, ticked),
      book,
      ahead.first,
    )
  }

  reminders.for_all(book.suppliers, book.checklists, book.bookings, ahead, ticked)
    .map(it => write(it, book, ahead.first))
}

pub fn write(reminder: Reminder, book: Register, today: Day) -> Letter {
  claim identical(result.supplier, reminder.supplier)
  claim every one in reminder.jobs {
    every line in job_items(one, reminder, book, today) { result.body.contains(line) }
  }

  claim every line in routine_items(reminder, book, today) { result.body.contains(line) }
  claim every at in 0..reminder.jobs.size {
    if job_closing(at, reminder, book) is some(paragraph) { result.body.contains(paragraph) }
  }

  claim result.item_count
    == reminder.jobs.sum(it => job_items(it, reminder, book, today).size)
      + routine_items(reminder, book, today).size

  supplier = reminder.supplier
  var sections = List.filled_by(reminder.jobs.size, at => Section {
    opening: job_opening(supplier, reminder.jobs[at].topic, book),
    items: job_items(reminder.jobs[at], reminder, book, today),
    closing: job_closing(at, reminder, book),
  })

  routine = routine_items(reminder, book, today)
  if not routine.is_empty() {
    also = if sections.is_empty() { "" } else { " also" }
    opening = "To keep {supplier.name} up to date on our register, we{also} need:"
    sections.push(Section { opening, items: routine })
  }

  Letter {
    supplier,
    subject: "Paperwork needed from {supplier.name}",
    body: body_of(sections, supplier),
    item_count: sections.sum(it => it.items.size),
  }
}

// One of a letter's lists, with the paragraphs around it.
data Section { opening: Text, items: List<Text>, closing: Text? = none }

fn Section.text(self) -> Text {
  claim every line in @items { result.contains(line) }
  claim if @closing is some(paragraph) { result.contains(paragraph) }

  list = "{@opening}\n\n{@items.join("\n")}"
  if @closing is some(paragraph) { "{list}\n\n{paragraph}" } else { list }
}

fn body_of(sections: [Section], supplier: Supplier) -> Text {
  claim every section in sections {
    every line in section.items { result.contains(line) }
  }

  claim every section in sections {
    if section.closing is some(paragraph) { result.contains(paragraph) }
  }

  var paragraphs: List<Text> = [
    "Hello {if supplier.contact == "" { supplier.name } else { supplier.contact }},",
  ]
  paragraphs += sections.map(it => it.text())
  paragraphs += [
    "Please reply with a copy of each new document.",
    "Thank you,\nThe purchasing office",
  ]

  paragraphs.join("\n\n")
}

fn job_opening(supplier: Supplier, topic: Topic, book: Register) -> Text {
  what = "{supplier.name} for {wording.job_title(topic.job, book)}"
  match topic.order {
    some(order) => "We've booked {what} (order {order}). For that job we need:"
    none => "We're considering {what}. For that job we need:"
  }
}

// A broker writes one certificate for a whole order, and needs every site and date on it.
fn job_closing(at: Int, reminder: Reminder, book: Register) -> Text? {
  claim (result is none) == reminder.rest_of_order(at).is_empty()

  order = try reminder.jobs[at].topic.order
  rest = reminder.rest_of_order(at)
  if rest.is_empty() { return none }
  "Order {order} also includes {rest.map(it => wording.job_title(it, book)).join("; ")}."
}

fn job_items(one: JobGaps, reminder: Reminder, book: Register, today: Day) -> List<Text> {
  claim every gap in one.gaps { result.any(line => asks(line, gap, book, today)) }
  claim every line in result { one.gaps.any(gap => asks(line, gap, book, today)) }
  claim has_no_repeats(result)

  // A supplier can't take anything that it routinely owes for something that only this job needs.
  claim every gap in reminder.routine {
    if is_among(gap, one.gaps) { result.any(line => asks_anyway(line, gap, book, today)) }
  }

  itemize(one.gaps, one.gaps, reminder, book, today)
}

fn routine_items(reminder: Reminder, book: Register, today: Day) -> List<Text> {
  // A routine gap gives way just to a job's that asks for the very same.
  claim every gap in reminder.routine {
    is_under_job(gap, reminder) or result.any(line => asks(line, gap, book, today))
  }

  claim every line in result {
    reminder.routine.any(gap => not is_under_job(gap, reminder) and asks(line, gap, book, today))
  }

  claim has_no_repeats(result)

  remaining = reminder.routine.filter(
    gap => not reminder.jobs.any(one => one.gaps.any(it => are_alike(it, gap)))
  )
  itemize(remaining, [], reminder, book, today)
}

// The lines of one list. `for_job` are the gaps of the job that it's under, if it's under one.
fn itemize(
  listed: [Gap],
  for_job: [Gap],
  reminder: Reminder,
  book: Register,
  today: Day,
) -> List<Text> {
  // Merging loses no gap, and no line is made up or comes twice.
  claim every gap in listed { result.any(line => asks(line, gap, book, today)) }
  claim every line in result { listed.any(gap => asks(line, gap, book, today)) }
  claim has_no_repeats(result)
  claim every gap in listed {
    if is_among(gap, for_job) and is_among(gap, reminder.routine) {
      result.any(line => asks_anyway(line, gap, book, today))
    }
  }

  lines = distinct(one_of_each(listed).map(gap => item(gap, for_job, reminder, book, today)))

  // Gaps that are alike ask for the same, so one's line does for the others.
  prove every gap in one_of_each(listed) { lines.any(line => asks(line, gap, book, today)) }

  lines
}

// The line begins with the gap's paperwork, the amount that's needed and the cause.
spec fn asks(line: Str, gap: Gap, book: Register, today: Day) -> Bool {
  name = book.requirement(gap.need.requirement).name
  cause = wording.cause(gap, today)
  if gap.need.minimum == 0 or gap.cause is :too_low(_) {
    line.starts_with("- {name}: {cause}")
  } else {
    line.starts_with("- {name} (at least {money.show(gap.need.minimum)}): {cause}")
  }
}

spec fn asks_anyway(line: Str, gap: Gap, book: Register, today: Day) -> Bool {
  asks(line, gap, book, today) and line.ends_with(" We need this even without that job.")
}

spec fn is_under_job(gap: Gap, reminder: Reminder) -> Bool {
  any one in reminder.jobs { is_among(gap, one.gaps) }
}

spec fn is_among(gap: Gap, found: [Gap]) -> Bool {
  any other in found { other.cause == gap.cause and other.need == gap.need }
}

spec fn has_no_repeats(texts: [Text]) -> Bool {
  every later in 0..texts.size {
    every earlier in 0..later { texts[earlier] != texts[later] }
  }
}

// Two amounts are two items, since a firm that turns down a $5M job still owes its usual $2M.
fn are_alike(gap: Gap, other: Gap) -> Bool { gap.cause == other.cause and gap.need == other.need }

// One cause makes several gaps if a waiver or a renewal cuts it up, and one item speaks for them
// all.
fn one_of_each(found: [Gap]) -> List<Gap> {
  claim every gap in found { result.any(it => are_alike(it, gap)) }
  claim every gap in result { found.has(gap) }

  var kept = List<Gap>()
  for gap in found {
    if not kept.any(it => are_alike(it, gap)) { kept.push(gap) }
  }

  kept
}

fn item(gap: Gap, for_job: [Gap], reminder: Reminder, book: Register, today: Day) -> Text {
  claim asks(result, gap, book, today)
  claim if is_among(gap, for_job) and is_among(gap, reminder.routine) {
    result.ends_with(" We need this even without that job.")
  }

  // A firm isn't left to think that an earlier start would do, if the amount wouldn't.
  claim if gap.cause is :starts_late(day) | :lapse(_, day) {
    every amount: money.Amount {
      if is_most_held(amount, reminder.supplier, gap.need, day) and amount < gap.need.minimum {
        result.contains(" That policy covers only {money.show(amount)}.")
      }
    }
  }

  alike = (for_job + reminder.routine).filter(it => are_alike(gap, it))
  var text = "- {book.requirement(gap.need.requirement).name}"
  if gap.need.minimum > 0 and gap.cause is not :too_low(_) {
    text.add(" (at least {money.show(gap.need.minimum)})")
  }

  text.add(": {wording.cause(gap, today)}")
  if gap.cause is :too_low(held) {
    runs = shortfalls.runs_through(alike, held, reminder.supplier, gap.need)
    text.add(" The lower amount applies to {runs.map(wording.dates).join(" and ")}.")
  } else if shortfalls.small_next_policy(gap, reminder.supplier) is some(amount) {
    text.add(" That policy covers only {money.show(amount)}.")
  }

  if alike.any(it => it.waiver is not none) {
    from = alike.map(it => it.span.first).min() else panic("the gap is one of the reminder's")
    waived = waived_dates(reminder.supplier, gap.need.requirement, min(from, today))
    text.add(" We've waived this for {waived.join(" and ")} only.")
  }

  if for_job.any(it => are_alike(gap, it)) and reminder.routine.any(it => are_alike(gap, it)) {
    text.add(" We need this even without that job.")
  }

  text
}

// The letter says "only", so this has each waiver that isn't over, even if no gap relies on it yet.
fn waived_dates(supplier: Supplier, requirement: Str, since: Day) -> List<Text> {
  distinct(
    supplier.waivers
      .filter(it => it.requirement == requirement and it.span.last >= since)
      .sorted_by(it => (it.span.first, it.span.last))
      .map(it => wording.dates(it.span))
  )
}

fn distinct(texts: [Text]) -> List<Text> {
  claim every text in texts { result.has(text) }
  claim every text in result { texts.has(text) }
  claim has_no_repeats(result)

  var kept = List<Text>()
  for text in texts {
    if not kept.has(text) { kept.push(text) }
  }

  kept
}
