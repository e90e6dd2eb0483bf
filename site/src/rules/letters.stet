// Puts a reminder into words.
import ./clearance { Job }
import ./gaps { Gap, is_most_held }
import ./money
import ./register { Register }
import ./reminders { Reminder, owes }
import ./shortfalls
import ./spans { Day, Span }
import ./suppliers { Supplier }
import ./wording

pub data Letter { supplier: Supplier, subject: Text, body: Text, item_count: Int }

// Writes one letter to each supplier that owes anything. Today is the first of the days ahead.
pub fn write_all(book: Register, ahead: Span, job: Job?) -> List<Letter> {
  claim result.map(it => it.supplier)
    == book.suppliers.filter(it => owes(it, book.checklists, ahead, job))
  claim every letter in result {
    letter == write(
      reminders.for_one(letter.supplier, book.checklists, ahead, job),
      book,
      job,
      ahead.first,
    )
  }

  reminders.for_all(book.suppliers, book.checklists, ahead, job)
    .map(it => write(it, book, job, ahead.first))
}

pub fn write(reminder: Reminder, book: Register, job: Job?, today: Day) -> Letter {
  proved require job is not none or reminder.for_job.is_empty()
  spec items = itemize(reminder, book, today)
  claim identical(result.supplier, reminder.supplier)
  claim every line in items.for_job { result.body.contains(line) }
  claim every line in items.routine { result.body.contains(line) }
  claim result.item_count == items.for_job.size + items.routine.size

  supplier = reminder.supplier
  Items { for_job, routine } = itemize(reminder, book, today)

  var paragraphs: List<Text> = [
    "Hello {if supplier.contact == "" { supplier.name } else { supplier.contact }},",
  ]
  if job is some(proposed) and not for_job.is_empty() {
    paragraphs += [job_opening(supplier, proposed, book), for_job.join("\n")]
  }

  if not routine.is_empty() {
    also = if for_job.is_empty() { "" } else { " also" }
    paragraphs.push("To keep {supplier.name} up to date on our register, we{also} need:")
    paragraphs.push(routine.join("\n"))
  }

  paragraphs += [
    "Please reply with a copy of each new document.",
    "Thank you,\nThe purchasing office",
  ]

  // Each line is in its list's paragraph, and so in the body.
  proof joining_keeps_each(for_job, "\n")
  proof joining_keeps_each(routine, "\n")

  Letter {
    supplier,
    subject: "Paperwork needed from {supplier.name}",
    body: paragraphs.join("\n\n"),
    item_count: for_job.size + routine.size,
  }
}

proof fn joining_keeps_each(texts: [Text], separator: Str) {
  claim every text in texts { texts.join(separator).contains(text) } by {
    prove appears_at(text, text, 0)
  }
}

pub fn job_title(job: Job, book: Register) -> Text {
  "{book.checklist(job.work).name} at {book.checklist(job.site).name}, {wording.dates(job.span)}"
}

fn job_opening(supplier: Supplier, job: Job, book: Register) -> Text {
  "We're considering {supplier.name} for {job_title(job, book)}. For that job we need:"
}

// The lines of a letter's two lists.
data Items { for_job: List<Text>, routine: List<Text> }

fn itemize(reminder: Reminder, book: Register, today: Day) -> Items {
  // Merging loses no gap. A routine one only gives way to a job's that asks for just the same.
  claim every gap in reminder.for_job { result.for_job.any(line => asks(line, gap, book, today)) }
  claim every gap in reminder.routine {
    is_under_job(gap, reminder) or result.routine.any(line => asks(line, gap, book, today))
  }

  // Whatever the job, a supplier is told of all that it routinely owes, at the routine amount, and
  // can't take any of it for something that only the job needs.
  claim every gap in reminder.routine {
    result.routine.any(line => asks(line, gap, book, today)) or any line in result.for_job {
      asks(line, gap, book, today) and line.ends_with(" We need this even without that job.")
    }
  }

  // No line is made up, or comes twice in its list.
  claim every line in result.for_job { reminder.for_job.any(gap => asks(line, gap, book, today)) }
  claim every line in result.routine {
    reminder.routine.any(gap => not is_under_job(gap, reminder) and asks(line, gap, book, today))
  }

  claim has_no_repeats(result.for_job) and has_no_repeats(result.routine)

  for_job = distinct(one_of_each(reminder.for_job).map(gap => item(gap, reminder, book, today)))
  remaining = reminder.routine.filter(gap => not reminder.for_job.any(it => are_alike(it, gap)))
  routine = distinct(one_of_each(remaining).map(gap => item(gap, reminder, book, today)))

  // Gaps that are alike ask for the same, so one's line does for the others.
  prove every gap in one_of_each(remaining) { routine.any(line => asks(line, gap, book, today)) }

  Items { for_job, routine }
}

// The line begins with the gap's paperwork, the amount that's needed and the cause.
spec fn asks(line: Str, gap: Gap, book: Register, today: Day) -> Bool {
  name = book.requirement(gap.need.requirement).name
  cause = wording.cause(gap, today)
  if gap.need.minimum == 0 or gap.cause is :too_low(_) {
    line.starts_with("- {name}: {cause}")
  } else {
    line.starts_with("- {name} (at least {money.show(gap.need.minimum)}): {cause}")
  }
}

spec fn is_under_job(gap: Gap, reminder: Reminder) -> Bool {
  any other in reminder.for_job { other.cause == gap.cause and other.need == gap.need }
}

spec fn has_no_repeats(texts: [Text]) -> Bool {
  every later in 0..texts.size {
    every earlier in 0..later { texts[earlier] != texts[later] }
  }
}

// Two amounts are two items, since a firm that turns down a $5M job still owes its usual $2M.
fn are_alike(gap: Gap, other: Gap) -> Bool { gap.cause == other.cause and gap.need == other.need }

// One cause makes several gaps if a waiver or a renewal cuts it up, and one item speaks for them
// all.
fn one_of_each(found: [Gap]) -> List<Gap> {
  claim every gap in found { result.any(it => are_alike(it, gap)) }
  claim every gap in result { found.has(gap) }

  var kept = List<Gap>()
  for gap in found {
    if not kept.any(it => are_alike(it, gap)) { kept.push(gap) }
  }

  kept
}

fn item(gap: Gap, reminder: Reminder, book: Register, today: Day) -> Text {
  claim asks(result, gap, book, today)
  claim if reminder.for_job.has(gap) and reminder.routine.any(it => are_alike(gap, it)) {
    result.ends_with(" We need this even without that job.")
  }

  // A firm isn't left to think that an earlier start would do, if the amount wouldn't.
  claim if gap.cause is :starts_late(day) | :lapse(_, day) {
    every amount: money.Amount {
      if is_most_held(amount, reminder.supplier, gap.need, day) and amount < gap.need.minimum {
        result.contains(" That policy covers only {money.show(amount)}.")
      }
    }
  }

  alike = (reminder.for_job + reminder.routine).filter(it => are_alike(gap, it))
  var text = "- {book.requirement(gap.need.requirement).name}"
  if gap.need.minimum > 0 and gap.cause is not :too_low(_) {
    text.add(" (at least {money.show(gap.need.minimum)})")
  }

  text.add(": {wording.cause(gap, today)}")
  if gap.cause is :too_low(held) {
    runs = shortfalls.runs_through(alike, held, reminder.supplier, gap.need)
    text.add(" The lower amount applies to {runs.map(wording.dates).join(" and ")}.")
  } else if shortfalls.small_next_policy(gap, reminder.supplier) is some(amount) {
    text.add(" That policy covers only {money.show(amount)}.")
  }

  if alike.any(it => it.waiver is not none) {
    from = alike.map(it => it.span.first).min() else panic("the gap is one of the reminder's")
    waived = waived_dates(reminder.supplier, gap.need.requirement, min(from, today))
    text.add(" We've waived this for {waived.join(" and ")} only.")
  }

  if reminder.for_job.any(it => are_alike(gap, it))
      and reminder.routine.any(it => are_alike(gap, it)) {
    text.add(" We need this even without that job.")
  }

  text
}

// The letter says "only", so this has each waiver that isn't over, even if no gap relies on it yet.
fn waived_dates(supplier: Supplier, requirement: Str, since: Day) -> List<Text> {
  distinct(
    supplier.waivers
      .filter(it => it.requirement == requirement and it.span.last >= since)
      .sorted_by(it => (it.span.first, it.span.last))
      .map(it => wording.dates(it.span))
  )
}

fn distinct(texts: [Text]) -> List<Text> {
  claim every text in texts { result.has(text) }
  claim every text in result { texts.has(text) }
  claim has_no_repeats(result)

  var kept = List<Text>()
  for text in texts {
    if not kept.has(text) { kept.push(text) }
  }

  kept
}
