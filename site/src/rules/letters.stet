// Puts a reminder into words.
import ./clearance { Job }
import ./gaps { Gap }
import ./money
import ./register { Register }
import ./reminders { Reminder }
import ./spans { Day }
import ./suppliers { Supplier }
import ./wording

pub data Letter { supplier: Supplier, subject: Text, body: Text, item_count: Int }

pub fn write(reminder: Reminder, book: Register, job: Job?, today: Day) -> Letter {
  supplier = reminder.supplier
  all = reminder.for_job + reminder.routine
  for_job = distinct(reminder.for_job.map(gap => item(gap, all, book, today)))
  remaining = reminder.routine.filter(gap => not reminder.for_job.any(it => speaks_for(it, gap)))
  routine = distinct(remaining.map(gap => item(gap, all, book, today)))

  var paragraphs: List<Text> = [
    "Hello {if supplier.contact == "" { supplier.name } else { supplier.contact }},",
  ]
  if job is some(proposed) and not for_job.is_empty() {
    paragraphs += [job_opening(supplier, proposed, book), for_job.join("\n")]
  }

  if not routine.is_empty() {
    also = if for_job.is_empty() { "" } else { " also" }
    paragraphs.push("To keep {supplier.name} up to date on our register, we{also} need:")
    paragraphs.push(routine.join("\n"))
  }

  paragraphs += [
    "Please reply with a copy of each new document.",
    "Thank you,\nThe purchasing office",
  ]
  Letter {
    supplier,
    subject: "Paperwork needed from {supplier.name}",
    body: paragraphs.join("\n\n"),
    item_count: for_job.size + routine.size,
  }
}

pub fn job_title(job: Job, book: Register) -> Text {
  "{book.checklist(job.work).name} at {book.checklist(job.site).name}, {wording.dates(job.span)}"
}

fn job_opening(supplier: Supplier, job: Job, book: Register) -> Text {
  "We're considering {supplier.name} for {job_title(job, book)}. For that job we need:"
}

// Asking for a $5M policy and "also" a $2M one would read as a request for two.
fn speaks_for(gap: Gap, other: Gap) -> Bool {
  gap.cause == other.cause
    and gap.need.requirement == other.need.requirement
    and gap.need.minimum >= other.need.minimum
}

// One cause makes several gaps if a waiver cuts it up. Each of those gets the same words here, so
// the letter has them once.
fn item(gap: Gap, all: [Gap], book: Register, today: Day) -> Text {
  alike = all.filter(it => speaks_for(gap, it))
  var text = "- {book.requirement(gap.need.requirement).name}"
  if gap.need.minimum > 0 and gap.cause is not :too_low(_) {
    text.add(" (at least {money.show(gap.need.minimum)})")
  }

  text.add(": {wording.cause(gap, today)}")
  if gap.cause is :too_low(_)
      and alike.map(it => it.span.first).min() is some(from)
      and from > today {
    text.add(" That applies from {wording.date(from)}.")
  }

  waived = distinct(alike.filter_map(it => it.waiver).map(it => wording.dates(it.span)))
  if not waived.is_empty() {
    text.add(" We've waived this for {waived.join(" and ")} only.")
  }

  text
}

fn distinct(texts: [Text]) -> List<Text> {
  var kept = List<Text>()
  for text in texts {
    if not kept.has(text) { kept.push(text) }
  }

  kept
}
