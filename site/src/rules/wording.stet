// The words for dates, jobs and gaps. The screens and the messages share them, so the two always
// agree.
import time { Date }
import ./clearance { Job }
import ./gaps { Gap }
import ./money
import ./register { Register }
import ./spans { Day, Span }

// The month is named, since 03/04 means different days to different suppliers.
pub fn date(day: Day) -> Text { "{short_date(day)}, {Date.from_day_number(day).year}" }

pub fn short_date(day: Day) -> Text { "{month(day)} {Date.from_day_number(day).day}" }

pub fn month(day: Day) -> Text {
  time.month_names[Date.from_day_number(day).month - 1].first_bytes(3)
}

pub fn dates(span: Span) -> Text {
  if span.first == span.last { return date(span.first) }
  is_one_year = span.first_date().year == span.last_date().year
  start = if is_one_year { short_date(span.first) } else { date(span.first) }
  "{start} – {date(span.last)}"
}

pub fn job_title(job: Job, book: Register) -> Text {
  "{work_at_site(job, book)}, {dates(job.span)}"
}

pub fn work_at_site(job: Job, book: Register) -> Text {
  "{book.checklist(job.work).name} at {book.checklist(job.site).name}"
}

pub fn day_count(count: Int) -> Text { count.with_noun("day", "days") }

// A sentence that says what's wrong.
pub fn cause(gap: Gap, today: Day) -> Text {
  match gap.cause {
    :missing => "Nothing is on file."
    :too_low(held) => "Covers {money.show(held)}, but {money.show(gap.need.minimum)} is needed."
    :ends(last) => "{expiry(last, today)}."
    :starts_late(first) if first <= today => "Didn't start until {date(first)}."
    :starts_late(first) => "Doesn't start until {date(first)}."
    :lapse(last, next) if next <= today =>
      "{expiry(last, today)}, and the next didn't start until {date(next)}."
    :lapse(last, next) => "{expiry(last, today)}, and the next doesn't start until {date(next)}."
  }
}

fn expiry(last: Day, today: Day) -> Text {
  "{if last < today { "Expired" } else { "Expires" }} on {date(last)}"
}

pub fn need(name: Str, minimum: money.Amount) -> Text {
  if minimum == 0 { name } else { "{name} {money.show_short(minimum)}" }
}

// Where today falls in the life of a document or a waiver.
pub fn term(span: Span, today: Day) -> Text {
  if today < span.first { return "Starts in {day_count(Int(span.first) - today)}" }
  if today > span.last { return "Ended {day_count(Int(today) - span.last)} ago" }
  if today == span.last { "Ends today" } else { "Ends in {day_count(Int(span.last) - today)}" }
}
