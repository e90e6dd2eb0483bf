// What's typed into the forms, and the checks that turn it into records.
import time { Date }
import unicode
import ./money { Amount }
import ./needs { Id, Requirement }
import ./register { Register }
import ./spans { Span }
import ./suppliers { Document, Waiver }

pub data Mistake { message: Text }

fn mistake(message: Str) -> Mistake { Mistake { message } }

pub data DocumentDraft {
  id: Id,
  requirement: Id = "",
  first: Date? = none,
  last: Date? = none,
  amount: Text = "",
  reference: Text = "",
}

pub fn DocumentDraft.of(document: Document) -> DocumentDraft {
  DocumentDraft {
    id: document.id,
    requirement: document.requirement,
    first: document.span.first_date(),
    last: document.span.last_date(),
    amount: amount_text(document.amount),
    reference: document.reference,
  }
}

pub fn DocumentDraft.finish(self, book: Register) -> Document {
  requirement = chosen(book, @requirement)
  span = span_of(@first, @last)
  amount = if requirement.kind == :insurance { amount_of(@amount, "the coverage") } else { 0 }
  Document { id: @id, requirement: @requirement, span, amount, reference: unicode.trim(@reference) }
}

pub data WaiverDraft {
  id: Id,
  requirement: Id = "",
  first: Date? = none,
  last: Date? = none,
  reason: Text = "",
  approver: Text = "",
}

pub fn WaiverDraft.of(waiver: Waiver) -> WaiverDraft {
  WaiverDraft {
    id: waiver.id,
    requirement: waiver.requirement,
    first: waiver.span.first_date(),
    last: waiver.span.last_date(),
    reason: waiver.reason,
    approver: waiver.approver,
  }
}

pub fn WaiverDraft.finish(self, book: Register) -> Waiver {
  Waiver {
    id: @id,
    requirement: chosen(book, @requirement).id,
    span: span_of(@first, @last),
    reason: filled(@reason, "Give a reason for the waiver."),
    approver: filled(@approver, "Say who approved the waiver."),
  }
}

fn chosen(book: Register, id: Str) -> Requirement {
  book.requirements.first_where(it => it.id == id) else fail mistake("Choose a requirement.")
}

fn span_of(first: Date?, last: Date?) -> Span {
  (some(from), some(to)) = (first, last) else fail mistake("Give a first and a last day.")
  Span.between(from, to) else fail mistake("The last day can't be before the first.")
}

fn amount_text(amount: Amount) -> Text {
  if amount == 0 { "" } else { money.show(amount) }
}

fn amount_of(typed: Str, what: Str) -> Amount {
  if money.parse(typed) is some(amount) and amount > 0 { return amount }
  fail mistake("Give {what} in whole dollars, such as 2,000,000 or 2m.")
}

fn filled(typed: Str, message: Str) -> Text {
  text = unicode.trim(typed)
  if text.is_empty() { fail mistake(message) }
  text
}
