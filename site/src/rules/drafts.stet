// What's typed into the forms, and the checks that turn it into records.
import email { Email }
import time { Date }
import unicode
import ./bookings { Booking }
import ./clearance { Job }
import ./looks
import ./money { Amount }
import ./needs { Checklist, Id, Need, Requirement, Scope }
import ./register { Register }
import ./spans { Span }
import ./suppliers { Document, Supplier, Waiver }

pub data Mistake { message: Text }

fn mistake(message: Str) -> Mistake { Mistake { message } }

pub data DocumentDraft {
  id: Id,
  requirement: Id = "",
  first: Date? = none,
  last: Date? = none,
  amount: Text = "",
  reference: Text = "",
}

pub fn DocumentDraft.of(document: Document) -> DocumentDraft {
  DocumentDraft {
    id: document.id,
    requirement: document.requirement,
    first: document.span.first_date(),
    last: document.span.last_date(),
    amount: amount_text(document.amount),
    reference: document.reference,
  }
}

pub fn DocumentDraft.finish(self, book: Register) -> Document {
  requirement = chosen(book, @requirement)
  span = span_of(@first, @last)
  amount = if requirement.kind == :insurance { amount_of(@amount, "the coverage") } else { 0 }
  Document { id: @id, requirement: @requirement, span, amount, reference: unicode.trim(@reference) }
}

pub data WaiverDraft {
  id: Id,
  requirement: Id = "",
  first: Date? = none,
  last: Date? = none,
  reason: Text = "",
  approver: Text = "",
}

pub fn WaiverDraft.of(waiver: Waiver) -> WaiverDraft {
  WaiverDraft {
    id: waiver.id,
    requirement: waiver.requirement,
    first: waiver.span.first_date(),
    last: waiver.span.last_date(),
    reason: waiver.reason,
    approver: waiver.approver,
  }
}

pub fn WaiverDraft.finish(self, book: Register) -> Waiver {
  Waiver {
    id: @id,
    requirement: chosen(book, @requirement).id,
    span: span_of(@first, @last),
    reason: filled(@reason, "Give a reason for the waiver."),
    approver: filled(@approver, "Say who approved the waiver."),
  }
}

pub data BookingDraft { original: Booking, order: Text, first: Date?, last: Date? }

pub fn BookingDraft.of(booking: Booking) -> BookingDraft {
  BookingDraft {
    original: booking,
    order: booking.order,
    first: booking.job.span.first_date(),
    last: booking.job.span.last_date(),
  }
}

pub fn BookingDraft.finish(self) -> Booking {
  Booking {
    ..@original,
    order: filled(@order, "Give an order number."),
    job: Job { ..@original.job, span: span_of(@first, @last) },
  }
}

// `work_text` and `site_text` are what's been typed into the two pickers, but not picked.
pub data SupplierDraft { details: Supplier, work_text: Text = "", site_text: Text = "" }

pub fn SupplierDraft.differs_from(self, start: Supplier) -> Bool {
  @details != start or not looks.is_blank(@work_text) or not looks.is_blank(@site_text)
}

pub fn SupplierDraft.finish(self, book: Register) -> Supplier {
  // Nothing that's left in a picker is dropped, and nor is a pick that's still on the register.
  claim if succeeds { is_listed_for(result, @work_text, :work, book) }
  claim if succeeds { is_listed_for(result, @site_text, :site, book) }
  claim if succeeds {
    every id in @details.checklists {
      if book.checklists.any(it => it.id == id) { result.checklists.has(id) }
    }
  }

  typed = @details
  name = unused_name(typed.name, book.suppliers.filter(it => it.id != typed.id).map(it => it.name))
  address = unicode.trim(typed.email)
  if address != "" and Email.read(address) is none { fail mistake("That isn't an email address.") }

  // The form no longer shows a kind of work or a site that another tab has deleted.
  var checklists = typed.checklists.filter(id => book.checklists.any(it => it.id == id))
  pick(edit checklists, @work_text, book.checklists_for(:work))
  pick(edit checklists, @site_text, book.checklists_for(:site))
  Supplier { ..typed, name, contact: unicode.trim(typed.contact), email: address, checklists }
}

spec fn is_listed_for(supplier: Supplier, typed: Str, scope: Scope, book: Register) -> Bool {
  looks.is_blank(typed) or any named in book.checklists {
    named.scope == scope
      and looks.is_same_name(named.name, typed)
      and supplier.checklists.has(named.id)
  }
}

fn pick(edit ids: List<Id>, typed: Str, choices: [Checklist]) {
  if looks.is_blank(typed) { return }
  [named] = choices.filter(it => looks.is_same_name(it.name, typed)) else fail mistake(
    "“{unicode.trim(typed)}” isn't on the list. Pick one from the list, or clear it."
  )

  if not ids.has(named.id) { ids.push(named.id) }
}

pub fn finish_requirement(typed: Requirement, book: Register) -> Requirement {
  others = book.requirements.filter(it => it.id != typed.id).map(it => it.name)
  Requirement { ..typed, name: unused_name(typed.name, others) }
}

// The form has a line for every requirement, whether or not it's ticked.
pub data ChecklistDraft { id: Id, scope: Scope, name: Text, lines: List<Line> }
pub data Line { requirement: Requirement, is_needed: Bool, minimum: Text }

pub fn ChecklistDraft.of(checklist: Checklist, book: Register) -> ChecklistDraft {
  lines = book.requirements.map(requirement => {
    need = checklist.needs.first_where(it => it.requirement == requirement.id)
    Line { requirement, is_needed: need is not none, minimum: amount_text(need?.minimum else 0) }
  })

  ChecklistDraft { id: checklist.id, scope: checklist.scope, name: checklist.name, lines }
}

pub fn ChecklistDraft.finish(self, book: Register) -> Checklist {
  others = book.checklists_for(@scope).filter(it => it.id != @id).map(it => it.name)
  name = unused_name(@name, others)
  ticked = @lines.filter(it => it.is_needed)
  Checklist { id: @id, scope: @scope, name, needs: ticked.map(it => it.need()) }
}

fn Line.need(self) -> Need {
  if @minimum.is_blank() { return Need { requirement: @requirement.id } }
  minimum = amount_of(@minimum, "the minimum for {@requirement.name}")
  Need { requirement: @requirement.id, minimum }
}

// A screen adds a supplier, a requirement or a checklist by opening its form with no name, and no
// form saves one without. Only a backup can bring in a record with none, which opens as new too.
pub fn is_new(starting_name: Str) -> Bool { starting_name == "" }

fn unused_name(typed: Str, taken: [Text]) -> Text {
  name = filled(typed, "Give it a name.").words().list().join(" ")
  if taken.first_where(it => looks.is_same_name(it, name)) is some(twin) {
    fail mistake("“{twin}” is already on the register.")
  }

  name
}

fn chosen(book: Register, id: Str) -> Requirement {
  book.requirements.first_where(it => it.id == id) else fail mistake("Choose a requirement.")
}

fn span_of(first: Date?, last: Date?) -> Span {
  (some(from), some(to)) = (first, last) else fail mistake("Give a first and a last day.")
  Span.between(from, to) else fail mistake("The last day can't be before the first.")
}

fn amount_text(amount: Amount) -> Text {
  if amount == 0 { "" } else { money.show(amount) }
}

fn amount_of(typed: Str, what: Str) -> Amount {
  if money.parse(typed) is some(amount) and amount > 0 { return amount }
  fail mistake("Give {what} in whole dollars, such as 2,000,000 or 2m.")
}

fn filled(typed: Str, message: Str) -> Text {
  if looks.is_blank(typed) { fail mistake(message) }
  unicode.trim(typed)
}
