// The changes that staff can make to the register.
import ./booking_rules { adds_only_usable_days }
import ./bookings { Booking }
import ./consistency { is_consistent, names_nothing_deleted }
import ./needs { Checklist, Id, Requirement }
import ./outcomes { has_details, is_outcome, lacks_checklist, lacks_requirement }
import ./refusals { Refusal }
import ./register { Register }
import ./suppliers { Document, Supplier, Waiver }

// To put a record is to add it, or to replace the one that has its id.
pub type Change =
  | put_requirement(Requirement)
  | put_checklist(Checklist)
  | put_details(Supplier)
  | put_document(supplier: Id, document: Document)
  | put_waiver(supplier: Id, waiver: Waiver)
  | put_booking(Booking)
  | remove_requirement(Id)
  | remove_checklist(Id)
  | remove_supplier(Id)
  | remove_document(supplier: Id, document: Id)
  | remove_waiver(supplier: Id, waiver: Id)
  | remove_booking(Id)
  | replace_all(Register)
  | adopt_sample

// Returns the register as it is after the change.
pub fn after(book: Register, change: Change) -> Register {
  // A change does what it says, and leaves alone all that it doesn't name.
  claim if succeeds { is_outcome(book, change, result) }
  claim if succeeds { names_nothing_deleted(result) }

  // Saving a booking never adds a day on which the firm is blocked, or isn't listed for the work.
  claim if succeeds and change is :put_booking(booking) { adds_only_usable_days(book, booking) }

  booking_rules.check(book, change)
  var next = book
  apply(edit next, change)
  if not is_consistent(next) { fail Refusal.inconsistent }
  next
}

fn apply(edit book: Register, change: Change) {
  match change {
    :put_requirement(requirement) => put(edit book.requirements, requirement, it => it.id)
    :put_checklist(checklist) => put(edit book.checklists, checklist, it => it.id)
    :put_details(supplier) => put_details(edit book, supplier)
    :put_document(owner, document) =>
      put(edit on_file(edit book, owner).documents, document, it => it.id)
    :put_waiver(owner, waiver) => put(edit on_file(edit book, owner).waivers, waiver, it => it.id)
    :put_booking(booking) => put(edit book.bookings, booking, it => it.id)
    :remove_requirement(id) => remove_requirement(edit book, id)
    :remove_checklist(id) => remove_checklist(edit book, id)
    :remove_supplier(id) => book.suppliers.retain(it => it.id != id)
    :remove_document(owner, id) => on_file(edit book, owner).documents.retain(it => it.id != id)
    :remove_waiver(owner, id) => on_file(edit book, owner).waivers.retain(it => it.id != id)
    :remove_booking(id) => book.bookings.retain(it => it.id != id)
    :replace_all(other) => book = other
    :adopt_sample => book.is_sample = false
  }
}

fn put<T: Copy + Owned>(edit items: List<T>, item: T, id_of: fn(T) -> Id) {
  from item

  if items.find_where(it => id_of(it) == id_of(item)) is some(at) {
    items[at] = item
  } else {
    items.push(item)
  }
}

fn on_file(book: Register, id: Str) -> edit Supplier fails Refusal {
  book.suppliers[book.suppliers.find_where(it => it.id == id) else fail Refusal.inconsistent]
}

// The paperwork on file is kept, since it may have changed while the form was open.
fn put_details(edit book: Register, take supplier: Supplier) {
  claim has_details(old book, old supplier, book)

  if book.suppliers.first_where(it => it.id == supplier.id) is some(saved) {
    (supplier.documents, supplier.waivers) = (saved.documents, saved.waivers)
  }

  put(edit book.suppliers, supplier, it => it.id)
}

fn remove_requirement(edit book: Register, id: Str) {
  claim lacks_requirement(old book, id, book)

  book.requirements.retain(it => it.id != id)
  for edit checklist in book.checklists { checklist.needs.retain(it => it.requirement != id) }
  for edit supplier in book.suppliers {
    supplier.documents.retain(it => it.requirement != id)
    supplier.waivers.retain(it => it.requirement != id)
  }
}

fn remove_checklist(edit book: Register, id: Str) {
  claim lacks_checklist(old book, id, book)

  book.checklists.retain(it => it.id != id)
  for edit supplier in book.suppliers { supplier.checklists.retain(it => it != id) }
}
