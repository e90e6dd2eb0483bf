// Checks that a register doesn't contradict itself.
import unicode
import ./clearance { Job }
import ./money { Amount }
import ./needs { Checklist, Id }
import ./register { Register }
import ./suppliers { Supplier }

// Whether ids are unique, whatever is named exists, no certificate has an amount, and each booking
// has an order number and a job that its firm has only once.
pub fn is_consistent(book: Register) -> Bool {
  claim if result { names_nothing_deleted(book) }

  are_ids(book.requirements.map(it => it.id))
    and are_ids(book.checklists.map(it => it.id))
    and are_ids(book.suppliers.map(it => it.id))
    and book.checklists_for(:every_job).size == 1
    and book.checklists.all(it => fits_checklist(book, it))
    and book.suppliers.all(it => fits_supplier(book, it))
    and fits_bookings(book)
}

fn fits_checklist(book: Register, checklist: Checklist) -> Bool {
  are_ids(checklist.needs.map(it => it.requirement))
    and checklist.needs.all(it => fits(book, it.requirement, it.minimum))
}

fn fits_supplier(book: Register, supplier: Supplier) -> Bool {
  are_ids(supplier.checklists)
    and are_ids(supplier.documents.map(it => it.id))
    and are_ids(supplier.waivers.map(it => it.id))
    and supplier.checklists.all(id => book.checklists.any(it => it.id == id))
    and supplier.documents.all(it => fits(book, it.requirement, it.amount))
    and supplier.waivers.all(it => fits(book, it.requirement, 0))
}

fn fits_bookings(book: Register) -> Bool {
  firms = Set.of(book.suppliers.map(it => it.id))
  are_ids(book.bookings.map(it => it.id))
    and Set.of(book.bookings.map(it => (it.supplier, it.job))).size == book.bookings.size
    and book.bookings.all(it => firms.has(it.supplier) and fits_job(book, it.job))
    and book.bookings.all(it => not unicode.trim(it.order).is_empty())
}

pub fn fits_job(book: Register, job: Job) -> Bool {
  book.checklists.any(it => it.id == job.work and it.scope == :work)
    and book.checklists.any(it => it.id == job.site and it.scope == :site)
}

fn fits(book: Register, requirement: Str, amount: Amount) -> Bool {
  book.requirements.any(it => it.id == requirement and (it.kind == :insurance or amount == 0))
}

fn are_ids(ids: [Id]) -> Bool { Set.of(ids).size == ids.size and not ids.has("") }

pub spec fn names_nothing_deleted(book: Register) -> Bool {
  needs_exist = every checklist in book.checklists {
    every need in checklist.needs { has_requirement(book, need.requirement) }
  }

  booked_exist = every booking in book.bookings {
    book.suppliers.any(it => it.id == booking.supplier)
      and book.checklists.any(it => it.id == booking.job.work and it.scope == :work)
      and book.checklists.any(it => it.id == booking.job.site and it.scope == :site)
  }

  needs_exist and booked_exist and every supplier in book.suppliers {
    supplier.documents.all(it => has_requirement(book, it.requirement))
      and supplier.waivers.all(it => has_requirement(book, it.requirement))
      and every id in supplier.checklists { book.checklists.any(it => it.id == id) }
  }
}

spec fn has_requirement(book: Register, id: Str) -> Bool {
  book.requirements.any(it => it.id == id)
}
