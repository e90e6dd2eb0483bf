// Everything that the office keeps, and the changes that staff can make to it.
import json { Json }
import ./bookings { Booking, was_booked }
import ./clearance { is_blocked_on }
import ./consistency { fits_job, is_consistent, names_nothing_deleted }
import ./losses
import ./needs { Checklist, Id, Requirement, Scope }
import ./outcomes { has_details, is_outcome, lacks_checklist, lacks_requirement }
import ./refusals { Refusal }
import ./suppliers { Document, Supplier, Waiver }

// The bookings are in the order that they were made.
pub data Register {
  requirements: List<Requirement>,
  checklists: List<Checklist>,
  suppliers: List<Supplier>,
  bookings: List<Booking> = [],
  is_sample: Bool = false,
}

pub Register is Json

pub fn Register.empty() -> Register {
  every_job = Checklist { id: "every-job", scope: :every_job, name: "Every job" }
  Register { requirements: [], checklists: [every_job], suppliers: [] }
}

pub fn Register.requirement(self, id: Str) -> read Requirement {
  claim result.id == id and @requirements.has(result)

  @requirements.first_where(it => it.id == id) else panic("a consistent register has it")
}

pub fn Register.checklist(self, id: Str) -> read Checklist {
  @checklists.first_where(it => it.id == id) else panic("a consistent register has it")
}

pub fn Register.firm_of(self, booking: Booking) -> read Supplier {
  @supplier(booking.supplier) else panic("a consistent register has it")
}

pub fn Register.checklists_for(self, scope: Scope) -> List<Checklist> {
  @checklists.filter(it => it.scope == scope)
}

// To put a record is to add it, or to replace the one that has its id.
pub type Change =
  | put_requirement(Requirement)
  | put_checklist(Checklist)
  | put_details(Supplier)
  | put_document(supplier: Id, document: Document)
  | put_waiver(supplier: Id, waiver: Waiver)
  | put_booking(Booking)
  | remove_requirement(Id)
  | remove_checklist(Id)
  | remove_supplier(Id)
  | remove_document(supplier: Id, document: Id)
  | remove_waiver(supplier: Id, waiver: Id)
  | remove_booking(Id)
  | replace_all(Register)
  | adopt_sample

// Returns the register as it is after the change.
pub fn Register.after(self, change: Change) -> Register {
  // A change does what it says, and leaves alone all that it doesn't name.
  claim if succeeds { is_outcome(self, change, result) }
  claim if succeeds { names_nothing_deleted(result) }

  // Saving a booking never adds a day on which the firm is blocked, or isn't listed for the work.
  claim if succeeds and change is :put_booking(booking) { adds_only_usable_days(self, booking) }

  @check(change)
  var next = self
  next.apply(change)
  if not is_consistent(next) { fail Refusal.inconsistent }
  next
}

spec fn adds_only_usable_days(book: Register, booking: Booking) -> Bool {
  firm = book.suppliers.first_where(it => it.id == booking.supplier) else return false
  job = booking.job
  every day in job.span.first..=job.span.last {
    was_booked(booking, book.bookings, day)
      or (firm.checklists.has(job.work) and not is_blocked_on(firm, book.checklists, job, day))
  }
}

// Fails if the change is a booking that can't be made, or deletes something that a booking names.
pub fn Register.check(self, change: Change) {
  match change {
    :put_booking(booking) => @check_booking(booking)
    :remove_supplier(id) if @bookings.any(it => it.supplier == id) =>
      fail has_bookings(@on_file(id).name)
    :remove_checklist(id) if @bookings.any(it => it.job.work == id or it.job.site == id) =>
      fail has_bookings(@checklist(id).name)
    else => {}
  }
}

fn has_bookings(name: Str) -> Refusal {
  Refusal.booking_rule("{name} has bookings. Delete those first.")
}

fn Register.check_booking(self, booking: Booking) {
  claim if succeeds { adds_only_usable_days(self, booking) }

  firm = @supplier(booking.supplier) else fail Refusal.inconsistent
  if not fits_job(self, booking.job) { fail Refusal.inconsistent }
  if not bookings.may_use(firm, @checklists, booking.job, booking.added_days(@bookings)) {
    fail Refusal.booking_rule("{firm.name} may not be used on those dates.")
  }

  twin = @bookings.first_where(
    it => it.id != booking.id and it.supplier == firm.id and it.job == booking.job
  ) else return
  fail Refusal.booking_rule("{firm.name} is already booked for that job (order {twin.order}).")
}

// Whether what the change would replace or delete isn't as it was in `seen`. A form puts a whole
// record, so it would then undo whatever had been done to that one meanwhile, and a deletion would
// take something that staff weren't asked about.
pub fn Register.has_changed_since(self, seen: Register, change: Change) -> Bool {
  @put_back(change) != seen.put_back(change)
    or losses.taken_by(change, self) != losses.taken_by(change, seen)
}

// The change that would put back the record that this one replaces, if it replaces any.
fn Register.put_back(self, change: Change) -> Change? {
  match change {
    :put_requirement(new) => :put_requirement(try @requirements.first_where(it => it.id == new.id))
    :put_checklist(new) => :put_checklist(try @checklists.first_where(it => it.id == new.id))
    :put_details(new) => {
      saved = try @supplier(new.id)
      :put_details(Supplier { ..saved, documents: [], waivers: [] })
    }
    :put_document(owner, new) =>
      :put_document(owner, try @supplier(owner)?.documents.first_where(it => it.id == new.id))
    :put_waiver(owner, new) =>
      :put_waiver(owner, try @supplier(owner)?.waivers.first_where(it => it.id == new.id))
    :put_booking(new) => :put_booking(try @bookings.first_where(it => it.id == new.id))
    else => none
  }
}

fn Register.supplier(self, id: Str) -> read Supplier? { @suppliers.first_where(it => it.id == id) }

fn Register.apply(edit self, change: Change) {
  match change {
    :put_requirement(requirement) => put(edit @requirements, requirement, it => it.id)
    :put_checklist(checklist) => put(edit @checklists, checklist, it => it.id)
    :put_details(supplier) => @put_details(supplier)
    :put_document(owner, document) => put(edit @on_file(owner).documents, document, it => it.id)
    :put_waiver(owner, waiver) => put(edit @on_file(owner).waivers, waiver, it => it.id)
    :put_booking(booking) => put(edit @bookings, booking, it => it.id)
    :remove_requirement(id) => @remove_requirement(id)
    :remove_checklist(id) => @remove_checklist(id)
    :remove_supplier(id) => @suppliers.retain(it => it.id != id)
    :remove_document(owner, id) => @on_file(owner).documents.retain(it => it.id != id)
    :remove_waiver(owner, id) => @on_file(owner).waivers.retain(it => it.id != id)
    :remove_booking(id) => @bookings.retain(it => it.id != id)
    :replace_all(other) => self = other
    :adopt_sample => @is_sample = false
  }
}

fn put<T: Copy + Owned>(edit items: List<T>, item: T, id_of: fn(T) -> Id) {
  from item

  if items.find_where(it => id_of(it) == id_of(item)) is some(at) {
    items[at] = item
  } else {
    items.push(item)
  }
}

fn Register.on_file(self, id: Str) -> edit Supplier fails Refusal {
  @suppliers[@suppliers.find_where(it => it.id == id) else fail Refusal.inconsistent]
}

// The paperwork on file is kept, since it may have changed while the form was open.
fn Register.put_details(edit self, take supplier: Supplier) {
  claim has_details(old self, old supplier, self)

  if @suppliers.first_where(it => it.id == supplier.id) is some(saved) {
    (supplier.documents, supplier.waivers) = (saved.documents, saved.waivers)
  }

  put(edit @suppliers, supplier, it => it.id)
}

fn Register.remove_requirement(edit self, id: Str) {
  claim lacks_requirement(old self, id, self)

  @requirements.retain(it => it.id != id)
  for edit checklist in @checklists { checklist.needs.retain(it => it.requirement != id) }
  for edit supplier in @suppliers {
    supplier.documents.retain(it => it.requirement != id)
    supplier.waivers.retain(it => it.requirement != id)
  }
}

fn Register.remove_checklist(edit self, id: Str) {
  claim lacks_checklist(old self, id, self)

  @checklists.retain(it => it.id != id)
  for edit supplier in @suppliers { supplier.checklists.retain(it => it != id) }
}
