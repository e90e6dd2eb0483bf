// Everything that the office keeps, and the changes that staff can make to it.
import json { Json }
import unicode
import ./bookings { Booking, was_booked }
import ./clearance { Job, is_blocked_on }
import ./losses
import ./money { Amount }
import ./needs { Checklist, Id, Requirement, Scope }
import ./outcomes { has_details, is_outcome, lacks_checklist, lacks_requirement }
import ./refusals { Refusal }
import ./suppliers { Document, Supplier, Waiver }

// The bookings are in the order that they were made.
pub data Register {
  requirements: List<Requirement>,
  checklists: List<Checklist>,
  suppliers: List<Supplier>,
  bookings: List<Booking> = [],
  is_sample: Bool = false,
}

pub Register is Json

pub fn Register.empty() -> Register {
  every_job = Checklist { id: "every-job", scope: :every_job, name: "Every job" }
  Register { requirements: [], checklists: [every_job], suppliers: [] }
}

// Reads what was saved or backed up. Returns none if it's damaged or contradicts itself.
pub fn Register.parse(text: Str) -> Register? {
  claim if result is some(book) { names_nothing_deleted(book) }

  found = try json.try_decode<Register>(text)
  given = json.parse(text) catch _ { return none }
  kept = json.parse(json.encode(found)) catch _ { return none }
  if has_right_fields(given.root(), kept.root()) and found.is_consistent() { found } else { none }
}

// The defaults of these fields ask for nothing, so leaving one out would weaken a requirement.
const vital_fields: List<Text> = ["needs", "minimum", "checklists"]

// The reader skips an unknown field and fills in a missing one, so this compares what it was given
// with what it kept. `json.decode_strict` would still fill one in.
fn has_right_fields(given: json.Node, kept: json.Node) -> Bool {
  match (given.value(), kept.value()) {
    (_, :missing) => false
    (:object(members), _) => members.all(it => has_right_fields(it.value, kept.at(it.name)))
      and vital_fields.all(name => given.at(name).has_value() == kept.at(name).has_value())
    (:list(items), :list(others)) => {
      var rest = copy others
      items.all(item => rest.next() is some(other) and has_right_fields(item, other))
    }
    else => true
  }
}

pub fn Register.requirement(self, id: Str) -> read Requirement {
  claim result.id == id and @requirements.has(result)

  @requirements.first_where(it => it.id == id) else panic("a consistent register has it")
}

pub fn Register.checklist(self, id: Str) -> read Checklist {
  @checklists.first_where(it => it.id == id) else panic("a consistent register has it")
}

pub fn Register.firm_of(self, booking: Booking) -> read Supplier {
  @supplier(booking.supplier) else panic("a consistent register has it")
}

pub fn Register.checklists_for(self, scope: Scope) -> List<Checklist> {
  @checklists.filter(it => it.scope == scope)
}

// To put a record is to add it, or to replace the one that has its id.
pub type Change =
  | put_requirement(Requirement)
  | put_checklist(Checklist)
  | put_details(Supplier)
  | put_document(supplier: Id, document: Document)
  | put_waiver(supplier: Id, waiver: Waiver)
  | put_booking(Booking)
  | remove_requirement(Id)
  | remove_checklist(Id)
  | remove_supplier(Id)
  | remove_document(supplier: Id, document: Id)
  | remove_waiver(supplier: Id, waiver: Id)
  | remove_booking(Id)
  | replace_all(Register)
  | adopt_sample

// Returns the register as it is after the change.
pub fn Register.after(self, change: Change) -> Register {
  // A change does what it says, and leaves alone all that it doesn't name.
  claim if succeeds { is_outcome(self, change, result) }
  claim if succeeds { names_nothing_deleted(result) }

  // Saving a booking never adds a day on which the firm is blocked, or isn't listed for the work.
  claim if succeeds and change is :put_booking(booking) { adds_only_usable_days(self, booking) }

  @check(change)
  var next = self
  next.apply(change)
  if not next.is_consistent() { fail Refusal.inconsistent }
  next
}

spec fn adds_only_usable_days(book: Register, booking: Booking) -> Bool {
  firm = book.suppliers.first_where(it => it.id == booking.supplier) else return false
  job = booking.job
  every day in job.span.first..=job.span.last {
    was_booked(booking, book.bookings, day)
      or (firm.checklists.has(job.work) and not is_blocked_on(firm, book.checklists, job, day))
  }
}

// Fails if the change is a booking that can't be made, or deletes something that a booking names.
pub fn Register.check(self, change: Change) {
  match change {
    :put_booking(booking) => @check_booking(booking)
    :remove_supplier(id) if @bookings.any(it => it.supplier == id) =>
      fail has_bookings(@on_file(id).name)
    :remove_checklist(id) if @bookings.any(it => it.job.work == id or it.job.site == id) =>
      fail has_bookings(@checklist(id).name)
    else => {}
  }
}

fn has_bookings(name: Str) -> Refusal {
  Refusal.booking_rule("{name} has bookings. Delete those first.")
}

fn Register.check_booking(self, booking: Booking) {
  claim if succeeds { adds_only_usable_days(self, booking) }

  firm = @supplier(booking.supplier) else fail Refusal.inconsistent
  if not @fits_job(booking.job) { fail Refusal.inconsistent }
  if not bookings.may_use(firm, @checklists, booking.job, booking.added_days(@bookings)) {
    fail Refusal.booking_rule("{firm.name} may not be used on those dates.")
  }

  twin = @bookings.first_where(
    it => it.id != booking.id and it.supplier == firm.id and it.job == booking.job
  ) else return
  fail Refusal.booking_rule("{firm.name} is already booked for that job (order {twin.order}).")
}

// Whether what the change would replace or delete isn't as it was in `seen`. A form puts a whole
// record, so it would then undo whatever had been done to that one meanwhile, and a deletion would
// take something that staff weren't asked about.
pub fn Register.has_changed_since(self, seen: Register, change: Change) -> Bool {
  @put_back(change) != seen.put_back(change)
    or losses.taken_by(change, self) != losses.taken_by(change, seen)
}

// The change that would put back the record that this one replaces, if it replaces any.
fn Register.put_back(self, change: Change) -> Change? {
  match change {
    :put_requirement(new) => :put_requirement(try @requirements.first_where(it => it.id == new.id))
    :put_checklist(new) => :put_checklist(try @checklists.first_where(it => it.id == new.id))
    :put_details(new) => {
      saved = try @supplier(new.id)
      :put_details(Supplier { ..saved, documents: [], waivers: [] })
    }
    :put_document(owner, new) =>
      :put_document(owner, try @supplier(owner)?.documents.first_where(it => it.id == new.id))
    :put_waiver(owner, new) =>
      :put_waiver(owner, try @supplier(owner)?.waivers.first_where(it => it.id == new.id))
    :put_booking(new) => :put_booking(try @bookings.first_where(it => it.id == new.id))
    else => none
  }
}

fn Register.supplier(self, id: Str) -> read Supplier? { @suppliers.first_where(it => it.id == id) }

fn Register.apply(edit self, change: Change) {
  match change {
    :put_requirement(requirement) => put(edit @requirements, requirement, it => it.id)
    :put_checklist(checklist) => put(edit @checklists, checklist, it => it.id)
    :put_details(supplier) => @put_details(supplier)
    :put_document(owner, document) => put(edit @on_file(owner).documents, document, it => it.id)
    :put_waiver(owner, waiver) => put(edit @on_file(owner).waivers, waiver, it => it.id)
    :put_booking(booking) => put(edit @bookings, booking, it => it.id)
    :remove_requirement(id) => @remove_requirement(id)
    :remove_checklist(id) => @remove_checklist(id)
    :remove_supplier(id) => @suppliers.retain(it => it.id != id)
    :remove_document(owner, id) => @on_file(owner).documents.retain(it => it.id != id)
    :remove_waiver(owner, id) => @on_file(owner).waivers.retain(it => it.id != id)
    :remove_booking(id) => @bookings.retain(it => it.id != id)
    :replace_all(other) => self = other
    :adopt_sample => @is_sample = false
  }
}

fn put<T: Copy + Owned>(edit items: List<T>, item: T, id_of: fn(T) -> Id) {
  from item

  if items.find_where(it => id_of(it) == id_of(item)) is some(at) {
    items[at] = item
  } else {
    items.push(item)
  }
}

fn Register.on_file(self, id: Str) -> edit Supplier fails Refusal {
  @suppliers[@suppliers.find_where(it => it.id == id) else fail Refusal.inconsistent]
}

// The paperwork on file is kept, since it may have changed while the form was open.
fn Register.put_details(edit self, take supplier: Supplier) {
  claim has_details(old self, old supplier, self)

  if @suppliers.first_where(it => it.id == supplier.id) is some(saved) {
    (supplier.documents, supplier.waivers) = (saved.documents, saved.waivers)
  }

  put(edit @suppliers, supplier, it => it.id)
}

fn Register.remove_requirement(edit self, id: Str) {
  claim lacks_requirement(old self, id, self)

  @requirements.retain(it => it.id != id)
  for edit checklist in @checklists { checklist.needs.retain(it => it.requirement != id) }
  for edit supplier in @suppliers {
    supplier.documents.retain(it => it.requirement != id)
    supplier.waivers.retain(it => it.requirement != id)
  }
}

fn Register.remove_checklist(edit self, id: Str) {
  claim lacks_checklist(old self, id, self)

  @checklists.retain(it => it.id != id)
  for edit supplier in @suppliers { supplier.checklists.retain(it => it != id) }
}

spec fn names_nothing_deleted(book: Register) -> Bool {
  needs_exist = every checklist in book.checklists {
    every need in checklist.needs { has_requirement(book, need.requirement) }
  }

  booked_exist = every booking in book.bookings {
    book.suppliers.any(it => it.id == booking.supplier)
      and book.checklists.any(it => it.id == booking.job.work and it.scope == :work)
      and book.checklists.any(it => it.id == booking.job.site and it.scope == :site)
  }

  needs_exist and booked_exist and every supplier in book.suppliers {
    supplier.documents.all(it => has_requirement(book, it.requirement))
      and supplier.waivers.all(it => has_requirement(book, it.requirement))
      and every id in supplier.checklists { book.checklists.any(it => it.id == id) }
  }
}

spec fn has_requirement(book: Register, id: Str) -> Bool {
  book.requirements.any(it => it.id == id)
}

// Whether ids are unique, whatever is named exists, no certificate has an amount, and each booking
// has an order number and a job that its firm has only once.
pub fn Register.is_consistent(self) -> Bool {
  claim if result { names_nothing_deleted(self) }

  are_ids(@requirements.map(it => it.id))
    and are_ids(@checklists.map(it => it.id))
    and are_ids(@suppliers.map(it => it.id))
    and @checklists_for(:every_job).size == 1
    and @checklists.all(it => @fits_checklist(it))
    and @suppliers.all(it => @fits_supplier(it))
    and @fits_bookings()
}

fn Register.fits_checklist(self, checklist: Checklist) -> Bool {
  are_ids(checklist.needs.map(it => it.requirement))
    and checklist.needs.all(it => @fits(it.requirement, it.minimum))
}

fn Register.fits_supplier(self, supplier: Supplier) -> Bool {
  are_ids(supplier.checklists)
    and are_ids(supplier.documents.map(it => it.id))
    and are_ids(supplier.waivers.map(it => it.id))
    and supplier.checklists.all(id => @checklists.any(it => it.id == id))
    and supplier.documents.all(it => @fits(it.requirement, it.amount))
    and supplier.waivers.all(it => @fits(it.requirement, 0))
}

fn Register.fits_bookings(self) -> Bool {
  firms = Set.of(@suppliers.map(it => it.id))
  are_ids(@bookings.map(it => it.id))
    and Set.of(@bookings.map(it => (it.supplier, it.job))).size == @bookings.size
    and @bookings.all(it => firms.has(it.supplier) and @fits_job(it.job))
    and @bookings.all(it => not unicode.trim(it.order).is_empty())
}

fn Register.fits_job(self, job: Job) -> Bool {
  @checklists.any(it => it.id == job.work and it.scope == :work)
    and @checklists.any(it => it.id == job.site and it.scope == :site)
}

fn Register.fits(self, requirement: Str, amount: Amount) -> Bool {
  @requirements.any(it => it.id == requirement and (it.kind == :insurance or amount == 0))
}

fn are_ids(ids: [Id]) -> Bool { Set.of(ids).size == ids.size and not ids.has("") }
