// Everything that the office keeps, and ways to find a record in it.
import json { Json }
import ./bookings { Booking }
import ./needs { Checklist, Requirement, Scope }
import ./suppliers { Supplier }

// The bookings are in the order that they were made.
pub data Register {
  requirements: List<Requirement>,
  checklists: List<Checklist>,
  suppliers: List<Supplier>,
  bookings: List<Booking> = [],
  is_sample: Bool = false,
}

pub Register is Json

pub fn Register.empty() -> Register {
  every_job = Checklist { id: "every-job", scope: :every_job, name: "Every job" }
  Register { requirements: [], checklists: [every_job], suppliers: [] }
}

pub fn Register.requirement(self, id: Str) -> read Requirement {
  claim result.id == id and @requirements.has(result)

  @requirements.first_where(it => it.id == id) else panic("a consistent register has it")
}

pub fn Register.checklist(self, id: Str) -> read Checklist {
  @checklists.first_where(it => it.id == id) else panic("a consistent register has it")
}

pub fn Register.supplier(self, id: Str) -> read Supplier? {
  @suppliers.first_where(it => it.id == id)
}

pub fn Register.firm_of(self, booking: Booking) -> read Supplier {
  @supplier(booking.supplier) else panic("a consistent register has it")
}

pub fn Register.checklists_for(self, scope: Scope) -> List<Checklist> {
  @checklists.filter(it => it.scope == scope)
}
