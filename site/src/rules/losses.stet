// What a deletion takes from the register.
import ./bookings { Booking }
import ./needs { Checklist, Id, Need, Requirement }
import ./register { Change, Register }
import ./suppliers { Document, Supplier, Waiver }

// A need, a document or a waiver comes with the id of the record that has it. `listed` are the
// suppliers that a kind of work or a site is taken off.
pub data Loss {
  requirements: List<Requirement> = [],
  checklists: List<Checklist> = [],
  suppliers: List<Supplier> = [],
  bookings: List<Booking> = [],
  needs: List<(Id, Need)> = [],
  documents: List<(Id, Document)> = [],
  waivers: List<(Id, Waiver)> = [],
  listed: List<Id> = [],
}

pub fn taken_by(change: Change, book: Register) -> Loss {
  match change {
    :remove_requirement(id) => Loss {
      requirements: book.requirements.filter(it => it.id == id),
      needs: book.checklists.flat_map(list => list.needs.filter(it => it.requirement == id).map(it => (list.id, it))),
      documents: documents_of(book).filter(((_, paper)) => paper.requirement == id),
      waivers: waivers_of(book).filter(((_, paper)) => paper.requirement == id),
    }
    :remove_checklist(id) => Loss {
      checklists: book.checklists.filter(it => it.id == id),
      listed: book.suppliers.filter(it => it.checklists.has(id)).map(it => it.id),
    }
    :remove_supplier(id) => Loss { suppliers: book.suppliers.filter(it => it.id == id) }
    :remove_document(owner, id) => Loss { documents: documents_of(book).filter(((firm, paper)) => firm == owner and paper.id == id) }
    :remove_waiver(owner, id) => Loss { waivers: waivers_of(book).filter(((firm, paper)) => firm == owner and paper.id == id) }
    :remove_booking(id) => Loss { bookings: book.bookings.filter(it => it.id == id) }
    :replace_all(_) => Loss {
      requirements: book.requirements,
      checklists: book.checklists,
      suppliers: book.suppliers,
      bookings: book.bookings,
    }
    :put_requirement(_) | :put_checklist(_) | :put_details(_) | :put_document(_, _) | :put_waiver(_, _) | :put_booking(_) | :adopt_sample => Loss {}
  }
}

fn documents_of(book: Register) -> List<(Id, Document)> {
  book.suppliers.flat_map(firm => firm.documents.map(it => (firm.id, it)))
}

fn waivers_of(book: Register) -> List<(Id, Waiver)> {
  book.suppliers.flat_map(firm => firm.waivers.map(it => (firm.id, it)))
}
