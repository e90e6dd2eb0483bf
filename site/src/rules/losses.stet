// What a change takes from the register, and whether staff saw that as it is now.
import ./bookings { Booking }
import ./changes { Change }
import ./needs { Checklist, Id, Need, Requirement }
import ./outcomes { is_outcome }
import ./register { Register }
import ./suppliers { Document, Supplier, Waiver }

// The last four are taken from records that stay, and each comes with its record's id. A listing
// is one of a supplier's kinds of work or usual sites.
pub data Loss {
  requirements: List<Requirement> = [],
  checklists: List<Checklist> = [],
  suppliers: List<Supplier> = [],
  bookings: List<Booking> = [],
  needs: List<(Id, Need)> = [],
  listings: List<(Id, Id)> = [],
  documents: List<(Id, Document)> = [],
  waivers: List<(Id, Waiver)> = [],
}

// Whether the change would take something other than it would have from `seen`. A form puts a whole
// record, so it would then undo whatever had been done to that one meanwhile, and a deletion would
// take something that staff weren't asked about.
pub fn is_stale(change: Change, seen: Register, now: Register) -> Bool {
  taken_by(change, now) != taken_by(change, seen)
}

// What the change deletes, or the record that it replaces.
pub fn taken_by(change: Change, book: Register) -> Loss {
  match change {
    :put_requirement(new) => Loss { requirements: book.requirements.filter(it => it.id == new.id) }
    :put_checklist(new) => Loss { checklists: book.checklists.filter(it => it.id == new.id) }
    :put_details(new) => Loss {
      suppliers: book.suppliers.filter(it => it.id == new.id).map(details_of),
    }
    :put_document(owner, new) => Loss { documents: documents_with_id(book, owner, new.id) }
    :put_waiver(owner, new) => Loss { waivers: waivers_with_id(book, owner, new.id) }
    :put_booking(new) => Loss { bookings: book.bookings.filter(it => it.id == new.id) }
    :remove_requirement(id) => Loss {
      requirements: book.requirements.filter(it => it.id == id),
      needs: needs_of(book).filter(((_, need)) => need.requirement == id),
      documents: documents_of(book).filter(((_, paper)) => paper.requirement == id),
      waivers: waivers_of(book).filter(((_, paper)) => paper.requirement == id),
    }
    :remove_checklist(id) => Loss {
      checklists: book.checklists.filter(it => it.id == id),
      listings: listings_of(book).filter(((_, listed)) => listed == id),
    }
    :remove_supplier(id) => Loss { suppliers: book.suppliers.filter(it => it.id == id) }
    :remove_document(owner, id) => Loss { documents: documents_with_id(book, owner, id) }
    :remove_waiver(owner, id) => Loss { waivers: waivers_with_id(book, owner, id) }
    :remove_booking(id) => Loss { bookings: book.bookings.filter(it => it.id == id) }
    :replace_all(_) => Loss {
      requirements: book.requirements,
      checklists: book.checklists,
      suppliers: book.suppliers,
      bookings: book.bookings,
    }
    :adopt_sample => Loss {}
  }
}

// New details leave a supplier's documents and waivers as they are.
fn details_of(firm: Supplier) -> Supplier { Supplier { ..firm, documents: [], waivers: [] } }

fn documents_with_id(book: Register, owner: Id, id: Id) -> List<(Id, Document)> {
  claim every paper: Document {
    result.has((owner, paper)) == (paper.id == id and has_document(book, owner, paper))
  }

  book.suppliers
    .filter(it => it.id == owner)
    .flat_map(firm => firm.documents.filter(it => it.id == id).map(it => (owner, it)))
}

fn waivers_with_id(book: Register, owner: Id, id: Id) -> List<(Id, Waiver)> {
  claim every paper: Waiver {
    result.has((owner, paper)) == (paper.id == id and has_waiver(book, owner, paper))
  }

  book.suppliers
    .filter(it => it.id == owner)
    .flat_map(firm => firm.waivers.filter(it => it.id == id).map(it => (owner, it)))
}

fn needs_of(book: Register) -> List<(Id, Need)> {
  claim every pair in result { has_need(book, pair.0, pair.1) }
  claim every list in book.checklists {
    every need in list.needs { result.has((list.id, need)) }
  }

  book.checklists.flat_map(list => list.needs.map(it => (list.id, it)))
}

fn listings_of(book: Register) -> List<(Id, Id)> {
  claim every pair in result { is_listed(book, pair.0, pair.1) }
  claim every firm in book.suppliers {
    every id in firm.checklists { result.has((firm.id, id)) }
  }

  book.suppliers.flat_map(firm => firm.checklists.map(it => (firm.id, it)))
}

fn documents_of(book: Register) -> List<(Id, Document)> {
  claim every pair in result { has_document(book, pair.0, pair.1) }
  claim every firm in book.suppliers {
    every paper in firm.documents { result.has((firm.id, paper)) }
  }

  book.suppliers.flat_map(firm => firm.documents.map(it => (firm.id, it)))
}

fn waivers_of(book: Register) -> List<(Id, Waiver)> {
  claim every pair in result { has_waiver(book, pair.0, pair.1) }
  claim every firm in book.suppliers {
    every paper in firm.waivers { result.has((firm.id, paper)) }
  }

  book.suppliers.flat_map(firm => firm.waivers.map(it => (firm.id, it)))
}

// Whatever is missing after a deletion that went ahead was there, just the same, when staff were
// asked.
pub proof fn nothing_unseen_is_deleted(
  seen: Register,
  now: Register,
  change: Change,
  next: Register,
) {
  require is_deletion(change) and is_outcome(now, change, next)
  require not is_stale(change, seen, now)
  claim every it in now.requirements { next.requirements.has(it) or seen.requirements.has(it) }
  claim every it in now.bookings { next.bookings.has(it) or seen.bookings.has(it) }
  claim every list in now.checklists {
    next.checklists.any(it => it.id == list.id) or seen.checklists.has(list)
  }

  claim every firm in now.suppliers {
    next.suppliers.any(it => it.id == firm.id) or seen.suppliers.has(firm)
  }

  claim every list in now.checklists {
    every need in list.needs {
      has_need(next, list.id, need) or has_need(seen, list.id, need)
    }
  }

  claim every firm in now.suppliers {
    every id in firm.checklists { is_listed(next, firm.id, id) or is_listed(seen, firm.id, id) }
  }

  claim every firm in now.suppliers {
    every paper in firm.documents {
      has_document(next, firm.id, paper) or has_document(seen, firm.id, paper)
    }
  }

  claim every firm in now.suppliers {
    every paper in firm.waivers {
      has_waiver(next, firm.id, paper) or has_waiver(seen, firm.id, paper)
    }
  }
}

spec fn is_deletion(change: Change) -> Bool {
  change is :remove_requirement(_)
    | :remove_checklist(_)
    | :remove_supplier(_)
    | :remove_document(_, _)
    | :remove_waiver(_, _)
    | :remove_booking(_)
    | :replace_all(_)
}

spec fn has_need(book: Register, owner: Id, need: Need) -> Bool {
  any list in book.checklists { list.id == owner and list.needs.has(need) }
}

spec fn is_listed(book: Register, owner: Id, id: Id) -> Bool {
  any firm in book.suppliers { firm.id == owner and firm.checklists.has(id) }
}

spec fn has_document(book: Register, owner: Id, paper: Document) -> Bool {
  any firm in book.suppliers { firm.id == owner and firm.documents.has(paper) }
}

spec fn has_waiver(book: Register, owner: Id, paper: Waiver) -> Bool {
  any firm in book.suppliers { firm.id == owner and firm.waivers.has(paper) }
}
