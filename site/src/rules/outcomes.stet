// What each change does to the register, and that it does nothing else.
import ./changes { Change }
import ./needs { Checklist, Id }
import ./register { Register }
import ./suppliers { Supplier }

pub spec fn is_outcome(was: Register, change: Change, now: Register) -> Bool {
  match change {
    :put_requirement(requirement) => now == Register { ..was, requirements: now.requirements }
      and is_put(was.requirements, requirement, now.requirements, it => it.id)
    :put_checklist(checklist) => now == Register { ..was, checklists: now.checklists }
      and is_put(was.checklists, checklist, now.checklists, it => it.id)
    :put_details(typed) => has_details(was, typed, now)
    :put_document(owner, document) => changes_one_supplier(was, owner, now, (before, after) => {
      after == Supplier { ..before, documents: after.documents }
        and is_put(before.documents, document, after.documents, it => it.id)
    })
    :put_waiver(owner, waiver) => changes_one_supplier(was, owner, now, (before, after) => {
      after == Supplier { ..before, waivers: after.waivers }
        and is_put(before.waivers, waiver, after.waivers, it => it.id)
    })
    :put_booking(booking) => now == Register { ..was, bookings: now.bookings }
      and is_put(was.bookings, booking, now.bookings, it => it.id)
    :remove_requirement(id) => lacks_requirement(was, id, now)
    :remove_checklist(id) => lacks_checklist(was, id, now)
    :remove_supplier(id) => now
      == Register { ..was, suppliers: was.suppliers.filter(it => it.id != id) }
    :remove_document(owner, id) => changes_one_supplier(was, owner, now, (before, after) => {
      after == Supplier { ..before, documents: before.documents.filter(it => it.id != id) }
    })
    :remove_waiver(owner, id) => changes_one_supplier(was, owner, now, (before, after) => {
      after == Supplier { ..before, waivers: before.waivers.filter(it => it.id != id) }
    })
    :remove_booking(id) => now
      == Register { ..was, bookings: was.bookings.filter(it => it.id != id) }
    :replace_all(other) => now == other
    :adopt_sample => now == Register { ..was, is_sample: false }
  }
}

// The item takes the place of the one with its id, or else goes last. Places matter, since the
// first kind of work and the first site make the job that the page opens with.
spec fn is_put<T: Equal>(was: [T], item: T, now: [T], id_of: fn(T) -> Id) -> Bool {
  match was.find_where(it => id_of(it) == id_of(item)) {
    some(at) => now == was.with_item_at(at, item)
    none => now == was + [item]
  }
}

spec fn changes_one_supplier(
  was: Register,
  owner: Id,
  now: Register,
  is_right: fn(Supplier, Supplier) -> Bool,
) -> Bool {
  at = was.suppliers.find_where(it => it.id == owner) else return false
  changed = now.suppliers.get(at) else return false
  now == Register { ..was, suppliers: now.suppliers }
    and now.suppliers == was.suppliers.with_item_at(at, changed)
    and is_right(was.suppliers[at], changed)
}

// A supplier that's already on file keeps its paperwork.
pub spec fn has_details(was: Register, typed: Supplier, now: Register) -> Bool {
  kept = match was.suppliers.first_where(it => it.id == typed.id) {
    some(saved) => Supplier { ..typed, documents: saved.documents, waivers: saved.waivers }
    none => typed
  }

  now == Register { ..was, suppliers: now.suppliers }
    and is_put(was.suppliers, kept, now.suppliers, it => it.id)
}

// A requirement takes with it just the needs, documents and waivers that name it.
pub spec fn lacks_requirement(was: Register, id: Id, now: Register) -> Bool {
  now.is_sample == was.is_sample
    and now.bookings == was.bookings
    and now.requirements == was.requirements.filter(it => it.id != id)
    and now.checklists == was.checklists.map(checklist => Checklist {
      ..checklist,
      needs: checklist.needs.filter(it => it.requirement != id),
    })
    and now.suppliers == was.suppliers.map(supplier => Supplier {
      ..supplier,
      documents: supplier.documents.filter(it => it.requirement != id),
      waivers: supplier.waivers.filter(it => it.requirement != id),
    })
}

// A kind of work or a site is taken off each supplier, whose paperwork stays.
pub spec fn lacks_checklist(was: Register, id: Id, now: Register) -> Bool {
  now == Register { ..was, checklists: now.checklists, suppliers: now.suppliers }
    and now.checklists == was.checklists.filter(it => it.id != id)
    and now.suppliers == was.suppliers.map(supplier => Supplier {
      ..supplier,
      checklists: supplier.checklists.filter(it => it != id),
    })
}
