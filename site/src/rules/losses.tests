// What a deletion takes is found here by making it, and seeing what's missing afterward.
import ./changes { after }
import ./fixtures { booking, days, document, waiver }

// With two of each record, another tab's change is often to the one that's being deleted.
type Slot = one | other

type Deletion =
  | requirement(Slot)
  | site(Slot)
  | supplier(Slot)
  | document(supplier: Slot, Slot)
  | waiver(supplier: Slot, Slot)
  | booking(Slot)
  | everything

type Edit =
  | rename_requirement(Slot)
  | set_needs(site: Slot, requirement: Slot?)
  | set_details(Slot, site: Slot?, is_renamed: Bool)
  | put_document(supplier: Slot, Slot, requirement: Slot, is_longer: Bool)
  | put_waiver(supplier: Slot, Slot, requirement: Slot, is_longer: Bool)
  | put_booking(Slot, is_renumbered: Bool)
  | delete(Deletion)

test "a deletion is stale just if it would take something other than it would have" (
  earlier: List<Edit>,
  meanwhile: List<Edit>,
) {
  seen = edited(stocked(), earlier)
  for count in 0..=min(meanwhile.size, 3) {
    now = edited(seen, meanwhile[..count])
    for change in all_deletions() {
      if taken(seen, change).is_empty() { continue }
      expect is_stale(change, seen, now) == (taken(now, change) != taken(seen, change))
    }
  }
}

test "a form is stale just if the record that it replaces has changed, come or gone" (
  earlier: List<Edit>,
  meanwhile: List<Edit>,
) {
  seen = edited(stocked(), earlier)
  for count in 0..=min(meanwhile.size, 3) {
    now = edited(seen, meanwhile[..count])
    for (form, lines) in all_forms() {
      (was, is_now) = (facts_from(seen, lines), facts_from(now, lines))
      expect is_stale(editing(form), seen, now) == (is_now != was)
    }
  }
}

// Each form's change, with how the facts about its record begin.
fn all_forms() -> List<(Edit, List<Text>)> {
  var all = List<(Edit, List<Text>)>()
  for slot in Slot.all {
    id = slot.name
    all += [
      (:rename_requirement(slot), ["requirement {id}"]),
      (:set_needs(slot, none), ["checklist {id}", "need {id}"]),
      (:set_details(slot, none, true), ["supplier {id}", "listing {id}"]),
      (:put_booking(slot, true), ["booking {id}"]),
    ]
    for owner in Slot.all {
      all += [
        (:put_document(owner, slot, slot, true), ["document {owner.name} {id}"]),
        (:put_waiver(owner, slot, slot, true), ["waiver {owner.name} {id}"]),
      ]
    }
  }

  all
}

fn facts_from(book: Register, starts: [Text]) -> List<Text> {
  facts(book).filter(line => starts.any(it => line.starts_with(it)))
}

fn all_deletions() -> List<Change> {
  var all: List<Deletion> = [:everything]
  for slot in Slot.all {
    all += [:requirement(slot), :site(slot), :supplier(slot), :booking(slot)]
    for owner in Slot.all { all += [:document(owner, slot), :waiver(owner, slot)] }
  }

  all.map(deleting)
}

fn taken(book: Register, change: Change) -> List<Text> {
  left = facts(after(book, change) catch _ { return [] })
  facts(book).filter(it => not left.has(it))
}

// A line for each record, need and listing. Their order counts only within one list.
fn facts(book: Register) -> List<Text> {
  var lines = book.requirements.map(it => "requirement {it.id} {it.name}")
  for list in book.checklists {
    lines.push("checklist {list.id} {list.name}")
    lines += list.needs.map(it => "need {list.id} {it.requirement} {it.minimum}")
  }

  for firm in book.suppliers {
    lines.push("supplier {firm.id} {firm.name}")
    lines += firm.checklists.map(it => "listing {firm.id} {it}")
    lines += firm.documents.map(it => "document {firm.id} {it.id} {it.requirement} {it.span.last}")
    lines += firm.waivers.map(it => "waiver {firm.id} {it.id} {it.requirement} {it.span.last}")
  }

  lines + book.bookings.map(it => "booking {it.id} {it.order}")
}

// The bookings are of a third firm at a third site, so that they stop no other deletion.
fn stocked() -> Register {
  var book = Register.empty()
  book.checklists += [
    Checklist { id: "roofing", scope: :work, name: "Roofing" },
    Checklist { id: "yard", scope: :site, name: "Yard" },
  ]
  book.suppliers.push(Supplier { id: "booked", name: "Booked", checklists: ["roofing"] })
  for slot in Slot.all {
    book.requirements.push(Requirement { id: slot.name, name: slot.name, kind: :insurance })
    book = edited(book, [
      :set_needs(slot, slot), :set_details(slot, slot, false), :put_booking(slot, false),
      :put_document(slot, slot, slot, false), :put_waiver(slot, slot, slot, false),
    ])
  }

  book
}

// An edit that names something deleted is left out, as the page would refuse it.
fn edited(start: Register, edits: [Edit]) -> Register {
  var book = start
  for one in edits {
    book = after(book, editing(one)) catch _ { continue }
  }

  book
}

fn editing(one: Edit) -> Change {
  match one {
    :rename_requirement(slot) =>
      :put_requirement(Requirement { id: slot.name, name: "Renamed", kind: :insurance })
    :set_needs(site, needed) => {
      needs: List<Need> = if needed is some(slot) { [Need { requirement: slot.name }] } else { [] }
      :put_checklist(Checklist { id: site.name, scope: :site, name: site.name, needs })
    }
    :set_details(slot, site, is_renamed) => {
      checklists: List<Text> = if site is some(usual) { [usual.name] } else { [] }
      :put_details(Supplier { id: slot.name, name: "{is_renamed}", checklists })
    }
    :put_document(owner, slot, sort, is_longer) => {
      filed = document(sort.name, days(1, if is_longer { 9 } else { 2 }))
      :put_document(owner.name, Document { ..filed, id: slot.name })
    }
    :put_waiver(owner, slot, sort, is_longer) => {
      granted = waiver(sort.name, days(1, if is_longer { 9 } else { 2 }))
      :put_waiver(owner.name, Waiver { ..granted, id: slot.name })
    }
    :put_booking(slot, is_renumbered) => {
      var made = booking(slot.name, "booked", "yard", days(Int(slot), 5))
      if is_renumbered { made.order = "PO-2" }
      :put_booking(made)
    }
    :delete(deletion) => deleting(deletion)
  }
}

fn deleting(deletion: Deletion) -> Change {
  match deletion {
    :requirement(slot) => :remove_requirement(slot.name)
    :site(slot) => :remove_checklist(slot.name)
    :supplier(slot) => :remove_supplier(slot.name)
    :document(owner, slot) => :remove_document(owner.name, slot.name)
    :waiver(owner, slot) => :remove_waiver(owner.name, slot.name)
    :booking(slot) => :remove_booking(slot.name)
    :everything => :replace_all(Register.empty())
  }
}
