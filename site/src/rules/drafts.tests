// A change replaces a whole record, so a form mustn't lose a part that staff didn't touch.
import ./fixtures { booking, document, waiver }
import ./sample

fn office() -> Register { Register { ..sample.as_of(20_000), bookings: [] } }

test "a document or a waiver that's opened and saved is unchanged" (span: Span, amount: Amount) {
  policy = Document { ..document("liability", span, max(amount, 1)), reference: "GL 17" }
  for filed in [policy, document("hazmat", span)] {
    expect DocumentDraft.of(filed).finish(office()) == filed
  }

  granted = waiver("hazmat", span)
  expect WaiverDraft.of(granted).finish(office()) == granted
}

test "so is a checklist" (minimum: Amount) {
  book = office()
  asked = [Need { requirement: "workers", minimum }, Need { requirement: "food" }]
  for checklist in book.checklists
      + [Checklist { id: "yard", scope: :site, name: "Yard", needs: asked }] {
    expect ChecklistDraft.of(checklist, book).finish(book) == checklist
  }
}

test "so is a booking" (span: Span) {
  made = booking("PO 17", "summit", "lab", span)
  expect BookingDraft.of(made).finish() == made
}

test "so are a supplier and a requirement" {
  book = office()
  for supplier in book.suppliers { expect finish_supplier(supplier, book) == supplier }
  for requirement in book.requirements {
    expect finish_requirement(requirement, book) == requirement
  }
}

test "a policy can't be saved with no coverage" (span: Span) {
  blank = DocumentDraft.of(document("liability", span, 0))
  for draft in [blank, DocumentDraft { ..blank, amount: "0" }] {
    expect draft.finish(office()) fails Mistake { .. }
  }
}

test "a new supplier is filed with just those of its picks that are still on the register" (
  picks: u8,
  deletions: u8,
) {
  var book = office(), typed = Supplier { id: "apex", name: "Apex" }, left = List<Id>()
  for at, checklist in office().checklists[1..] {
    (is_picked, is_deleted) = ((picks >> at) & 1 == 1, (deletions >> at) & 1 == 1)
    if is_picked { typed.checklists.push(checklist.id) }
    if is_deleted { book = book.after(:remove_checklist(checklist.id)) }
    if is_picked and not is_deleted { left.push(checklist.id) }
  }

  filed = book.after(:put_details(finish_supplier(typed, book)))
  expect filed.suppliers.last()?.checklists == left
}
