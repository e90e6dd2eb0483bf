// A change replaces a whole record, so a form mustn't lose a part that staff didn't touch.
import ./changes { after }
import ./fixtures { booking, days, document, waiver }
import ./sample

fn office() -> Register { Register { ..sample.as_of(20_000), bookings: [] } }

test "a document or a waiver that's opened and saved is unchanged" (span: Span, amount: Amount) {
  policy = Document { ..document("liability", span, max(amount, 1)), reference: "GL 17" }
  for filed in [policy, document("hazmat", span)] {
    expect DocumentDraft.of(filed).finish(office()) == filed
  }

  granted = waiver("hazmat", span)
  expect WaiverDraft.of(granted).finish(office()) == granted
}

test "so is a checklist" (minimum: Amount) {
  book = office()
  asked = [Need { requirement: "workers", minimum }, Need { requirement: "food" }]
  for checklist in book.checklists
      + [Checklist { id: "yard", scope: :site, name: "Yard", needs: asked }] {
    expect ChecklistDraft.of(checklist, book).finish(book) == checklist
  }
}

test "so is a booking" (span: Span) {
  made = booking("PO 17", "summit", "lab", span)
  expect BookingDraft.of(made).finish() == made
}

test "so are a supplier and a requirement" {
  book = office()
  for supplier in book.suppliers {
    expect SupplierDraft { details: supplier }.finish(book) == supplier
  }

  for requirement in book.requirements {
    expect finish_requirement(requirement, book) == requirement
  }
}

test "a policy can't be saved with no coverage" (span: Span) {
  blank = DocumentDraft.of(document("liability", span, 0))
  for draft in [blank, DocumentDraft { ..blank, amount: "0" }] {
    expect draft.finish(office()) fails Mistake { .. }
  }
}

test "a new supplier is filed with just those of its picks that are still on the register" (
  picks: u8,
  deletions: u8,
) {
  var book = office(), typed = Supplier { id: "apex", name: "Apex" }, left = List<Id>()
  for at, checklist in office().checklists[1..] {
    (is_picked, is_deleted) = ((picks >> at) & 1 == 1, (deletions >> at) & 1 == 1)
    if is_picked { typed.checklists.push(checklist.id) }
    if is_deleted { book = after(book, :remove_checklist(checklist.id)) }
    if is_picked and not is_deleted { left.push(checklist.id) }
  }

  filed = after(book, :put_details(SupplierDraft { details: typed }.finish(book)))
  expect filed.suppliers.last()?.checklists == left
}

test "text that's left in a picker counts as picked if it names just one of its choices" {
  var book = office()
  untouched = SupplierDraft { details: Supplier { id: "ash", name: "Ash", checklists: ["office"] } }
  both = SupplierDraft { ..untouched, work_text: " ROOFING\u{200b}", site_text: "harbor\u{a0} lab" }
  expect both.finish(book).checklists == ["office", "roofing", "lab"]
  for site in ["head office", " \u{200b}"] {
    expect SupplierDraft { ..untouched, site_text: site }.finish(book) == untouched.details
  }

  book.checklists.push(Checklist { id: "twin", scope: :site, name: "Harbor\u{a0}Lab" })
  for site in ["Harbor Lab", "Head", "Roofing", "Every job"] {
    expect SupplierDraft { ..untouched, site_text: site }.finish(book) fails Mistake {
      message: "“{site}” isn't on the list. Pick one from the list, or clear it.",
    }
  }
}

const spaces = " \t\n\r\u{85}\u{a0}\u{1680}\u{2000}\u{2001}\u{2002}\u{2003}\u{2004}\u{2005}\u{2006}"
  + "\u{2007}\u{2008}\u{2009}\u{200a}\u{2028}\u{2029}\u{202f}\u{205f}\u{2800}\u{3000}"

const unseen = "\u{1}\u{1f}\u{7f}\u{9f}\u{ad}\u{34f}\u{61c}\u{115f}\u{17b4}\u{180e}\u{200b}\u{200c}"
  + "\u{200d}\u{200e}\u{202e}\u{2060}\u{2063}\u{2066}\u{3164}\u{fe0f}\u{feff}\u{ffa0}\u{fff9}"
  + "\u{fffc}\u{1d173}\u{e0020}\u{e0100}"

type Named = supplier | requirement | work | site

// Saves a new record called `typed` beside one called `taken`, and returns its name as it's saved.
fn add_beside(sort: Named, taken: Str, typed: Str) -> Text {
  var book = Register.empty()
  match sort {
    :supplier => {
      book.suppliers.push(Supplier { id: "old", name: taken })
      SupplierDraft { details: Supplier { id: "new", name: typed } }.finish(book).name
    }
    :requirement => {
      book.requirements.push(Requirement { id: "old", name: taken, kind: :insurance })
      finish_requirement(Requirement { id: "new", name: typed, kind: :insurance }, book).name
    }
    :work | :site => {
      scope: Scope = if sort == :work { :work } else { :site }
      book.checklists.push(Checklist { id: "old", scope, name: taken })
      ChecklistDraft { id: "new", scope, name: typed, lines: [] }.finish(book).name
    }
  }
}

test "no two names look the same, whichever of them has what can't be seen" (sort: Named) {
  plain = "Caf\u{e9} Bleu"
  for space in spaces.chars {
    for mark in unseen.chars {
      odd = "{mark}{space}CA{mark}Fe{mark}\u{301}{space}{mark} Bleu{space}{mark}"
      expect add_beside(sort, plain, odd) fails Mistake {
        message: "“{plain}” is already on the register.",
      }

      expect add_beside(sort, odd, plain) fails Mistake {
        message: "“{odd}” is already on the register.",
      }
    }

    expect add_beside(sort, plain, "Caf\u{e9}{space}Bleu") fails Mistake { .. }
  }
}

test "a name that looks different is saved with all of its characters" (sort: Named) {
  for typed in [
    "Ash\u{200b}Oak",
    "A\u{a0}sh Oak",
    "\u{410}sh Oak",
    "\u{c1}sh Oak",
    "\u{2764}\u{fe0f}",
  ] {
    expect add_beside(sort, "Ash Oak", typed) == typed
  }
}

test "no field that must be filled takes what looks blank" (sort: Named) {
  granted = WaiverDraft.of(waiver("hazmat", days(1, 2)))
  made = BookingDraft.of(booking("PO 17", "summit", "lab", days(1, 2)))
  book = office()
  for blank in (spaces + unseen).chars.map(it => "{it}").list() + [spaces + unseen + spaces] {
    expect add_beside(sort, "Ash", blank) fails Mistake { message: "Give it a name." }
    expect WaiverDraft { ..granted, reason: blank }.finish(book) fails Mistake {
      message: "Give a reason for the waiver.",
    }

    expect WaiverDraft { ..granted, approver: blank }.finish(book) fails Mistake {
      message: "Say who approved the waiver.",
    }

    expect BookingDraft { ..made, order: blank }.finish() fails Mistake {
      message: "Give an order number.",
    }
  }
}

test "an order number keeps what can't be seen, so that it matches only exactly" {
  made = booking("PO\u{a0}17\u{200b}", "summit", "lab", days(1, 2))
  expect BookingDraft.of(made).finish() == made
}
