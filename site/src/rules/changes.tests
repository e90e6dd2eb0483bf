import json
import ./fixtures { Few, Level, Sort, days, document, waiver }
import ./needs { Need }
import ./money { Amount }
import ./reader
import ./sample
import ./spans

fn office() -> Register { sample.as_of(20_000) }

test "putting a document twice files it once" {
  change = Change.put_document("summit", document("food", days(1, 2)))
  expect after(after(office(), change), change).suppliers[0].documents.size == 7
}

test "new details leave a supplier's paperwork alone" {
  changed = after(office(), :put_details(Supplier { id: "ironwood", name: "Oak" })).suppliers[2]
  expect (changed.name, changed.documents.size, changed.waivers.size) == ("Oak", 4, 1)
}

test "whatever is removed is no longer named anywhere" {
  expect not json.encode(after(office(), :remove_requirement("hazmat"))).contains("hazmat")
  unbooked = Register { ..office(), bookings: [] }
  expect not json.encode(after(unbooked, :remove_checklist("school"))).contains("school")
}

test "a change that names something deleted is refused" {
  change = Change.put_document("summit", document("food", days(1, 2)))
  expect after(after(office(), :remove_supplier("summit")), change) fails Refusal.inconsistent
  expect after(after(office(), :remove_requirement("food")), change) fails Refusal.inconsistent
}

// With two of each record, a step often names one that an earlier step put or removed.
type Slot = one | other

type Step =
  | put_requirement(Sort)
  | put_checklist(Slot, Sort)
  | put_details(supplier: Slot, checklist: Slot)
  | put_document(Slot, Sort, Few, Level)
  | put_waiver(Slot, Sort, Few)
  | remove_requirement(Sort)
  | remove_checklist(Slot)
  | remove_supplier(Slot)
  | remove_document(Slot, Sort, Few)
  | remove_waiver(Slot, Sort, Few)

// The claims say what a change does if it's accepted. This says when it is.
test "a change is refused just when it doesn't fit, and the register always reads back" (
  steps: List<Step>,
) {
  opening: List<Step> = [
    :put_requirement(:liability),
    :put_requirement(:license),
    :put_checklist(:one, :liability),
    :put_details(:one, :one),
  ]

  var book = Register.empty()
  for step in opening + steps {
    (change, fits) = plan(step, book)
    if fits {
      book = after(book, change)
    } else {
      expect after(book, change) fails Refusal.inconsistent
    }

    expect reader.parse(json.encode(book)) == book
  }
}

// Returns the step's change, and whether the register should accept it.
fn plan(step: Step, book: Register) -> (Change, Bool) {
  sorts = book.requirements.map(it => it.id)
  firms = book.suppliers.map(it => it.id)
  match step {
    :put_requirement(sort) => {
      kind: needs.Kind = if sort == :liability { :insurance } else { :certificate }
      (:put_requirement(Requirement { id: sort.name, name: sort.name, kind }), true)
    }
    :put_checklist(slot, sort) => {
      site = Checklist {
        id: slot.name,
        scope: :site,
        name: slot.name,
        needs: [Need { requirement: sort.name }],
      }

      (:put_checklist(site), sorts.has(sort.name))
    }
    :put_details(slot, site) => {
      typed = Supplier { id: slot.name, name: slot.name, checklists: [site.name] }
      (:put_details(typed), book.checklists.any(it => it.id == site.name))
    }
    :put_document(owner, sort, day, amount) => (
      :put_document(owner.name, document(sort.name, days(day, 20), amount)),
      firms.has(owner.name) and sorts.has(sort.name) and (sort == :liability or amount == 0),
    )
    :put_waiver(owner, sort, day) => (
      :put_waiver(owner.name, waiver(sort.name, days(day, 20))),
      firms.has(owner.name) and sorts.has(sort.name),
    )
    :remove_requirement(sort) => (:remove_requirement(sort.name), true)
    :remove_checklist(slot) => (:remove_checklist(slot.name), true)
    :remove_supplier(slot) => (:remove_supplier(slot.name), true)
    :remove_document(owner, sort, day) =>
      (:remove_document(owner.name, "{sort.name}-{day}"), firms.has(owner.name))
    :remove_waiver(owner, sort, day) =>
      (:remove_waiver(owner.name, "{sort.name}-{day}"), firms.has(owner.name))
  }
}

test "any dates, amount and words read back" (span: spans.Span, amount: Amount, words: Text) {
  for dates in [span, days(-719_528, 2_932_896)] {
    filed = Document { id: "new", requirement: "liability", span: dates, amount, reference: words }
    book = after(office(), :put_document("summit", filed))
    expect reader.parse(json.encode(book)) == book
  }
}
