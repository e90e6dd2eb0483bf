import ./fixtures { Few, Level, Sort, booking, days, document, waiver }
import ./needs { Need }
import ./sample
import ./spans

fn office() -> Register { sample.as_of(20_000) }

test "the sample and an empty register both read back" {
  kept = each(office(), Register.empty())
  expect Register.parse(json.encode(kept)) == kept
}

test "a damaged backup isn't read" {
  saved = json.encode(office())
  (right, wrong) = each(
    (`"id":"hazmat","name"`, `"id":"gone","name"`),
    (`"id":"volt"`, `"id":"summit"`),
    (`"kind":"insurance"`, `"kind":"certificate"`),
    (`"scope":"every_job"`, `"scope":"site"`),
    (`"first":"2024`, `"first":"2034`),
    (`"minimum":5`, `"minimum":-5`),
  )
  expect saved.contains(right)
  expect Register.parse(saved.replace(right, wrong)) is none
}

// This is how the page wrote a backup before it had bookings. Each default is in it somewhere.
const early_backup = `{"requirements":[{"id":"r","name":"Permit","kind":"certificate"}],`
  + `"checklists":[{"id":"every-job","scope":"every_job","name":"Every job","needs":[]},`
  + `{"id":"c","scope":"site","name":"Yard","needs":[{"requirement":"r","minimum":0}]}],`
  + `"suppliers":[{"id":"s","name":"Ash","contact":"","email":"","checklists":[],"documents":`
  + `[{"id":"d","requirement":"r","span":{"first":"2027-01-01","last":"2027-12-31"},"amount":0,`
  + `"reference":""}],"waivers":[]}],"is_sample":false}`

test "an early backup still opens, even if an editor has spelled its values another way" {
  text = each(
    early_backup,
    early_backup.replace(`"email":""`, `"email":null`),
    early_backup.replace(`"minimum":0`, `"minimum":0.0`),
  )
  expect Register.parse(text).map(book => json.encode(book))
    == early_backup.replace(`"is_sample"`, `"bookings":[],"is_sample"`)
}

expect Register.parse(each("", `{}`, "[]")) is none

test "putting a document twice files it once" {
  change = Change.put_document("summit", document("food", days(1, 2)))
  expect office().after(change).after(change).suppliers[0].documents.size == 7
}

test "new details leave a supplier's paperwork alone" {
  changed = office().after(:put_details(Supplier { id: "ironwood", name: "Oak" })).suppliers[2]
  expect (changed.name, changed.documents.size, changed.waivers.size) == ("Oak", 4, 1)
}

test "whatever is removed is no longer named anywhere" {
  expect not json.encode(office().after(:remove_requirement("hazmat"))).contains("hazmat")
  unbooked = Register { ..office(), bookings: [] }
  expect not json.encode(unbooked.after(:remove_checklist("school"))).contains("school")
}

test "a change that names something deleted is refused" {
  change = Change.put_document("summit", document("food", days(1, 2)))
  expect office().after(:remove_supplier("summit")).after(change) fails Refusal.inconsistent
  expect office().after(:remove_requirement("food")).after(change) fails Refusal.inconsistent
}

test "a backup with a repeated or blank id isn't read, wherever the id is" {
  var book = office()
  match each(0..=7) {
    0 => book.requirements.push(book.requirements[0])
    1 => book.checklists.push(book.checklists[1])
    2 => book.checklists[0].needs.push(book.checklists[0].needs[0])
    3 => book.suppliers[2].checklists.push("lab")
    4 => book.suppliers[2].documents.push(book.suppliers[2].documents[0])
    5 => book.suppliers[2].waivers.push(book.suppliers[2].waivers[0])
    6 => book.suppliers.push(book.suppliers[0])
    else => book.suppliers[2].id = ""
  }

  expect Register.parse(json.encode(book)) is none
}

fn booked_office() -> Register {
  made = [booking("1", "summit", "lab", days(1, 2)), booking("2", "copper", "lab", days(1, 2))]
  Register { ..office(), bookings: made }
}

test "bookings read back, even if they share an order number or their firms are blocked" {
  var book = booked_office()
  book.bookings[1].order = "1"
  expect Register.parse(json.encode(book)) == book
}

test "a booking that's repeated, has no order number or names what isn't there isn't read" {
  var book = booked_office()
  edit damaged = book.bookings[1]
  match each(0..=5) {
    0 => damaged.id = each("1", "")
    1 => damaged.supplier = "summit"
    2 => damaged.order = each("", "  ", "\u{a0}")
    3 => damaged.supplier = "gone"
    4 => damaged.job.work = each("gone", "lab", "every-job")
    else => damaged.job.site = each("gone", "roofing", "every-job")
  }

  expect Register.parse(json.encode(book)) is none
}

// With two of each record, a step often names one that an earlier step put or removed.
type Slot = one | other

type Step =
  | put_requirement(Sort)
  | put_checklist(Slot, Sort)
  | put_details(supplier: Slot, checklist: Slot)
  | put_document(Slot, Sort, Few, Level)
  | put_waiver(Slot, Sort, Few)
  | remove_requirement(Sort)
  | remove_checklist(Slot)
  | remove_supplier(Slot)
  | remove_document(Slot, Sort, Few)
  | remove_waiver(Slot, Sort, Few)

// The claims say what a change does if it's accepted. This says when it is.
test "a change is refused just when it doesn't fit, and the register always reads back" (
  steps: List<Step>,
) {
  opening: List<Step> = [
    :put_requirement(:liability),
    :put_requirement(:license),
    :put_checklist(:one, :liability),
    :put_details(:one, :one),
  ]

  var book = Register.empty()
  for step in opening + steps {
    (change, fits) = plan(step, book)
    if fits {
      book = book.after(change)
    } else {
      expect book.after(change) fails Refusal.inconsistent
    }

    expect Register.parse(json.encode(book)) == book
  }
}

// Returns the step's change, and whether the register should accept it.
fn plan(step: Step, book: Register) -> (Change, Bool) {
  sorts = book.requirements.map(it => it.id)
  firms = book.suppliers.map(it => it.id)
  match step {
    :put_requirement(sort) => {
      kind: needs.Kind = if sort == :liability { :insurance } else { :certificate }
      (:put_requirement(Requirement { id: sort.name, name: sort.name, kind }), true)
    }
    :put_checklist(slot, sort) => {
      site = Checklist {
        id: slot.name,
        scope: :site,
        name: slot.name,
        needs: [Need { requirement: sort.name }],
      }

      (:put_checklist(site), sorts.has(sort.name))
    }
    :put_details(slot, site) => {
      typed = Supplier { id: slot.name, name: slot.name, checklists: [site.name] }
      (:put_details(typed), book.checklists.any(it => it.id == site.name))
    }
    :put_document(owner, sort, day, amount) => (
      :put_document(owner.name, document(sort.name, days(day, 20), amount)),
      firms.has(owner.name) and sorts.has(sort.name) and (sort == :liability or amount == 0),
    )
    :put_waiver(owner, sort, day) => (
      :put_waiver(owner.name, waiver(sort.name, days(day, 20))),
      firms.has(owner.name) and sorts.has(sort.name),
    )
    :remove_requirement(sort) => (:remove_requirement(sort.name), true)
    :remove_checklist(slot) => (:remove_checklist(slot.name), true)
    :remove_supplier(slot) => (:remove_supplier(slot.name), true)
    :remove_document(owner, sort, day) =>
      (:remove_document(owner.name, "{sort.name}-{day}"), firms.has(owner.name))
    :remove_waiver(owner, sort, day) =>
      (:remove_waiver(owner.name, "{sort.name}-{day}"), firms.has(owner.name))
  }
}

test "any dates, amount and words read back" (span: spans.Span, amount: Amount, words: Text) {
  for dates in [span, days(-719_528, 2_932_896)] {
    filed = Document { id: "new", requirement: "liability", span: dates, amount, reference: words }
    book = office().after(:put_document("summit", filed))
    expect Register.parse(json.encode(book)) == book
  }
}
