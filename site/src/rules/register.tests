import ./fixtures { days, document }
import ./sample

fn office() -> Register { sample.as_of(20_000) }

test "the sample and an empty register both read back" {
  kept = each(office(), Register.empty())
  expect Register.parse(json.encode(kept)) == kept
}

test "a damaged backup isn't read" {
  saved = json.encode(office())
  (right, wrong) = each(
    (`"id":"hazmat","name"`, `"id":"gone","name"`),
    (`"id":"volt"`, `"id":"summit"`),
    (`"kind":"insurance"`, `"kind":"certificate"`),
    (`"scope":"every_job"`, `"scope":"site"`),
    (`"first":"2024`, `"first":"2034`),
    (`"minimum":5`, `"minimum":-5`),
  )
  expect saved.contains(right)
  expect Register.parse(saved.replace(right, wrong)) is none
}

expect Register.parse(each("", `{}`, "[]")) is none

test "putting a document twice files it once" {
  change = Change.put_document("summit", document("food", days(1, 2)))
  expect office().after(change).after(change).suppliers[0].documents.size == 7
}

test "new details leave a supplier's paperwork alone" {
  changed = office().after(:put_details(Supplier { id: "ironwood", name: "Oak" })).suppliers[2]
  expect (changed.name, changed.documents.size, changed.waivers.size) == ("Oak", 4, 1)
}

test "whatever is removed is no longer named anywhere" {
  expect not json.encode(office().after(:remove_requirement("hazmat"))).contains("hazmat")
  expect not json.encode(office().after(:remove_checklist("school"))).contains("school")
}

test "a change that names something deleted is refused" {
  change = Change.put_document("summit", document("food", days(1, 2)))
  expect office().after(:remove_supplier("summit")).after(change) fails Outdated {}
  expect office().after(:remove_requirement("food")).after(change) fails Outdated {}
}
