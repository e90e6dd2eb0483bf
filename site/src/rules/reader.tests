import ./fixtures { booking, days }
import ./sample

fn office() -> Register { sample.as_of(20_000) }

test "the sample and an empty register both read back" {
  kept = each(office(), Register.empty())
  expect parse(json.encode(kept)) == kept
}

test "a damaged backup isn't read" {
  saved = json.encode(office())
  (right, wrong) = each(
    (`"id":"hazmat","name"`, `"id":"gone","name"`),
    (`"id":"volt"`, `"id":"summit"`),
    (`"kind":"insurance"`, `"kind":"certificate"`),
    (`"scope":"every_job"`, `"scope":"site"`),
    (`"first":"2024`, `"first":"2034`),
    (`"minimum":5`, `"minimum":-5`),
  )
  expect saved.contains(right)
  expect parse(saved.replace(right, wrong)) is none
}

// This is how the page wrote a backup before it had bookings. Each default is in it somewhere.
const early_backup = `{"requirements":[{"id":"r","name":"Permit","kind":"certificate"}],`
  + `"checklists":[{"id":"every-job","scope":"every_job","name":"Every job","needs":[]},`
  + `{"id":"c","scope":"site","name":"Yard","needs":[{"requirement":"r","minimum":0}]}],`
  + `"suppliers":[{"id":"s","name":"Ash","contact":"","email":"","checklists":[],"documents":`
  + `[{"id":"d","requirement":"r","span":{"first":"2027-01-01","last":"2027-12-31"},"amount":0,`
  + `"reference":""}],"waivers":[]}],"is_sample":false}`

test "an early backup still opens, even if an editor has spelled its values another way" {
  text = each(
    early_backup,
    early_backup.replace(`"email":""`, `"email":null`),
    early_backup.replace(`"minimum":0`, `"minimum":0.0`),
  )
  expect parse(text).map(book => json.encode(book))
    == early_backup.replace(`"is_sample"`, `"bookings":[],"is_sample"`)
}

expect parse(each("", `{}`, "[]")) is none

test "a backup with a repeated or blank id isn't read, wherever the id is" {
  var book = office()
  match each(0..=7) {
    0 => book.requirements.push(book.requirements[0])
    1 => book.checklists.push(book.checklists[1])
    2 => book.checklists[0].needs.push(book.checklists[0].needs[0])
    3 => book.suppliers[2].checklists.push("lab")
    4 => book.suppliers[2].documents.push(book.suppliers[2].documents[0])
    5 => book.suppliers[2].waivers.push(book.suppliers[2].waivers[0])
    6 => book.suppliers.push(book.suppliers[0])
    else => book.suppliers[2].id = ""
  }

  expect parse(json.encode(book)) is none
}

fn booked_office() -> Register {
  made = [booking("1", "summit", "lab", days(1, 2)), booking("2", "copper", "lab", days(1, 2))]
  Register { ..office(), bookings: made }
}

test "bookings read back, even if they share an order number or their firms are blocked" {
  var book = booked_office()
  book.bookings[1].order = "1"
  expect parse(json.encode(book)) == book
}

test "a booking that's repeated, has no order number or names what isn't there isn't read" {
  var book = booked_office()
  edit damaged = book.bookings[1]
  match each(0..=5) {
    0 => damaged.id = each("1", "")
    1 => damaged.supplier = "summit"
    2 => damaged.order = each("", "  ", "\u{a0}")
    3 => damaged.supplier = "gone"
    4 => damaged.job.work = each("gone", "lab", "every-job")
    else => damaged.job.site = each("gone", "roofing", "every-job")
  }

  expect parse(json.encode(book)) is none
}
