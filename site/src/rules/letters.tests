import ./fixtures { days, document, firm, items_in, waiver }
import ./needs { Checklist }
import ./sample
import ./suppliers { Document }

// Today is day 0, which is January 1, 1970. Every job needs $1M of liability and $500K of workers'
// comp, and this gives the supplier the second of those.
fn items_for(take supplier: Supplier) -> List<Text> {
  supplier.documents.push(document("workers", days(0, 999), 500_000))
  book = sample.as_of(0)
  reminder = reminders.for_one(supplier, book.checklists, [], reminders.days_ahead(0, 30), none)
  items_in(write(reminder, book, 0).body)
}

fn liability(first: Day, last: Day, amount: money.Amount = 1_000_000) -> Document {
  document("liability", days(first, last), amount)
}

test "a document that expires on the notice's last day is listed, and a day later isn't" {
  expect items_for(firm([liability(0, 30)]))
    == ["General liability (at least $1,000,000): Expires on Jan 31, 1970."]
  expect items_for(firm([liability(0, 31)])).is_empty()
}

test "a renewal that's on file ends the chase, unless it's for too little" {
  expect items_for(firm([liability(0, 9), liability(10, 99)])).is_empty()
  expect items_for(firm([liability(0, 9), liability(10, 99, 900_000)])) == [
    "General liability: Covers $900,000, but $1,000,000 is needed. The lower amount applies to Jan 11 – Apr 10, 1970.",
  ]
}

test "a lower amount's run is broken by a day with more, less or nothing" {
  between = each([liability(10, 10, 900_001)], [liability(10, 10, 899_999)], [liability(-9, -9)])
  found = items_for(firm([liability(11, 99, 900_000), liability(-5, 9, 900_000)] + between))
  expect found[0]
    == "General liability: Covers $900,000, but $1,000,000 is needed. The lower amount applies to Dec 27, 1969 – Jan 10, 1970 and Jan 12 – Apr 10, 1970."
}

test "a lower amount can run from the first day of the calendar to the last" {
  expect items_for(firm([liability(-719_528, 2_932_896, 1)])) == [
    "General liability: Covers $1, but $1,000,000 is needed. The lower amount applies to Jan 1, 0 – Dec 31, 9999.",
  ]
}

test "a waived document is still asked for, once" {
  expect items_for(firm([], [waiver("liability", days(4, 9))])) == [
    "General liability (at least $1,000,000): Nothing is on file. We've waived this for Jan 5 – Jan 10, 1970 only.",
  ]
}

test "a document that nothing asks for is listed as it runs out, but not afterward" {
  extras = [document("food", days(-9, 9)), document("hazmat", days(-9, -1))]
  expect items_for(firm([liability(0, 99)] + extras))
    == ["Food safety permit: Expires on Jan 10, 1970."]
}

test "a large policy that ends over a sufficient one is only chased for a job that needs it" {
  supplier = Supplier {
    ..firm([
      liability(-99, 10, 5_000_000),
      liability(-99, 99),
      document("workers", days(0, 99), 500_000),
      document("hazmat", days(0, 99)),
    ]),
    checklists: ["odd-jobs"],
  }

  var book = Register { ..sample.as_of(0), suppliers: [supplier] }
  book.checklists.push(Checklist { id: "odd-jobs", scope: :work, name: "Odd jobs" })
  expect all_items(book, none).is_empty()
  expect all_items(book, Job { work: "odd-jobs", site: "office", span: days(5, 20) }).is_empty()
  expect all_items(book, Job { work: "odd-jobs", site: "lab", span: days(5, 10) }).is_empty()

  chased = "General liability: Covers $1,000,000, but $5,000,000 is needed. The lower amount applies to Jan 12 – Apr 10, 1970."
  expect all_items(book, Job { work: "odd-jobs", site: "lab", span: days(5, 11) }) == [chased]

  // Once the lab is a usual site, the smaller policy is no longer sufficient.
  book.suppliers[0].checklists.push("lab")
  expect all_items(book, none) == [chased]
}

test "a policy that nothing asks for isn't chased if one of any amount follows it" {
  var book = Register { ..sample.as_of(0), checklists: Register.empty().checklists }
  book.suppliers = [firm([liability(0, 10, 5_000_000), liability(11, 99, 1)])]
  expect all_items(book, none).is_empty()
  book.suppliers = [firm([liability(0, 10, 5_000_000), liability(12, 99, 1)])]
  expect all_items(book, none) == [
    "General liability: Expires on Jan 11, 1970, and the next doesn't start until Jan 13, 1970.",
  ]
}

fn all_items(book: Register, job: Job?) -> List<Text> {
  write_all(book, reminders.days_ahead(0, 30), job).flat_map(letter => items_in(letter.body))
}

test "a waiver that's been extended isn't said to end on its first end date" {
  waivers = [waiver("liability", days(0, 40)), waiver("liability", days(20, 90))]
  expect items_for(firm([], waivers)) == [
    "General liability (at least $1,000,000): Nothing is on file. We've waived this for Jan 1 – Feb 10, 1970 and Jan 21 – Apr 1, 1970 only.",
  ]
}

test "an item names the later waivers too, in order, but not one that's over" {
  waivers =
    [days(32, 60), days(0, 9), days(10, 31), days(-9, -1)].map(span => waiver("liability", span))
  expect items_for(firm([], waivers)) == [
    "General liability (at least $1,000,000): Nothing is on file. We've waived this for Jan 1 – Jan 10, 1970 and Jan 11 – Feb 1, 1970 and Feb 2 – Mar 2, 1970 only.",
  ]
}

test "a policy that's too small today isn't said to be enough until the job starts" {
  book = sample.as_of(0)
  roofer = Supplier { ..firm([liability(0, 99)]), checklists: ["roofing"] }
  job = Job { work: "roofing", site: "lab", span: days(14, 25) }
  reminder = reminders.for_one(roofer, book.checklists, [], reminders.days_ahead(0, 30), job)
  expect items_in(write(reminder, book, 0).body).filter(it => it.contains("liability")) == [
    "General liability: Covers $1,000,000, but $5,000,000 is needed. The lower amount applies to Jan 1 – Apr 10, 1970.",
    "General liability: Covers $1,000,000, but $2,000,000 is needed. The lower amount applies to Jan 1 – Apr 10, 1970.",
  ]
}

test "a job that needs more doesn't hide the usual amount" {
  roofer = Supplier {
    ..firm([liability(0, 4, 2_000_000), liability(5, 400)]),
    checklists: ["roofing"],
  }

  book = Register { ..sample.as_of(0), suppliers: [roofer] }
  job = Job { work: "roofing", site: "lab", span: days(160, 165) }
  expect all_items(book, job).filter(it => it.contains("liability")) == [
    "General liability: Covers $1,000,000, but $5,000,000 is needed. The lower amount applies to Jan 6, 1970 – Feb 5, 1971.",
    "General liability: Covers $1,000,000, but $2,000,000 is needed. The lower amount applies to Jan 6, 1970 – Feb 5, 1971.",
  ]
}
