// Compares bookings with a model that goes through a supplier's papers a day at a time.
import ./changes { Change, after }
import ./fixtures { Few, Level, booking, days, document, firm, waiver }
import ./needs { Need, Requirement }
import ./refusals { Refusal }
import ./register { Register }

// A policy or a waiver, within days 0 to 24.
data Cover { start: Few, length: Few, amount: Level, is_waiver: Bool }

// Acme may do roofing. The lab needs $1 of liability, and the office needs nothing.
fn office(covers: [Cover], made: [Booking], is_listed: Bool = true) -> Register {
  var acme = Supplier { ..firm([]), checklists: if is_listed { ["roofing"] } else { [] } }
  for at, cover in covers {
    span = days(cover.start, cover.start + cover.length)
    if cover.is_waiver {
      acme.waivers.push(suppliers.Waiver { ..waiver("liability", span), id: "{at}" })
    } else {
      acme.documents.push(suppliers.Document {
        ..document("liability", span, cover.amount),
        id: "{at}",
      })
    }
  }

  Register {
    requirements: [Requirement { id: "liability", name: "Liability", kind: :insurance }],
    checklists: Register.empty().checklists + [
      Checklist { id: "roofing", scope: :work, name: "Roofing" },
      Checklist {
        id: "lab",
        scope: :site,
        name: "Lab",
        needs: [Need { requirement: "liability", minimum: 1 }],
      },
      Checklist { id: "office", scope: :site, name: "Office" },
    ],
    suppliers: [Supplier { id: "birch", name: "Birch", checklists: ["roofing"] }, acme],
    bookings: made,
  }
}

fn verdict_at_lab(covers: [Cover], day: Int) -> Verdict {
  in_force = covers.filter(it => it.start <= day <= it.start + it.length)
  if in_force.any(it => not it.is_waiver and it.amount >= 1) { return :cleared }
  if in_force.any(it => it.is_waiver) { :waived } else { :blocked }
}

fn at_lab(order: Str, start: Few, length: Few) -> Booking {
  booking(order, "acme", "lab", days(start, start + length))
}

test "a booking is refused just if it adds a day on which the firm can't be used" (
  covers: List<Cover>,
  was: (Few, Level)?,
  is_listed: Bool,
) {
  earlier = was.map(((start, length)) => at_lab("1", start, length))
  book = office(covers, if earlier is some(made) { [made] } else { [] }, is_listed)
  for start in 0..=12 {
    for length in 0..=4 {
      wanted = at_lab("1", start, length)
      var is_fair = true
      for day in start..=start + length {
        if earlier is some(made) and made.job.span.first <= day <= made.job.span.last { continue }
        if not is_listed or verdict_at_lab(covers, day) == :blocked { is_fair = false }
      }

      if is_fair {
        expect after(book, :put_booking(wanted)).bookings == [wanted]
      } else {
        expect after(book, :put_booking(wanted)) fails Refusal.booking_rule(
          "Acme may not be used on those dates."
        )
      }
    }
  }
}

test "days aren't let off because another booking has them, or they were for another site or firm" {
  other = each(
    booking("2", "acme", "lab", days(0, 9)),
    booking("1", "acme", "office", days(0, 9)),
    booking("1", "birch", "lab", days(0, 9)),
  )
  expect after(office([], [other]), :put_booking(at_lab("1", 1, 2))) fails Refusal.booking_rule(_)
}

test "a firm never has the very same job twice, but may have one that overlaps" {
  book = office([], [booking("1", "acme", "office", days(1, 5))])
  expect after(
    book,
    :put_booking(booking("2", "acme", "office", days(1, 5))),
  ) fails Refusal.booking_rule("Acme is already booked for that job (order 1).")

  fair =
    each(booking("2", "acme", "office", days(1, 4)), booking("2", "birch", "office", days(1, 5)))
  expect after(book, :put_booking(Booking { ..fair, order: "1" })).bookings.size == 2
}

test "what a booking names can't be deleted until the booking is, nor booked afterward" {
  made = booking("1", "acme", "office", days(1, 5))
  book = office([], [made])
  (change, name) = each(
    (Change.remove_supplier("acme"), "Acme"),
    (Change.remove_checklist("roofing"), "Roofing"),
    (Change.remove_checklist("office"), "Office"),
  )
  expect after(book, change) fails Refusal.booking_rule("{name} has bookings. Delete those first.")
  emptied = after(after(book, :remove_booking("1")), change)
  expect after(emptied, :put_booking(made)) fails Refusal.inconsistent
}

test "no other change is refused for putting a booking at risk" {
  policy = Cover { start: 0, length: 4, amount: 1, is_waiver: false }
  book = office([policy, Cover { ..policy, start: 5, is_waiver: true }], [at_lab("1", 0, 9)])
  changes: List<Change> = [
    :remove_document("acme", "0"),
    :remove_waiver("acme", "1"),
    :put_details(firm([])),
    :put_checklist(Checklist {
      ..book.checklist("lab"),
      needs: [Need { requirement: "liability", minimum: 2 }],
    }),
    :remove_requirement("liability"),
    :remove_checklist("office"),
    :remove_supplier("birch"),
  ]
  for change in changes { expect after(book, change).bookings == book.bookings }
}

test "each booking is in the group that its remaining days call for, and in its place" (
  covers: List<Cover>,
  dates: List<(Few, Level)>,
  today: Few,
  is_listed: Bool,
) {
  made = List.filled_by(dates.size, at => at_lab("{at}", dates[at].0, dates[at].1))
  book = office(covers, made, is_listed)
  watched = watch(made, book.suppliers, book.checklists, today)
  for outlook in Outlook.all {
    var expected = List<Booking>()
    for first in 0..=12 {
      for one in made.filter(it => it.job.span.first == first) {
        if outlook_at_lab(covers, is_listed, one.job.span, today) != outlook { continue }
        if outlook == :finished { expected.insert(0, one) } else { expected.push(one) }
      }
    }

    expect group(watched, outlook) == expected
  }
}

fn outlook_at_lab(covers: [Cover], is_listed: Bool, span: Span, today: Day) -> Outlook {
  var left = List<Verdict>()
  for day in span.first..=span.last {
    if day >= today { left.push(verdict_at_lab(covers, day)) }
  }

  if left.is_empty() { return :finished }
  if left.has(:blocked) or not is_listed { return :at_risk }
  if left.has(:waived) { :waived } else { :covered }
}
