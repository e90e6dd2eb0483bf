// Short ways for the tests to write paperwork, and to read a message.
import ./bookings { Booking }
import ./clearance { Job }
import ./money { Amount }
import ./spans { Day, Span }
import ./suppliers { Document, Supplier, Waiver }

pub fn days(first: Day, last: Day) -> Span { Span { first, last } }

pub fn document(requirement: Str, span: Span, amount: Amount = 0) -> Document {
  Document { id: "{requirement}-{span.first}", requirement, span, amount }
}

pub fn waiver(requirement: Str, span: Span) -> Waiver {
  Waiver {
    id: "{requirement}-{span.first}",
    requirement,
    span,
    reason: "Renewing",
    approver: "Dana",
  }
}

pub fn firm(documents: [Document], waivers: [Waiver] = []) -> Supplier {
  Supplier { id: "acme", name: "Acme", documents, waivers }
}

// A booking for roofing, whose id is its order number.
pub fn booking(order: Str, supplier: Str, site: Str, span: Span) -> Booking {
  Booking { id: order, order, supplier, job: Job { work: "roofing", site, span } }
}

// Generated paperwork has so few values that it often touches and overlaps.
pub type Few = Int where 0 <= it <= 12
pub type Level = Int where 0 <= it <= 2
pub type Sort = liability | license
pub data Paper { sort: Sort, start: Few, length: Few, amount: Level, is_waiver: Bool }

pub fn firm_with(papers: [Paper]) -> Supplier {
  var supplier = firm([])
  for paper in papers {
    span = days(paper.start, paper.start + paper.length)
    if paper.is_waiver {
      supplier.waivers.push(waiver(paper.sort.name, span))
    } else {
      supplier.documents.push(document(paper.sort.name, span, paper.amount))
    }
  }

  supplier
}

// A message's items, without their dashes.
pub fn items_in(body: Str) -> List<Text> {
  body.lines().filter_map(line => line.strip_prefix("- ").map(rest => "{rest}"))
}
