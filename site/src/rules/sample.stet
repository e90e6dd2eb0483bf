// The register that a first visit shows. Its dates count from today, so it never goes stale.
import ./bookings { Booking }
import ./clearance { Job }
import ./money { Amount }
import ./needs { Checklist, Id, Need, Requirement, Scope }
import ./register { Register }
import ./spans { Day, Span }
import ./suppliers { Document, Supplier, Waiver }

const million = 1_000_000

pub fn as_of(today: Day) -> Register {
  var firms = roofers() + other_trades()
  for edit supplier in firms {
    for edit document in supplier.documents { document.span = moved(document.span, today) }
    for edit waiver in supplier.waivers { waiver.span = moved(waiver.span, today) }
  }

  var made = bookings()
  for edit booking in made { booking.job.span = moved(booking.job.span, today) }

  Register {
    requirements: requirements(),
    checklists: checklists(),
    suppliers: firms,
    bookings: made,
    is_sample: true,
  }
}

fn moved(span: Span, days: Int) -> Span {
  Span { first: span.first + days, last: span.last + days }
}

fn requirements() -> List<Requirement> {
  [
    Requirement { id: "liability", name: "General liability", kind: :insurance },
    Requirement { id: "workers", name: "Workers' comp", kind: :insurance },
    Requirement { id: "roofing-license", name: "Roofing license", kind: :certificate },
    Requirement { id: "electrical-license", name: "Electrical license", kind: :certificate },
    Requirement { id: "food", name: "Food safety permit", kind: :certificate },
    Requirement { id: "hazmat", name: "Hazmat training", kind: :certificate },
    Requirement { id: "background", name: "Background check", kind: :certificate },
  ]
}

fn checklists() -> List<Checklist> {
  [
    checklist(:every_job, "every-job", "Every job", [
      need("liability", million),
      need("workers", 500_000),
    ]),
    checklist(:work, "roofing", "Roofing", [
      need("liability", 2 * million),
      need("workers", million),
      need("roofing-license"),
    ]),
    checklist(:work, "electrical", "Electrical", [
      need("liability", 2 * million),
      need("electrical-license"),
    ]),
    checklist(:work, "catering", "Catering", [need("food")]),
    checklist(:site, "lab", "Harbor Lab", [need("liability", 5 * million), need("hazmat")]),
    checklist(:site, "office", "Head Office", []),
    checklist(:site, "school", "Maple Street School", [
      need("liability", 2 * million),
      need("background"),
    ]),
  ]
}

fn checklist(scope: Scope, id: Str, name: Str, asked: [Need]) -> Checklist {
  Checklist { id, scope, name, needs: asked }
}

fn need(requirement: Str, minimum: Amount = 0) -> Need { Need { requirement, minimum } }

// Between them, these show each verdict on the first job that the page proposes.
fn roofers() -> List<Supplier> {
  [
    firm(
      "summit",
      "Summit Roofing",
      "Priya Nair",
      ["roofing", "lab", "school"],
      [
        held("liability", -346, 18, 5 * million),
        held("liability", 19, 383, 5 * million),
        held("workers", -120, 244, million),
        held("roofing-license", -400, 329),
        held("hazmat", -90, 274),
        held("background", -150, 214),
      ],
    ),
    firm(
      "northgate",
      "Northgate Exteriors",
      "Owen Burke",
      ["roofing", "lab"],
      [
        held("liability", -60, 304, 10 * million),
        held("workers", -60, 304, 2 * million),
        held("roofing-license", -680, 49),
        held("hazmat", -200, 164),
      ],
    ),
    firm(
      "ironwood",
      "Ironwood Contractors",
      "Marta Silva",
      ["roofing", "lab"],
      [
        held("liability", -100, 264, 5 * million),
        held("workers", -100, 264, million),
        held("roofing-license", -300, 429),
        held("hazmat", -344, 20),
      ],
      [waived("hazmat", 21, 40, "The refresher course is booked")],
    ),
    firm(
      "copper",
      "Copper & Slate",
      "Tom Reyes",
      ["roofing", "office"],
      [
        held("liability", -180, 184, 2 * million),
        held("workers", -348, 16, million),
        held("workers", 20, 384, million),
        held("roofing-license", -200, 529),
        held("hazmat", -30, 334),
      ],
    ),
  ]
}

fn other_trades() -> List<Supplier> {
  [
    firm(
      "brightline",
      "Brightline Electric",
      "Hana Ito",
      ["electrical", "lab", "school"],
      [
        held("liability", -40, 324, 5 * million),
        held("workers", -40, 324, million),
        held("electrical-license", -500, 229),
        held("hazmat", -100, 264),
        held("background", -285, 79),
      ],
    ),
    firm(
      "volt",
      "Volt Brothers",
      "Sam Okafor",
      ["electrical", "office"],
      [
        held("liability", -220, 144, 2 * million),
        held("workers", -220, 144, 500_000),
        held("electrical-license", -741, -12),
      ],
    ),
    firm(
      "saffron",
      "Saffron Table",
      "Leila Haddad",
      ["catering", "office", "school"],
      [
        held("liability", -75, 289, 2 * million),
        held("workers", -75, 289, 500_000),
        held("food", -336, 28),
      ],
      [waived("background", -5, 45, "Escorted on site until the results arrive")],
    ),
    firm(
      "juniper",
      "Juniper Kitchen",
      "Ben Carter",
      ["catering", "office"],
      [
        held("liability", -10, 354, million),
        held("workers", -10, 354, 500_000),
        held("food", -130, 234),
      ],
    ),
  ]
}

// These are finished, on a waiver, covered and at risk.
fn bookings() -> List<Booking> {
  [
    booked("PO-1041", "juniper", "catering", "office", -7, -6),
    booked("PO-1052", "saffron", "catering", "school", 3, 4),
    booked("PO-1057", "brightline", "electrical", "office", 7, 11),
    booked("PO-1063", "saffron", "catering", "office", 28, 31),
  ]
}

fn booked(order: Str, supplier: Str, work: Str, site: Str, first: Day, last: Day) -> Booking {
  Booking { id: order, order, supplier, job: Job { work, site, span: Span { first, last } } }
}

fn firm(
  id: Str,
  name: Str,
  contact: Str,
  lists: [Id],
  documents: [Document],
  waivers: [Waiver] = [],
) -> Supplier {
  Supplier {
    id,
    name,
    contact,
    email: "office@{id}.example",
    checklists: lists,
    documents,
    waivers,
  }
}

fn held(requirement: Str, first: Day, last: Day, amount: Amount = 0) -> Document {
  reference = "{requirement.first_bytes(3).upper_ascii()}-{4000 + first}"
  Document { id: reference, requirement, span: Span { first, last }, amount, reference }
}

fn waived(requirement: Str, first: Day, last: Day, reason: Str) -> Waiver {
  Waiver {
    id: requirement,
    requirement,
    span: Span { first, last },
    reason,
    approver: "Dana Whitfield",
  }
}
