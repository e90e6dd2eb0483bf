// A register with one supplier, Ash, and one sort of paperwork. Every job needs $1M of liability,
// and the Lab needs $5M. Days are written as "03-15", and are in 2027.
import json
import test_tabs { BrowserTab }
import time { Date }
import ./page_helpers { open_with_saved }
import ./rules/fixtures { document, waiver }
import ./rules/money { Amount }
import ./rules/needs { Checklist, Need, Requirement }
import ./rules/register { Register }
import ./rules/spans { Span }
import ./rules/suppliers { Document, Supplier, Waiver }

// The job on show is Roofing at the Lab, from March 15 to 26.
pub fn open_with_ash(
  documents: [Document],
  waivers: [Waiver] = [],
  usual_site: Str = "office",
) -> BrowserTab {
  open_with([
    Supplier { id: "ash", name: "Ash", checklists: ["roofing", usual_site], documents, waivers },
  ])
}

pub fn open_with(firms: [Supplier]) -> BrowserTab {
  book = Register {
    requirements: [Requirement { id: "liability", name: "Liability", kind: :insurance }],
    checklists: [
      Checklist { id: "all", scope: :every_job, name: "Every job", needs: [liability(1_000_000)] },
      Checklist { id: "roofing", scope: :work, name: "Roofing" },
      Checklist { id: "lab", scope: :site, name: "Lab", needs: [liability(5_000_000)] },
      Checklist { id: "office", scope: :site, name: "Office" },
    ],
    suppliers: firms,
  }

  open_with_saved(json.encode(book))
}

pub fn policy(amount: Amount, first: Str, last: Str) -> Document {
  Document { ..document("liability", dates(first, last), amount), id: "{amount}-{first}" }
}

pub fn waived(first: Str, last: Str) -> Waiver { waiver("liability", dates(first, last)) }

fn liability(minimum: Amount) -> Need { Need { requirement: "liability", minimum } }

fn dates(first: Str, last: Str) -> Span {
  Span.between(date(first), date(last)) else panic("the dates are the wrong way round")
}

fn date(day: Str) -> Date { Date.parse("2027-{day}") else panic("not a date") }
