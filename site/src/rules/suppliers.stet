// A supplier, and the paperwork that's on file for it.
import ./money { Amount }
import ./needs { Id, Need }
import ./spans { Span }

// `reference` is the policy's or the certificate's own number.
pub data Document {
  key id: Id,
  requirement: Id,
  span: Span,
  amount: Amount = 0,
  reference: Text = "",
}

pub data Waiver { key id: Id, requirement: Id, span: Span, reason: Text, approver: Text }

// `checklists` has the kinds of work that it does, and the sites that it's kept ready for.
pub data Supplier {
  key id: Id,
  name: Text,
  contact: Text = "",
  email: Text = "",
  checklists: List<Id> = [],
  documents: List<Document> = [],
  waivers: List<Waiver> = [],
}

// These are the specification's words, which the claims hold the code to. The code never calls
// them, so that one slip can't change both.

pub spec fn is_documented(supplier: Supplier, need: Need, day: Int) -> Bool {
  any document in supplier.documents {
    document.requirement == need.requirement
      and document.span.first <= day <= document.span.last
      and document.amount >= need.minimum
  }
}

pub spec fn is_excused(supplier: Supplier, need: Need, day: Int) -> Bool {
  any waiver in supplier.waivers {
    waiver.requirement == need.requirement and waiver.span.first <= day <= waiver.span.last
  }
}

// The document is of the right sort and has that day, whatever its amount.
pub spec fn is_in_force(document: Document, need: Need, day: Int) -> Bool {
  document.requirement == need.requirement and document.span.first <= day <= document.span.last
}
