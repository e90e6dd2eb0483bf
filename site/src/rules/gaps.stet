// The days that a supplier's documents leave uncovered, and why.
import ./coverage { Stretch }
import ./money { Amount }
import ./needs { Need }
import ./spans { Day, Span }
import ./suppliers { Supplier, Waiver, is_documented }

pub type Cause =
  | missing
  | too_low(held: Amount)
  | ends(last: Day)
  | starts_late(first: Day)
  | lapse(last: Day, next: Day)

// A waived gap is still a gap, since the document is still owed.
pub data Gap { need: Need, span: Span, cause: Cause, waiver: Waiver? }

pub fn find(supplier: Supplier, needed: [Need], span: Span) -> List<Gap> {
  // Every uncovered day is in a gap, and no covered day is.
  claim every need in needed {
    every day in span.first..=span.last {
      is_documented(supplier, need, day)
        or any gap in result { gap.need == need and gap.span.has(day) }
    }
  }

  claim every gap in result { needed.has(gap.need) and is_real(gap, supplier) }

  needed.flat_map(need => find_for(supplier, need, span))
}

pub spec fn is_real(gap: Gap, supplier: Supplier) -> Bool {
  every day in gap.span.first..=gap.span.last { not is_documented(supplier, gap.need, day) }
}

fn find_for(supplier: Supplier, need: Need, span: Span) -> List<Gap> {
  claim every day in span.first..=span.last {
    is_documented(supplier, need, day) or any gap in result { gap.span.has(day) }
  }

  claim every gap in result { gap.need == need and is_real(gap, supplier) }

  coverage.stretches(supplier, need, span)
    .filter(it => it.standing.verdict != :cleared)
    .map(it => Gap {
      need,
      span: it.span,
      cause: cause_of(it, supplier, need),
      waiver: it.standing.waiver,
    })
}

fn cause_of(stretch: Stretch, supplier: Supplier, need: Need) -> Cause {
  if stretch.standing.document is some(best) { return :too_low(best.amount) }

  on_file = supplier.documents.filter(it => it.requirement == need.requirement)
  ended = on_file.map(it => it.span.last).filter(day => day < stretch.span.first).max()
  resumes = on_file.map(it => it.span.first).filter(day => day > stretch.span.last).min()
  match (ended, resumes) {
    (some(last), some(next)) => :lapse(last, next)
    (some(last), none) => :ends(last)
    (none, some(first)) => :starts_late(first)
    (none, none) => :missing
  }
}
