// The days that a supplier's documents leave uncovered, and why.
import ./coverage { Stretch, is_true_to }
import ./money { Amount }
import ./needs { Need }
import ./spans { Day, Span }
import ./suppliers { Supplier, Waiver, is_documented, is_excused, is_in_force }

pub type Cause =
  | missing
  | too_low(held: Amount)
  | ends(last: Day)
  | starts_late(first: Day)
  | lapse(last: Day, next: Day)

// A waived gap is still a gap, since the document is still owed.
pub data Gap { need: Need, span: Span, cause: Cause, waiver: Waiver? }

pub fn find(supplier: Supplier, needed: [Need], span: Span) -> List<Gap> {
  // Every uncovered day is in a gap, and no covered day is.
  claim every need in needed {
    every day in span.first..=span.last {
      is_documented(supplier, need, day)
        or any gap in result { gap.need == need and gap.span.has(day) }
    }
  }

  claim every gap in result { needed.has(gap.need) and is_real(gap, supplier, span) }

  // A gap is marked as waived just when a waiver of its requirement covers all of its days.
  claim every gap in result {
    (gap.waiver is not none) == supplier.waivers.any(waiver => covers(waiver, gap))
  }

  needed.flat_map(need => find_for(supplier, need, span))
}

// The gap is among the days that were asked about, and all that it says of the supplier is true.
pub spec fn is_real(gap: Gap, supplier: Supplier, within: Span) -> Bool {
  within.first <= gap.span.first
    and gap.span.last <= within.last
    and has_true_waiver(gap, supplier)
    and is_true_cause(gap.cause, supplier, gap.need, gap.span)
    and every day in gap.span.first..=gap.span.last { not is_documented(supplier, gap.need, day) }
}

// A gap that's marked as waived names a waiver that covers all of it. Any other has no excused day.
spec fn has_true_waiver(gap: Gap, supplier: Supplier) -> Bool {
  match gap.waiver {
    some(named) => supplier.waivers.has(named) and covers(named, gap)
    none => every day in gap.span.first..=gap.span.last { not is_excused(supplier, gap.need, day) }
  }
}

spec fn covers(waiver: Waiver, gap: Gap) -> Bool {
  waiver.requirement == gap.need.requirement
    and waiver.span.first <= gap.span.first
    and gap.span.last <= waiver.span.last
}

// What a supplier would take each cause to mean, if it checked the message against its documents.
spec fn is_true_cause(cause: Cause, supplier: Supplier, need: Need, span: Span) -> Bool {
  sent = supplier.documents.filter(it => it.requirement == need.requirement)
  match cause {
    :missing => sent.is_empty()
    :too_low(held) => held < need.minimum
      and every day in span.first..=span.last { is_most_held(held, supplier, need, day) }
    :ends(last) => last < span.first
      and sent.any(it => it.span.last == last)
      and sent.all(it => it.span.last <= last)
    :starts_late(first) => span.last < first
      and sent.any(it => it.span.first == first)
      and sent.all(it => first <= it.span.first)
    :lapse(last, next) => last < span.first
      and span.last < next
      and sent.any(it => it.span.last == last)
      and sent.any(it => it.span.first == next)
      and sent.all(it => it.span.last <= last or next <= it.span.first)
  }
}

pub spec fn is_most_held(amount: Amount, supplier: Supplier, need: Need, day: Int) -> Bool {
  supplier.documents.any(it => is_in_force(it, need, day) and it.amount == amount)
    and not supplier.documents.any(it => is_in_force(it, need, day) and it.amount > amount)
}

fn find_for(supplier: Supplier, need: Need, span: Span) -> List<Gap> {
  claim every day in span.first..=span.last {
    is_documented(supplier, need, day) or any gap in result { gap.span.has(day) }
  }

  claim every gap in result { gap.need == need and is_real(gap, supplier, span) }

  // No day is named twice.
  claim every later in 0..result.size {
    every earlier in 0..later { result[earlier].span.last < result[later].span.first }
  }

  coverage.stretches(supplier, need, span)
    .filter(it => it.standing.verdict != :cleared)
    .map(it => Gap {
      need,
      span: it.span,
      cause: cause_of(it, supplier, need),
      waiver: it.standing.waiver,
    })
}

fn cause_of(stretch: Stretch, supplier: Supplier, need: Need) -> Cause {
  proved require is_true_to(stretch, supplier, need) and stretch.standing.verdict != :cleared
  claim is_true_cause(result, supplier, need, stretch.span)

  if stretch.standing.document is some(best) { return :too_low(best.amount) }

  on_file = supplier.documents.filter(it => it.requirement == need.requirement)

  // A document that overlapped the stretch would be in force on the later of their first days.
  prove every document in on_file {
    day = max(document.span.first, stretch.span.first)
    day > stretch.span.last or not is_in_force(document, need, day)
  }

  ended = on_file.map(it => it.span.last).filter(day => day < stretch.span.first).max()
  resumes = on_file.map(it => it.span.first).filter(day => day > stretch.span.last).min()
  match (ended, resumes) {
    (some(last), some(next)) => :lapse(last, next)
    (some(last), none) => :ends(last)
    (none, some(first)) => :starts_late(first)
    (none, none) => :missing
  }
}
