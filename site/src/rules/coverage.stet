// How one need is met, or isn't, on each day of a span.
import ./needs { Need }
import ./spans { Day, Span }
import ./suppliers { Document, Supplier, Waiver, is_documented, is_excused, is_in_force }

pub table Verdict | label: Str {
  cleared         | "Cleared"
  waived          | "Waived"
  blocked         | "Blocked"
}

pub spec fn verdict_on(supplier: Supplier, need: Need, day: Int) -> Verdict {
  if is_documented(supplier, need, day) {
    :cleared
  } else if is_excused(supplier, need, day) {
    :waived
  } else {
    :blocked
  }
}

// `document` is the one in force with the most coverage, even if that's too little. There's a
// `waiver` only if the verdict rests on it.
pub data Standing { verdict: Verdict, document: Document?, waiver: Waiver? }

// A run of days that have the same standing.
pub data Stretch { span: Span, standing: Standing }

// Cuts the span into stretches, in order. It jumps from one change to the next, so a span of a
// thousand years costs no more than a week.
pub fn stretches(supplier: Supplier, need: Need, span: Span) -> List<Stretch> {
  // Every day of the span is in a stretch, and no other day is.
  claim every day in span.first..=span.last {
    any stretch in result { stretch.span.has(day) }
  }

  claim every stretch in result {
    span.first <= stretch.span.first and stretch.span.last <= span.last
  }

  claim are_in_order(result)

  // A stretch's verdict, and the papers that it names, are true of each of its days.
  claim every stretch in result { is_true_to(stretch, supplier, need) }

  var found = List<Stretch>()
  var first: Int = span.first
  while first <= span.last {
    stretch = stretch_from(supplier, need, Span { first, last: span.last })
    first = stretch.span.last + 1
    found.push(stretch)
  }

  found
}

// Each stretch starts on the day after the one before it ends, and no two share a day.
pub spec fn are_in_order(found: [Stretch]) -> Bool {
  every later in 1..found.size {
    found[later - 1].span.last + 1 == found[later].span.first
      and every earlier in 0..later { found[earlier].span.last < found[later].span.first }
  }
}

pub spec fn is_true_to(stretch: Stretch, supplier: Supplier, need: Need) -> Bool {
  every day in stretch.span.first..=stretch.span.last {
    holds_on(stretch.standing, supplier, need, day)
  }
}

spec fn holds_on(standing: Standing, supplier: Supplier, need: Need, day: Int) -> Bool {
  names_largest_document = match standing.document {
    some(named) => supplier.documents.has(named)
      and is_in_force(named, need, day)
      and every other in supplier.documents {
        if is_in_force(other, need, day) { other.amount <= named.amount }
      }
    none => every other in supplier.documents { not is_in_force(other, need, day) }
  }

  names_its_waiver = match standing.waiver {
    some(named) => standing.verdict == :waived
      and supplier.waivers.has(named)
      and named.requirement == need.requirement
      and named.span.first <= day <= named.span.last
    none => standing.verdict != :waived
  }

  standing.verdict == verdict_on(supplier, need, day)
    and names_largest_document
    and names_its_waiver
}

// Returns the longest stretch that the span begins with.
fn stretch_from(supplier: Supplier, need: Need, span: Span) -> Stretch {
  claim result.span.first == span.first and result.span.last <= span.last
  claim is_true_to(result, supplier, need)

  standing = standing_on(supplier, need, span.first)
  var last = steady_until(supplier, need, span.first, span.last)
  while last < span.last and standing_on(supplier, need, last + 1) == standing {
    last = steady_until(supplier, need, last + 1, span.last)
  }

  Stretch { span: Span { first: span.first, last }, standing }
}

// Policies that overlap aren't added up. One of them has to be enough by itself.
pub fn standing_on(supplier: Supplier, need: Need, day: Day) -> Standing {
  claim holds_on(result, supplier, need, day)

  document = supplier.documents
    .filter(it => it.requirement == need.requirement and it.span.has(day))
    .max_by(it => it.amount)
  if document is some(best) and best.amount >= need.minimum {
    return Standing { verdict: :cleared, document, waiver: none }
  }

  waiver =
    supplier.waivers.first_where(it => it.requirement == need.requirement and it.span.has(day))
  Standing { verdict: if waiver is none { :blocked } else { :waived }, document, waiver }
}

// Returns the last day, up to `limit`, before a document or a waiver for this need starts or stops.
fn steady_until(supplier: Supplier, need: Need, from: Day, limit: Day) -> Day {
  require from <= limit
  claim from <= result <= limit
  claim every day in from..=result {
    verdict_on(supplier, need, day) == verdict_on(supplier, need, from)
  }

  claim every document in supplier.documents {
    if document.requirement == need.requirement { is_steady(document.span, from, result) }
  }

  claim every waiver in supplier.waivers {
    if waiver.requirement == need.requirement { is_steady(waiver.span, from, result) }
  }

  var last = limit
  for document in supplier.documents {
    if document.requirement == need.requirement { last = before_edge(document.span, from, last) }
  }

  for waiver in supplier.waivers {
    if waiver.requirement == need.requirement { last = before_edge(waiver.span, from, last) }
  }

  last
}

// The span has all of these days, or none of them.
spec fn is_steady(span: Span, first: Int, last: Int) -> Bool {
  (span.first <= first and last <= span.last) or last < span.first or span.last < first
}

// Returns how far one can go from `from` toward `limit` without entering or leaving the span.
fn before_edge(span: Span, from: Day, limit: Day) -> Day {
  if from < span.first {
    min(limit, span.first - 1)
  } else if from <= span.last {
    min(limit, span.last)
  } else {
    limit
  }
}
