// What must never happen to a purchasing office or its suppliers, whatever the rules say.
import ./clearance { Job, assess }
import ./gaps
import ./needs { Checklist }
import ./reminders
import ./spans { Span }
import ./suppliers { Supplier, is_documented, is_excused }

// A waiver can't pass for paperwork. Whoever is cleared would be cleared with any other waivers.
pub proof fn waivers_never_clear(one: Supplier, other: Supplier, lists: [Checklist], job: Job) {
  require identical(one.documents, other.documents)
  claim if assess(one, lists, job).verdict == :cleared {
    assess(other, lists, job).verdict == :cleared
  }
}

// Sending in more paperwork, however small or stale, never costs a supplier its place.
pub proof fn paperwork_never_hurts(fewer: Supplier, more: Supplier, lists: [Checklist], job: Job) {
  require every document in fewer.documents { more.documents.has(document) }
  claim if assess(fewer, lists, job).verdict == :cleared {
    assess(more, lists, job).verdict == :cleared
  }
}

// Nobody gets past a block by booking a longer job around the same days.
pub proof fn a_longer_job_stays_blocked(
  supplier: Supplier,
  lists: [Checklist],
  job: Job,
  longer: Span,
) {
  require longer.first <= job.span.first and job.span.last <= longer.last
  claim if assess(supplier, lists, job).verdict == :blocked {
    assess(supplier, lists, Job { ..job, span: longer }).verdict == :blocked
  }
}

// No card under Cleared names a gap, and just those under Blocked have one that isn't waived.
pub fn gaps_agree_with_the_verdict(supplier: Supplier, lists: [Checklist], job: Job) -> Bool {
  claim result

  verdict = assess(supplier, lists, job).verdict
  found = gaps.find(supplier, job.needs(lists), job.span)
  prove every gap in found { not is_documented(supplier, gap.need, gap.span.first) }

  prove if found.first() is some(gap) {
    not is_documented(supplier, gap.need, gap.span.first) and verdict != :cleared
  }

  prove if verdict == :blocked { found.any(gap => gap.waiver is none) }

  (verdict == :cleared) == found.is_empty()
    and (verdict == :blocked) == found.any(gap => gap.waiver is none)
}

// A firm that was asked for nothing isn't then turned away from its usual work in the days ahead.
pub proof fn nobody_is_blocked_unwarned(
  supplier: Supplier,
  lists: [Checklist],
  ahead: Span,
  job: Job,
) {
  require supplier.checklists.has(job.work) and supplier.checklists.has(job.site)
  require ahead.first <= job.span.first and job.span.last <= ahead.last
  claim if reminders.for_one(supplier, lists, [], ahead, none).is_empty() {
    assess(supplier, lists, job).verdict == :cleared
  }
}
