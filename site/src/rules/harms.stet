// What must never happen to a purchasing office or its suppliers, whatever the rules say.
import ./clearance { Job, assess }
import ./needs { Checklist }
import ./spans { Span }
import ./suppliers { Supplier }

// A waiver can't pass for paperwork. Whoever is cleared would be cleared with any other waivers.
pub proof fn waivers_never_clear(one: Supplier, other: Supplier, lists: [Checklist], job: Job) {
  require identical(one.documents, other.documents)
  claim if assess(one, lists, job).verdict == :cleared {
    assess(other, lists, job).verdict == :cleared
  }
}

// Sending in more paperwork, however small or stale, never costs a supplier its place.
pub proof fn paperwork_never_hurts(fewer: Supplier, more: Supplier, lists: [Checklist], job: Job) {
  require every document in fewer.documents { more.documents.has(document) }
  claim if assess(fewer, lists, job).verdict == :cleared {
    assess(more, lists, job).verdict == :cleared
  }
}

// Nobody gets past a block by booking a longer job around the same days.
pub proof fn a_longer_job_stays_blocked(
  supplier: Supplier,
  lists: [Checklist],
  job: Job,
  longer: Span,
) {
  require longer.first <= job.span.first and job.span.last <= longer.last
  claim if assess(supplier, lists, job).verdict == :blocked {
    assess(supplier, lists, Job { ..job, span: longer }).verdict == :blocked
  }
}
