// The jobs that suppliers have been hired for.
import ./clearance { Job, is_blocked_on }
import ./coverage { Verdict }
import ./needs { Checklist, Id }
import ./spans { Span }
import ./suppliers { Supplier }

// `order` is the office's order number, which several bookings may share.
pub data Booking { key id: Id, order: Text, supplier: Id, job: Job }

// The days that saving this would add. Those that it had count only for the same firm, work and
// site.
pub fn Booking.added_days(self, saved: [Booking]) -> List<Span> {
  claim every day in @job.span.first..=@job.span.last {
    was_booked(self, saved, day) or result.any(it => it.has(day))
  }

  earlier = saved.first_where(it => it.id == @id) else return [@job.span]
  is_same =
    (earlier.supplier, earlier.job.work, earlier.job.site) == (@supplier, @job.work, @job.site)
  if is_same { @job.span.without(earlier.job.span) } else { [@job.span] }
}

pub spec fn was_booked(booking: Booking, saved: [Booking], day: Int) -> Bool {
  any earlier in saved {
    earlier.id == booking.id
      and earlier.supplier == booking.supplier
      and earlier.job.work == booking.job.work
      and earlier.job.site == booking.job.site
      and earlier.job.span.first <= day <= earlier.job.span.last
  }
}

// Whether the firm may be booked for these days of the job. It may if there are none.
pub fn may_use(supplier: Supplier, checklists: [Checklist], job: Job, days: [Span]) -> Bool {
  claim result == every span in days {
    supplier.checklists.has(job.work)
      and every day in span.first..=span.last { not is_blocked_on(supplier, checklists, job, day) }
  }

  days.all(
    span => supplier.checklists.has(job.work)
      and verdict_for(supplier, checklists, job, span) != :blocked
  )
}

// The verdict on some of a job's days.
fn verdict_for(supplier: Supplier, checklists: [Checklist], job: Job, span: Span) -> Verdict {
  claim (result == :blocked)
    == any day in span.first..=span.last { is_blocked_on(supplier, checklists, job, day) }

  clearance.assess(supplier, checklists, Job { ..job, span }).verdict
}
