// The jobs that suppliers have been hired for, and whether they're still covered.
import ./clearance { Job, is_blocked_on, is_fully_documented }
import ./coverage { Verdict }
import ./needs { Checklist, Id }
import ./spans { Day, Span }
import ./suppliers { Supplier }

// `order` is the office's order number, which several bookings may share.
pub data Booking { key id: Id, order: Text, supplier: Id, job: Job }

// The days that saving this would add. Those that it had count only for the same firm, work and
// site.
pub fn Booking.added_days(self, saved: [Booking]) -> List<Span> {
  claim every day in @job.span.first..=@job.span.last {
    was_booked(self, saved, day) or result.any(it => it.has(day))
  }

  earlier = saved.first_where(it => it.id == @id) else return [@job.span]
  is_same =
    (earlier.supplier, earlier.job.work, earlier.job.site) == (@supplier, @job.work, @job.site)
  if is_same { @job.span.without(earlier.job.span) } else { [@job.span] }
}

pub spec fn was_booked(booking: Booking, saved: [Booking], day: Int) -> Bool {
  any earlier in saved {
    earlier.id == booking.id
      and earlier.supplier == booking.supplier
      and earlier.job.work == booking.job.work
      and earlier.job.site == booking.job.site
      and earlier.job.span.first <= day <= earlier.job.span.last
  }
}

// Whether the firm may be booked for these days of the job. It may if there are none.
pub fn may_use(supplier: Supplier, checklists: [Checklist], job: Job, days: [Span]) -> Bool {
  claim result == every span in days {
    supplier.checklists.has(job.work)
      and every day in span.first..=span.last { not is_blocked_on(supplier, checklists, job, day) }
  }

  days.all(
    span => supplier.checklists.has(job.work)
      and verdict_for(supplier, checklists, job, span) != :blocked
  )
}

// Its days from today on, or none once it's over.
pub fn Booking.remaining(self, today: Day) -> Span? {
  claim every day: Int {
    (result is some(days) and days.has(day)) == (@job.span.has(day) and day >= today)
  }

  if @job.span.last < today { return none }
  Span { first: max(@job.span.first, today), last: @job.span.last }
}

pub table Outlook | label: Str {
  at_risk         | "At risk"
  waived          | "On a waiver"
  covered         | "Covered"
  finished        | "Finished"
}

pub fn Booking.outlook(self, supplier: Supplier, checklists: [Checklist], today: Day) -> Outlook {
  claim is_true_outlook(result, @job, supplier, checklists, today)

  days = @remaining(today) else return :finished
  if not supplier.checklists.has(@job.work) { return :at_risk }
  match verdict_for(supplier, checklists, @job, days) {
    :blocked => :at_risk
    :waived => :waived
    :cleared => :covered
  }
}

spec fn is_true_outlook(
  outlook: Outlook,
  job: Job,
  firm: Supplier,
  lists: [Checklist],
  today: Day,
) -> Bool {
  if job.span.last < today { return outlook == :finished }
  left = Span { first: max(job.span.first, today), last: job.span.last }
  is_blocked = any day in left.first..=left.last { is_blocked_on(firm, lists, job, day) }
  if is_blocked or not firm.checklists.has(job.work) { return outlook == :at_risk }
  if is_fully_documented(firm, lists, Job { ..job, span: left }) {
    outlook == :covered
  } else {
    outlook == :waived
  }
}

pub data Watched { booking: Booking, outlook: Outlook }

// Judges every booking by its own firm's papers. Nothing of this is saved, so it can't go stale.
pub fn watch(
  made: [Booking],
  firms: [Supplier],
  checklists: [Checklist],
  today: Day,
) -> List<Watched> {
  claim result.map(it => it.booking) == made
  claim every one in result {
    any firm in firms {
      firm.id == one.booking.supplier
        and is_true_outlook(one.outlook, one.booking.job, firm, checklists, today)
    }
  }

  by_id = Map.of(firms, it => (it.id, it))
  made.map(booking => {
    firm = by_id.get(booking.supplier) else panic("a consistent register has it")
    Watched { booking, outlook: booking.outlook(firm, checklists, today) }
  })
}

// The bookings with one outlook, in the order that they're shown.
pub fn group(watched: [Watched], outlook: Outlook) -> List<Booking> {
  claim is_permutation(result, watched.filter(it => it.outlook == outlook).map(it => it.booking))
  claim every at in 1..result.size {
    (above, below) = (result[at - 1].job.span.first, result[at].job.span.first)
    if outlook == :finished { above >= below } else { above <= below }
  }

  members = in_order(watched.filter(it => it.outlook == outlook).map(it => it.booking))
  if outlook == :finished { members.reversed() } else { members }
}

// By first day, and then as they were booked, since a sort keeps ties in their order.
pub fn in_order(made: [Booking]) -> List<Booking> { made.sorted_by(it => it.job.span.first) }

// The verdict on some of a job's days.
fn verdict_for(supplier: Supplier, checklists: [Checklist], job: Job, span: Span) -> Verdict {
  claim (result == :blocked)
    == any day in span.first..=span.last { is_blocked_on(supplier, checklists, job, day) }

  clearance.assess(supplier, checklists, Job { ..job, span }).verdict
}
