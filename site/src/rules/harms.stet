// What must never happen to a purchasing office or its suppliers, whatever the rules say.
import ./bookings { Booking }
import ./clearance { Job, assess }
import ./gaps
import ./needs { Checklist, is_as_strict }
import ./reminders
import ./spans { Day, Span }
import ./suppliers { Supplier, is_documented, is_excused }
import ./topics { Topic }

// A waiver can't pass for paperwork. Whoever is cleared would be cleared with any other waivers.
pub proof fn waivers_never_clear(one: Supplier, other: Supplier, lists: [Checklist], job: Job) {
  require identical(one.documents, other.documents)
  claim if assess(one, lists, job).verdict == :cleared {
    assess(other, lists, job).verdict == :cleared
  }
}

// Sending in more paperwork, however small or stale, never costs a supplier its place.
pub proof fn paperwork_never_hurts(fewer: Supplier, more: Supplier, lists: [Checklist], job: Job) {
  require every document in fewer.documents { more.documents.has(document) }
  claim if assess(fewer, lists, job).verdict == :cleared {
    assess(more, lists, job).verdict == :cleared
  }
}

// Nobody gets past a block by booking a longer job around the same days.
pub proof fn a_longer_job_stays_blocked(
  supplier: Supplier,
  lists: [Checklist],
  job: Job,
  longer: Span,
) {
  require longer.first <= job.span.first and job.span.last <= longer.last
  claim if assess(supplier, lists, job).verdict == :blocked {
    assess(supplier, lists, Job { ..job, span: longer }).verdict == :blocked
  }
}

// No card under Cleared names a gap, and just those under Blocked have one that isn't waived.
pub proof fn gaps_agree_with_the_verdict(supplier: Supplier, lists: [Checklist], job: Job) {
  spec verdict = assess(supplier, lists, job).verdict
  spec found = gaps.find(supplier, job.needs(lists), job.span)
  claim (verdict == :cleared) == found.is_empty()
  claim (verdict == :blocked) == found.any(gap => gap.waiver is none)

  prove every gap in found { not is_documented(supplier, gap.need, gap.span.first) }

  prove if found.first() is some(gap) {
    not is_documented(supplier, gap.need, gap.span.first) and verdict != :cleared
  }

  prove if verdict == :blocked { found.any(gap => gap.waiver is none) }
}

// A firm that was asked for nothing isn't then turned away from its usual work in the days ahead.
pub proof fn nobody_is_blocked_unwarned(
  supplier: Supplier,
  lists: [Checklist],
  ahead: Span,
  job: Job,
) {
  require supplier.checklists.has(job.work) and supplier.checklists.has(job.site)
  require ahead.first <= job.span.first and job.span.last <= ahead.last
  claim if reminders.for_one(supplier, lists, [], ahead, none).is_empty() {
    assess(supplier, lists, job).verdict == :cleared
  }
}

// A booking never looks safe if the job check would turn its firm away for some of what's left.
pub proof fn no_risk_is_hidden(
  booking: Booking,
  firm: Supplier,
  lists: [Checklist],
  today: Day,
  part: Span,
) {
  require max(today, booking.job.span.first) <= part.first and part.last <= booking.job.span.last
  claim if assess(firm, lists, Job { ..booking.job, span: part }).verdict == :blocked {
    booking.outlook(firm, lists, today) == :at_risk
  }
}

// A firm never comes to a booked day without a document that we haven't asked it for, whatever the
// notice, its waivers or the ticked job.
pub proof fn no_booked_gap_is_left_out(
  booking: Booking,
  firm: Supplier,
  lists: [Checklist],
  made: [Booking],
  ahead: Span,
  ticked: Job?,
) {
  require made.has(booking) and booking.supplier == firm.id
  require reminders.for_one(firm, lists, made, ahead, ticked) returns _
  claim every need in booking.job.needs(lists) {
    every day in max(ahead.first, booking.job.span.first)..=booking.job.span.last {
      is_documented(firm, need, day)
        or any one in reminders.for_one(firm, lists, made, ahead, ticked).jobs {
          one.topic.job == booking.job
            and one.topic.order == booking.order
            and one.gaps.any(gap => is_as_strict(gap.need, need) and gap.span.has(day))
        }
    }
  }

  if booking.job.span.last < ahead.first { return }
  topic = topic_for(booking, ahead.first, ticked)
  jobs = reminders.for_one(firm, lists, made, ahead, ticked).jobs

  // The booking is a topic, so it has a list unless all of its days are documented.
  prove topics.is_topic(topic, firm, made, ahead.first, ticked)
  prove if reminders.owes_for(topic, firm, lists) { jobs.any(it => it.topic == topic) }
}

// A firm is never told of a rival's order, or of a job that's neither its own nor ticked.
pub proof fn no_booking_is_given_away(
  firm: Supplier,
  lists: [Checklist],
  made: [Booking],
  ahead: Span,
  ticked: Job?,
) {
  claim every one in reminders.for_one(firm, lists, made, ahead, ticked).jobs {
    match one.topic.order {
      some(order) =>
        made.any(it => it.supplier == firm.id and it.job == one.topic.job and it.order == order)
      none => one.topic.job == ticked
    }
  }
}

// A broker is never asked to add a rival's job, another order's, one that's over or one that the
// message has a list for.
pub proof fn no_order_is_padded(
  firm: Supplier,
  lists: [Checklist],
  made: [Booking],
  ahead: Span,
  ticked: Job?,
) {
  require reminders.for_one(firm, lists, made, ahead, ticked) returns _

  spec reminder = reminders.for_one(firm, lists, made, ahead, ticked)
  claim every at in 0..reminder.jobs.size {
    every job in reminder.rest_of_order(at) {
      made.any(
        it => it.supplier == firm.id and it.job == job and it.order == reminder.jobs[at].topic.order
      )
        and job.span.last >= ahead.first
        and not reminder.jobs.any(it => it.topic.job == job)
    }
  }
}

// Nor does a certificate miss a job that's still to do. By the end of an order's last list and its
// paragraph, the firm has been told of each.
pub proof fn no_order_is_cut_short(
  booking: Booking,
  firm: Supplier,
  lists: [Checklist],
  made: [Booking],
  ahead: Span,
  ticked: Job?,
) {
  require made.has(booking) and booking.supplier == firm.id
  require booking.job.span.last >= ahead.first
  require reminders.for_one(firm, lists, made, ahead, ticked) returns _

  spec reminder = reminders.for_one(firm, lists, made, ahead, ticked)
  claim if reminder.jobs.find_last_where(it => it.topic.order == booking.order) is some(last) {
    reminder.jobs.any(it => it.topic.order == booking.order and it.topic.job == booking.job)
      or reminder.rest_of_order(last).has(booking.job)
  }

  // The booking is a topic, so it either has a list or is among those with no gap.
  prove topics.is_topic(topic_for(booking, ahead.first, ticked), firm, made, ahead.first, ticked)
}

// The topic of a booking that isn't over, for the steps above to point to.
spec fn topic_for(booking: Booking, today: Day, ticked: Job?) -> Topic {
  require today <= booking.job.span.last

  whole = booking.job.span
  first = if booking.job == ticked { whole.first } else { max(whole.first, today) }
  Topic { job: booking.job, order: booking.order, days: Span { first, last: whole.last } }
}
