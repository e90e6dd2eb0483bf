// Chooses the jobs that a supplier's message may speak of.
import ./bookings { Booking }
import ./clearance { Job }
import ./spans { Day, Span }
import ./suppliers { Supplier }

// There's an `order` if the job is booked. `days` are those of its days to look for gaps in.
pub data Topic { job: Job, order: Text?, days: Span }

// Returns the supplier's bookings, in order, and then the ticked job unless that's one of them.
pub fn choose(supplier: Supplier, made: [Booking], today: Day, ticked: Job?) -> List<Topic> {
  claim every topic: Topic {
    result.has(topic) == is_topic(topic, supplier, made, today, ticked)
  }

  own = bookings.in_order(made.filter(it => it.supplier == supplier.id))
  var chosen = own.filter_map(it => topic_of(it, today, ticked))
  if ticked is some(job)
      and supplier.checklists.has(job.work)
      and not own.any(it => it.job == job) {
    chosen.push(Topic { job, order: none, days: job.span })
  }

  chosen
}

fn topic_of(booking: Booking, today: Day, ticked: Job?) -> Topic? {
  claim every topic: Topic { (result == topic) == is_about(topic, booking, today, ticked) }

  days = if booking.job == ticked { booking.job.span } else { try booking.remaining(today) }
  Topic { job: booking.job, order: booking.order, days }
}

pub spec fn is_topic(
  topic: Topic,
  supplier: Supplier,
  made: [Booking],
  today: Day,
  ticked: Job?,
) -> Bool {
  if topic.order is not none {
    return made.any(it => it.supplier == supplier.id and is_about(topic, it, today, ticked))
  }

  topic.job == ticked
    and topic.days == topic.job.span
    and supplier.checklists.has(topic.job.work)
    and not made.any(it => it.supplier == supplier.id and it.job == topic.job)
}

// A booking's topic has its days from today on, or all of them if it's ticked.
spec fn is_about(topic: Topic, booking: Booking, today: Day, ticked: Job?) -> Bool {
  whole = booking.job.span
  topic.job == booking.job
    and topic.order == booking.order
    and topic.days.last == whole.last
    and topic.days.first
      == if booking.job == ticked { whole.first } else { max(whole.first, today) }
}
