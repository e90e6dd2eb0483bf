// The rules about bookings that a change has to keep.
import ./bookings { Booking, was_booked }
import ./changes { Change }
import ./clearance { is_blocked_on }
import ./consistency { fits_job }
import ./refusals { Refusal }
import ./register { Register }

// Fails if the change is a booking that can't be made, or deletes something that a booking names.
pub fn check(book: Register, change: Change) {
  match change {
    :put_booking(booking) => check_booking(book, booking)
    :remove_supplier(id) if book.bookings.any(it => it.supplier == id) =>
      fail has_bookings(book.supplier(id)?.name else fail Refusal.inconsistent)
    :remove_checklist(id) if book.bookings.any(it => it.job.work == id or it.job.site == id) =>
      fail has_bookings(book.checklist(id).name)
    else => {}
  }
}

fn has_bookings(name: Str) -> Refusal {
  Refusal.booking_rule("{name} has bookings. Delete those first.")
}

fn check_booking(book: Register, booking: Booking) {
  claim if succeeds { adds_only_usable_days(book, booking) }

  firm = book.supplier(booking.supplier) else fail Refusal.inconsistent
  if not fits_job(book, booking.job) { fail Refusal.inconsistent }
  if not bookings.may_use(firm, book.checklists, booking.job, booking.added_days(book.bookings)) {
    fail Refusal.booking_rule("{firm.name} may not be used on those dates.")
  }

  twin = book.bookings.first_where(
    it => it.id != booking.id and it.supplier == firm.id and it.job == booking.job
  ) else return
  fail Refusal.booking_rule("{firm.name} is already booked for that job (order {twin.order}).")
}

pub spec fn adds_only_usable_days(book: Register, booking: Booking) -> Bool {
  firm = book.suppliers.first_where(it => it.id == booking.supplier) else return false
  job = booking.job
  every day in job.span.first..=job.span.last {
    was_booked(booking, book.bookings, day)
      or (firm.checklists.has(job.work) and not is_blocked_on(firm, book.checklists, job, day))
  }
}
