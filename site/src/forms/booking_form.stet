// The form for a booking. It's drawn by the frame, since the card that opens it may move to another
// column meanwhile.
import page
import ../office
import ../rules/clearance { Job }
import ../rules/drafts { BookingDraft }
import ../rules/bookings { Booking }
import ../rules/suppliers { Supplier }
import ../rules/wording
import ./date_fields { DateFields }
import ./form_dialog { FormDialog }

// The words are chosen as it opens, since another tab may then delete what they name.
data Form { title: Text, subject: Text, start: BookingDraft, is_new: Bool }

var open: Form? = none

pub fn book(supplier: Supplier, job: Job) {
  @open = Form {
    title: "Book {supplier.name}",
    subject: wording.job_title(job, office.book),
    start: BookingDraft.of(Booking { id: page.uuid(), order: "", supplier: supplier.id, job }),
    is_new: true,
  }
}

pub fn change(supplier: Supplier, booking: Booking) {
  @open = Form {
    title: "Booking for {supplier.name}",
    subject: wording.job_title(booking.job, office.book),
    start: BookingDraft.of(booking),
    is_new: false,
  }
}

pub view BookingForm() {
  if @open is some(form) { <Fields form={form}/> }
}

view Fields(form: Form) {
  var draft = form.start

  <FormDialog
    title={form.title}
    is_edited={@draft != form.start}
    news="Saved the booking."
    read_form={() => :put_booking(@draft.finish())}
    on.close={@open = none}
  >
    <p class="muted">{form.subject}</p>
    <label>"Order number" <input value={edit @draft.order}/></label>
    // A new booking is for the dates that the job check has just judged.
    if not form.is_new {
      <DateFields first={edit @draft.first} last={edit @draft.last}/>
    }
  </FormDialog>
}
