// The table of one supplier's bookings, and the buttons beside a booking.
import fields
import extra/data_table { actions_column, column }
import ../forms/booking_form
import ../office
import ../rules/bookings { Booking, Outlook }
import ../rules/suppliers { Supplier }
import ../rules/wording
import ./row_buttons { DeleteButton, EditButton }

data Row { booking: Booking, work: Text, site: Text, outlook: Outlook }
pub Row is fields.Fields

pub view BookingTable(supplier: Supplier) {
  live rows = office.watched.filter(it => it.booking.supplier == supplier.id).map(it => Row {
    booking: it.booking,
    work: office.book.checklist(it.booking.job.work).name,
    site: office.book.checklist(it.booking.job.site).name,
    outlook: it.outlook,
  })

  live columns = [
    column("booking.order", "Order"),
    column("work", "Work"),
    column("site", "Site"),
    column("booking.job.span.first", "Dates"),
    column("outlook", "Cover"),
    actions_column("Actions", width: 88),
  ]
  live table = data_table.table(
    @rows,
    row => row.booking.id,
    @columns,
    default_sort: "-booking.job.span.first",
  )

  if @rows.is_empty() {
    <p class="muted">"Nothing is booked."</p>
    return
  }
  <data_table.Table table={@table} label="Bookings">
    view cell(row, field) {
      match field {
        "booking.job.span.first" => "{wording.dates(row.booking.job.span)}"
        "outlook" => <span class="status {tone(row.outlook)}">{row.outlook.label}</span>
        "actions" => <BookingButtons supplier={supplier} booking={row.booking}/>
        else => "{@table.cell_text(row, field)}"
      }
    }
  </data_table.Table>
  if @table.page_count > 1 {
    <data_table.Footer table={@table} label="Pages of bookings"/>
  }
}

// An order number may be shared, so it's the firm and the job that tell one booking from another.
pub view BookingButtons(supplier: Supplier, booking: Booking) {
  live name = "the booking of {supplier.name} for {wording.job_title(booking.job, office.book)}"

  <span class="buttons">
    <EditButton name={@name} on.click={booking_form.change(supplier, booking)}/>
    <DeleteButton name={@name} on.click={office.remove(:remove_booking(booking.id), @name)}/>
  </span>
}

table tone(outlook: Outlook) -> Literal {
  :at_risk  => "danger"
  :waived   => "warning"
  :covered  => "success"
  :finished => "muted"
}
