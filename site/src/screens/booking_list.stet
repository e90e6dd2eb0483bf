// Every booking, grouped by the cover of its remaining days.
import icons { Icon }
import extra/data_table/pagination { Pagination }
import ../frame { Frame }
import ../office
import ../parts/booking_rows { BookingButtons }
import ../parts/card_group { CardGroup, NoCards }
import ../parts/timeline { Legend }
import ../parts/verdict_card { CoverCard }
import ../rules/bookings { Booking, Outlook }
import ../rules/clearance
import ../rules/coverage { Verdict }
import ../rules/wording

const finished_per_page = 30

view BookingList() at "/bookings" in Frame {
  <title>"Bookings · Supplier Register"</title>
  <header>
    <hgroup>
      <h1>"Bookings"</h1>
      <p>"Each is checked for its remaining days, against the register as it is now."</p>
    </hgroup>
  </header>
  if office.book.bookings.is_empty() {
    <div class="empty">
      <p>"Nothing is booked yet. Choose Book on a supplier's card in the job check."</p>
      <a class="button primary" href="/">"Check a job"</a>
    </div>
  } else {
    <div class="board">
      for outlook in Outlook.all { <Group outlook={outlook}/> }
    </div>
    <div class="row"><div class="end"><Legend/></div></div>
  }
}

view Group(outlook: Outlook) {
  var chosen_page = 1
  live members = bookings.group(office.watched, outlook)

  // Finished bookings pile up over the years, and thousands of cards take seconds to draw.
  live page_size = if outlook == :finished { finished_per_page } else { max(@members.size, 1) }
  live page_count = max(@members.size.ceil_div(@page_size), 1)
  live page = min(@chosen_page, @page_count)

  <CardGroup
    title={outlook.label}
    meaning={meaning(outlook)}
    count={@members.size}
    verdict={color(outlook)}
  >
    view icon() {
      match outlook {
        :at_risk => <Icon name={icons.triangle_alert}/>
        :waived => <Icon name={icons.hourglass}/>
        :covered => <Icon name={icons.badge_check}/>
        :finished => <Icon name={icons.archive}/>
      }
    }
    for booking in @members[(@page - 1) * @page_size..min(@page * @page_size, @members.size)] {
      <BookingCard booking={booking} outlook={outlook}/>
    }
    if @members.is_empty() { <NoCards>"There are none."</NoCards> }
    if @page_count > 1 {
      <div class="pages">
        <Pagination
          label="Pages of finished bookings"
          page={@page}
          page_count={@page_count}
          on.change={@chosen_page = value}
        />
      </div>
    }
  </CardGroup>
}

view BookingCard(booking: Booking, outlook: Outlook) {
  live supplier = office.book.firm_of(booking)

  <CoverCard
    assessment={clearance.assess(@supplier, office.book.checklists, booking.job)}
    job={booking.job}
  >
    view details() {
      <div class="booking">
        <p>
          "{wording.work_at_site(booking.job, office.book)}, "
          <span class="dates">{wording.dates(booking.job.span)}</span>
        </p>
        <div class="row">
          <p class="order muted">"Order {booking.order}"</p>
          <div class="end"><BookingButtons supplier={@supplier} booking={booking}/></div>
        </div>
        if outlook == :at_risk and not @supplier.checklists.has(booking.job.work) {
          <p class="danger">"No longer listed for this work."</p>
        }
      </div>
    }
  </CoverCard>
}

table meaning(outlook: Outlook) -> Str {
  :at_risk  => "May not be used on a remaining day"
  :waived   => "Each remaining gap is excused"
  :covered  => "Documents cover every remaining day"
  :finished => "The last day has passed"
}

table color(outlook: Outlook) -> Verdict? {
  :at_risk  => :blocked
  :waived   => :waived
  :covered  => :cleared
  :finished => none
}
