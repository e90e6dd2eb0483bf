// One supplier's file, with its year ahead, its bookings, its documents and its waivers.
import icons { Icon }
import ../calendar
import ../forms/paper_forms
import ../forms/supplier_form { SupplierForm }
import ../frame { Frame }
import ../office
import ../parts/booking_rows { BookingTable }
import ../parts/paper_tables { DocumentTable, WaiverTable }
import ../parts/timeline { Legend, Timeline }
import ../rules/clearance
import ../rules/needs
import ../rules/reminders
import ../rules/spans { Span }
import ../rules/suppliers { Supplier }
import ../rules/wording

view SupplierFile(id: Text) at "/suppliers/{id}" in Frame {
  if office.book.suppliers.first_where(it => it.id == id) is some(supplier) {
    <title>"{supplier.name} · Supplier Register"</title>
    <Heading supplier={supplier}/>
    <YearAhead supplier={supplier}/>
    <div class="card stack" id="bookings">
      <h2>"Bookings"</h2>
      <BookingTable supplier={supplier}/>
    </div>
    <div class="card stack" id="documents">
      <header class="row">
        <h2>"Documents"</h2>
        <button class="primary end" on.click={paper_forms.add_document(supplier)}>
          <Icon name={icons.plus}/>"Add document"
        </button>
      </header>
      <DocumentTable supplier={supplier}/>
    </div>
    <div class="card stack" id="waivers">
      <header class="row">
        <h2>"Waivers"</h2>
        <button class="end" on.click={paper_forms.add_waiver(supplier)}>
          <Icon name={icons.plus}/>"Add waiver"
        </button>
      </header>
      <WaiverTable supplier={supplier}/>
    </div>
  } else {
    <title>"Not found"</title>
    <h1>"This supplier isn't on the register."</h1>
    <p><a href="/suppliers">"See all suppliers"</a></p>
  }
}

view Heading(supplier: Supplier) {
  var is_editing = false
  live reach = [supplier.contact, supplier.email].filter(it => it != "")

  <header>
    <hgroup><h1>{supplier.name}</h1><p>{@reach.join(" · ")}</p></hgroup>
    <button on.click={@is_editing = true}><Icon name={icons.pencil}/>"Edit details"</button>
    <button
      class="ghost"
      on.click={office.remove(
        :remove_supplier(supplier.id),
        supplier.name,
        "Its paperwork will go too.",
      )}
    >
      <Icon name={icons.trash_2}/>"Delete supplier"
    </button>
  </header>
  if @is_editing {
    <SupplierForm key={supplier.id} start={supplier} on.close={@is_editing = false}/>
  }
}

view YearAhead(supplier: Supplier) {
  live year = Span { first: calendar.today, last: calendar.today + 364 }
  live needed = needs.strictest(reminders.asked_of(supplier, office.book.checklists))
  live month_starts = @year.first_date()
    .through(@year.last_date())
    .filter(it => it.day == 1)
    .map(it => it.day_number())

  <div class="card stack year" role="group" aria-label="The year ahead">
    <header class="row">
      <h2>"The year ahead"</h2>
      <div class="end"><Legend/></div>
    </header>
    <Timeline findings={clearance.examine_all(supplier, @needed, @year)}>
      <div class="months">
        for day in @month_starts {
          percent = F64(Int(day) - @year.first) * 100.0 / F64(@year.day_count())
          <span style.left="{percent}%">{wording.month(day)}</span>
        }
      </div>
    </Timeline>
    <div class="row">
      <span class="muted">"Checked for"</span>
      <span class="badge">"Every job"</span>
      for checklist in office.kinds_of_work + office.sites
          if supplier.checklists.has(checklist.id) {
        <span class="badge">{checklist.name}</span>
      }
    </div>
    if @needed.is_empty() { <p class="muted">"Nothing is required of this supplier."</p> }
  </div>
}
