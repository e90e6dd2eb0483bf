// Every supplier, with the state of its paperwork today.
import fields
import icons { Icon }
import page
import extra/data_table { DataTable, FilterOption, column }
import ../calendar
import ../forms/supplier_form { SupplierForm }
import ../frame { Frame }
import ../notice
import ../office
import ../rules/reminders { Health }
import ../rules/suppliers { Supplier }
import ../rules/wording

data Row { id: Text, name: Text, contact: Text, work: Text, health: Health, owed: Text }
pub Row is fields.Fields

view SupplierList() at "/suppliers" in Frame {
  var adding: Supplier? = none
  live rows = office.book.suppliers.map(it => row_for(it))

  <title>"Suppliers · Supplier Register"</title>
  <header>
    <hgroup>
      <h1>"Suppliers"</h1>
      <p>
        "Each is checked for its own work and usual sites, over the next {wording.day_count(notice.days)}."
      </p>
    </hgroup>
    <button class="primary" on.click={@adding = Supplier { id: page.uuid(), name: "" }}>
      <Icon name={icons.plus}/>"Add supplier"
    </button>
  </header>
  if @rows.is_empty() {
    <div class="empty"><Icon name={icons.truck}/><p>"There are no suppliers yet."</p></div>
  } else {
    <dl class="stats">
      for health in Health.all {
        <div>
          <dt class="status {tone(health)}">{health.label}</dt>
          <dd>"{@rows.count(it => it.health == health)}"</dd>
        </div>
      }
    </dl>
    <div class="card"><SupplierTable rows={@rows}/></div>
  }
  if @adding is some(start) {
    <SupplierForm key={start.id} start={start} on.close={@adding = none}/>
  }
}

view SupplierTable(rows: List<Row>) {
  live healths = Health.all.map(it => FilterOption { value: it.name, label: it.label })
  live columns = [
    column("name", "Supplier"),
    column("contact", "Contact"),
    column("work", "Work"),
    column("health", "Paperwork", options: @healths),
    column("owed", "To chase", cell_class: "wrap"),
  ]
  live table = data_table.table(rows, row => row.id, @columns, default_sort: "name")

  <DataTable table={@table} label="Suppliers">
    view cell(row, field) {
      match field {
        "name" => <a class="row-link" href="/suppliers/{row.id}">{row.name}</a>
        "health" => <span class="badge {tone(row.health)}">{row.health.label}</span>
        else => "{@table.cell_text(row, field)}"
      }
    }
  </DataTable>
}

fn row_for(supplier: Supplier) -> Row {
  // A supplier's state goes by its usual needs, and by no job, booked or ticked.
  reminder = reminders.for_one(supplier, office.book.checklists, [], notice.ahead, none)
  work = office.kinds_of_work.filter(it => supplier.checklists.has(it.id))
  owed = office.book.requirements.filter(
    it => reminder.routine.any(gap => gap.need.requirement == it.id)
  )
  Row {
    id: supplier.id,
    name: supplier.name,
    contact: supplier.contact,
    work: work.map(it => it.name).join(", "),
    health: reminder.health(calendar.today),
    owed: owed.map(it => it.name).join(", "),
  }
}

table tone(health: Health) -> Literal {
  :incomplete => "danger"
  :waived     => "warning"
  :expiring   => "primary"
  :in_order   => "success"
}
