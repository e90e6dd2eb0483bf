// The tables of one supplier's documents and waivers.
import fields
import extra/data_table { actions_column, column }
import ../calendar
import ../forms/paper_forms
import ../notice
import ../office
import ../rules/money
import ../rules/spans { Span }
import ../rules/suppliers { Document, Supplier, Waiver }
import ../rules/wording
import ./row_buttons { DeleteButton, EditButton }

data DocumentRow { name: Text, paper: Document }
pub DocumentRow is fields.Fields

data WaiverRow { name: Text, paper: Waiver }
pub WaiverRow is fields.Fields

pub view DocumentTable(supplier: Supplier) {
  live rows = supplier.documents.map(paper => DocumentRow {
    name: office.book.requirement(paper.requirement).name,
    paper,
  })

  live columns = [
    column("name", "Document"),
    column("paper.reference", "Number"),
    column("paper.amount", "Amount"),
    column("paper.span.last", "Dates"),
    column("term", "Today", has_data: false),
    actions_column("Actions", width: 88),
  ]
  live table =
    data_table.table(@rows, row => row.paper.id, @columns, default_sort: "name,paper.span.last")

  if @rows.is_empty() {
    <p class="muted">"No documents are on file."</p>
    return
  }
  <data_table.Table table={@table} label="Documents">
    view cell(row, field) {
      match field {
        "paper.amount" => if row.paper.amount > 0 { {money.show(row.paper.amount)} }
        "paper.span.last" => "{wording.dates(row.paper.span)}"
        "term" => <Term span={row.paper.span}/>
        "actions" => {
          name = "{row.name} to {wording.date(row.paper.span.last)}"
          <span class="buttons">
            <EditButton name={name} on.click={paper_forms.edit_document(supplier, row.paper)}/>
            <DeleteButton
              name={name}
              on.click={office.remove(:remove_document(supplier.id, row.paper.id), name)}
            />
          </span>
        }
        else => "{@table.cell_text(row, field)}"
      }
    }
  </data_table.Table>
  if @table.page_count > 1 {
    <data_table.Footer table={@table} label="Pages of documents"/>
  }
}

pub view WaiverTable(supplier: Supplier) {
  live rows = supplier.waivers.map(paper => WaiverRow {
    name: office.book.requirement(paper.requirement).name,
    paper,
  })

  live columns = [
    column("name", "Excuses"),
    column("paper.reason", "Why", cell_class: "wrap"),
    column("paper.approver", "Approver"),
    column("paper.span.last", "Dates"),
    column("term", "Today", has_data: false),
    actions_column("Actions", width: 88),
  ]
  live table =
    data_table.table(@rows, row => row.paper.id, @columns, default_sort: "-paper.span.last")

  if @rows.is_empty() {
    <p class="muted">"Nothing has been waived."</p>
    return
  }
  <data_table.Table table={@table} label="Waivers">
    view cell(row, field) {
      match field {
        "paper.span.last" => "{wording.dates(row.paper.span)}"
        "term" => <Term span={row.paper.span}/>
        "actions" => {
          name = "the waiver of {row.name} to {wording.date(row.paper.span.last)}"
          <span class="buttons">
            <EditButton name={name} on.click={paper_forms.edit_waiver(supplier, row.paper)}/>
            <DeleteButton
              name={name}
              on.click={office.remove(:remove_waiver(supplier.id, row.paper.id), name)}
            />
          </span>
        }
        else => "{@table.cell_text(row, field)}"
      }
    }
  </data_table.Table>
  if @table.page_count > 1 {
    <data_table.Footer table={@table} label="Pages of waivers"/>
  }
}

view Term(span: Span) {
  live is_in_force = span.has(calendar.today)
  live ends_soon = span.last < notice.ahead.last

  <span
    class="status"
    class.success={@is_in_force and not @ends_soon}
    class.warning={@is_in_force and @ends_soon}
  >
    {wording.term(span, calendar.today)}
  </span>
}
