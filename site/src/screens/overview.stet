// Every kind of work at every site, which shows where the office has nobody to call on.
import fields
import locale
import router
import extra/data_table { column }
import ../frame { Frame }
import ../office
import ../parts/job_dates { DatesProblem, JobDates }
import ../proposal
import ../rules/clearance { Job }
import ../rules/coverage { Verdict }
import ../rules/spans { Span }

const names_per_square = 4

data Row { id: Text, name: Text }
pub Row is fields.Fields

view Overview() at "/overview" in Frame {
  <title>"Overview · Supplier Register"</title>
  <header>
    <hgroup>
      <h1>"Who may work where?"</h1>
      <p>
        "The suppliers that could be used on these dates. Choose a square to see its job check."
      </p>
    </hgroup>
    <div class="pair"><JobDates/></div>
  </header>
  if office.kinds_of_work.is_empty() or office.sites.is_empty() {
    <div class="empty">
      <p>"This fills in once there's a kind of work and a site."</p>
      <a class="button primary" href="/requirements">"Set up requirements"</a>
    </div>
  } else if proposal.span is some(span) {
    <div class="card stack"><Matrix span={span}/></div>
  } else {
    <DatesProblem/>
  }
}

view Matrix(span: Span) {
  live rows = office.kinds_of_work.map(it => Row { id: it.id, name: it.name })
  live columns = [column("name", "Kind of work", sortable: false)] + office.sites.map(
    site => column("at-{site.id}", site.name, cell_class: "wrap", has_data: false)
  )
  live table = data_table.table(@rows, row => row.id, @columns)

  <data_table.Table table={@table} label="Suppliers by work and site">
    view cell(row, field) {
      if field.strip_prefix("at-") is some(site) {
        <Square job={Job { work: row.id, site, span }}/>
      } else {
        <strong>{row.name}</strong>
      }
    }
  </data_table.Table>
  if @table.page_count > 1 { <data_table.Footer table={@table}/> }
}

view Square(job: Job) {
  live assessed = clearance.assess_all(office.book.suppliers, office.book.checklists, job)
  live usable = {
    var found = @assessed.filter(it => it.verdict != :blocked)
    locale.sort_by(edit found, it => it.supplier.name)
    found.sorted_by(it => Int(it.verdict))
  }

  live best = @usable.first()?.verdict else Verdict.blocked
  live tally = Verdict.all.filter_map(verdict => {
    count = @assessed.count(it => it.verdict == verdict)
    if count > 0 { some("{count} {verdict.name}") } else { none }
  })

  fn open() {
    proposal.set_work(job.work)
    proposal.set_site(job.site)
    router.push("/")
  }

  <button class="plain square" data-verdict={@best} on.click={open()}>
    <strong>
      if @tally.is_empty() { "No suppliers" } else { {@tally.join(" · ")} }
    </strong>
    for one in @usable[..min(@usable.size, names_per_square)] key one.supplier.id {
      <span>
        {one.supplier.name} if one.verdict == :waived { " (waived)" }
      </span>
    }
    if @usable.size > names_per_square { <span>"and {@usable.size - names_per_square} more"</span> }
    if @usable.is_empty() { <span>"Nobody may be used"</span> }
  </button>
}
