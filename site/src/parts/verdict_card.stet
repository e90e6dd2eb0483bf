// One supplier's card for a job, which names each of its gaps.
import avatar { Avatar }
import ../calendar
import ../forms/booking_form
import ../forms/paper_forms
import ../office
import ../rules/clearance { Assessment, Job }
import ../rules/gaps { Gap }
import ../rules/suppliers { Supplier }
import ../rules/wording
import ./timeline { Timeline }

// There's an `order` if the supplier is booked for this very job.
pub view VerdictCard(assessment: Assessment, job: Job, order: Str?) {
  <CoverCard assessment={assessment} job={job}>
    if order is some(number) {
      <footer><p class="status primary">"Booked: {number}"</p></footer>
    } else if assessment.verdict != :blocked {
      <footer class="screen-only">
        <button
          class="small"
          aria-label="Book {assessment.supplier.name}"
          on.click={booking_form.book(assessment.supplier, job)}
        >
          "Book"
        </button>
      </footer>
    }
  </CoverCard>
}

// `details` go under the supplier's name, and `children` at the foot.
pub view CoverCard(
  assessment: Assessment,
  job: Job,
  details: view() = view() {},
  children: view() = view() {},
) {
  live supplier = assessment.supplier
  live found = gaps.find(@supplier, job.needs(office.book.checklists), job.span)

  <article class="card" aria-label={@supplier.name}>
    <h3>
      <Avatar name={@supplier.name}/>
      <a class="name" href="/suppliers/{@supplier.id}">{@supplier.name}</a>
    </h3>
    details()
    <Timeline findings={assessment.findings}>
      <span>{wording.short_date(job.span.first)}</span>
      <span>{wording.short_date(job.span.last)}</span>
    </Timeline>
    for gap in @found key (gap.need.requirement, gap.span.first) {
      <GapNote supplier={@supplier} gap={gap}/>
    }
    children()
  </article>
}

view GapNote(supplier: Supplier, gap: Gap) {
  live name = office.book.requirement(gap.need.requirement).name
  live subject = "{@name} for {supplier.name} from {wording.short_date(gap.span.first)}"

  <div class="gap" data-verdict={if gap.waiver is none { "blocked" } else { "waived" }}>
    <p><strong>{@name}</strong></p>
    <p class="when">"{wording.dates(gap.span)} · {wording.day_count(gap.span.day_count())}"</p>
    <p>{wording.cause(gap, calendar.today)}</p>
    if gap.waiver is some(waiver) {
      <p>"Waived by {waiver.approver}: {waiver.reason}"</p>
    }
    <div class="row screen-only">
      <button
        class="small"
        aria-label="Add document: {@subject}"
        on.click={paper_forms.add_document(supplier, gap.need.requirement)}
      >
        "Add document"
      </button>
      if gap.waiver is none {
        <button
          class="small"
          aria-label="Waive: {@subject}"
          on.click={paper_forms.add_waiver(supplier, gap.need.requirement, gap.span)}
        >
          "Waive"
        </button>
      }
    </div>
  </div>
}
