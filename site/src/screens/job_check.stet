// The first screen, where a job is proposed and its suppliers are sorted.
import icons { Icon }
import locale
import ../frame { Frame }
import ../office
import ../parts/card_group { CardGroup, NoCards }
import ../parts/job_dates { DatesProblem, JobDates }
import ../parts/timeline { Legend }
import ../parts/verdict_card { VerdictCard }
import ../proposal
import ../rules/clearance { Assessment, Job }
import ../rules/coverage { Verdict }
import ../rules/money
import ../rules/needs { Checklist, Id, Need }
import ../rules/wording

view JobCheck() at "/" in Frame {
  <title>"Job check · Supplier Register"</title>
  <header>
    <hgroup>
      <h1>"Who may do this job?"</h1>
      <p>"Each supplier's insurance, certificates and waivers are checked for every day."</p>
    </hgroup>
  </header>
  if proposal.work is some(work) and proposal.site is some(site) {
    <div class="card job-fields">
      <Choice
        label="Kind of work"
        options={office.kinds_of_work}
        chosen={work}
        on.choose={proposal.set_work(value)}
      />
      <Choice
        label="Site"
        options={office.sites}
        chosen={site}
        on.choose={proposal.set_site(value)}
      />
      <JobDates/>
      if proposal.job is some(job) { <CombinedNeeds job={job}/> }
    </div>
    if proposal.job is some(job) { <Board job={job}/> } else { <DatesProblem/> }
  } else {
    <div class="empty">
      <p>"A job needs a kind of work and a site. Add those first, and then your suppliers."</p>
      <a class="button primary" href="/requirements">"Set up requirements"</a>
    </div>
  }
}

view Choice(label: Str, options: [Checklist], chosen: Id, on.choose: Id) {
  <label>
    {label}
    <select value={chosen} on.change={on.choose(value)}>
      for option in options { <option value={option.id}>{option.name}</option> }
    </select>
  </label>
}

view CombinedNeeds(job: Job) {
  live combined = job.needs(office.book.checklists)

  <ul class="needs" aria-label="What this job needs">
    for need in @combined {
      requirement = office.book.requirement(need.requirement)
      <li>
        <Icon name={if requirement.kind == :insurance { icons.shield } else { icons.award }}/>
        <strong>{wording.need(requirement.name, need.minimum)}</strong>
        <small>{origin(need, office.book.checklists.filter(it => job.follows(it)))}</small>
      </li>
    }
    if @combined.is_empty() {
      <li class="warning">
        <Icon name={icons.triangle_alert}/>
        "Nothing is required for this job, so every supplier is cleared."
      </li>
    }
  </ul>
}

// Says which checklists a need came from, and which of them it overruled.
fn origin(need: Need, followed: [Checklist]) -> Text {
  sources = followed.filter(it => it.needs.has(need)).map(it => it.name)
  overruled = followed.flat_map(
    checklist => checklist.needs
      .filter(it => it.requirement == need.requirement and it.minimum < need.minimum)
      .map(it => "{checklist.name} ({money.show_short(it.minimum)})")
  )
  from = "From {locale.list(sources)}"
  if overruled.is_empty() { from } else { "{from}, stricter than {locale.list(overruled)}" }
}

view Board(job: Job) {
  live assessed = {
    var all = clearance.assess_all(office.book.suppliers, office.book.checklists, job)
    locale.sort_by(edit all, it => it.supplier.name)
    all
  }

  live left_out = office.book.suppliers.size - @assessed.size

  <div class="board">
    for verdict in Verdict.all {
      <Group verdict={verdict} job={job} members={@assessed.filter(it => it.verdict == verdict)}/>
    }
  </div>
  <div class="row">
    <p class="muted" id="left-out">
      if @assessed.is_empty() {
        "No supplier is listed for this kind of work yet."
      } else if @left_out > 0 {
        "Not shown: {@left_out.with_noun("supplier", "suppliers")} not listed for this kind of work."
      }
    </p>
    <div class="end"><Legend/></div>
  </div>
}

view Group(verdict: Verdict, job: Job, members: [Assessment]) {
  live orders =
    Map.of(office.book.bookings.filter(it => it.job == job), it => (it.supplier, it.order))

  <CardGroup
    title={verdict.label}
    meaning={meaning(verdict)}
    count={members.size}
    verdict={verdict}
  >
    view icon() {
      match verdict {
        :cleared => <Icon name={icons.badge_check}/>
        :waived => <Icon name={icons.hourglass}/>
        :blocked => <Icon name={icons.ban}/>
      }
    }
    for member in members key member.supplier.id {
      <VerdictCard assessment={member} job={job} order={@orders.get(member.supplier.id)}/>
    }
    if members.is_empty() { <NoCards>"Nobody is {verdict.name}."</NoCards> }
  </CardGroup>
}

table meaning(verdict: Verdict) -> Str {
  :cleared => "Documents cover every day"
  :waived  => "May be used, since each gap is excused"
  :blocked => "May not be used on these dates"
}
