// Works out what each supplier should be asked for.
import ./bookings { Booking }
import ./clearance { Job, is_fully_documented }
import ./gaps { Gap, is_real }
import ./needs { Checklist, Need, is_as_strict }
import ./spans { Day, Span }
import ./suppliers { Supplier, is_documented, is_excused }
import ./topics { Topic, is_topic }

pub data JobGaps { topic: Topic, gaps: List<Gap> }

// `jobs` are the booked or ticked jobs that have gaps, and `routine` are the gaps in the days
// ahead. `gapless` are the jobs that have none and aren't over, in the order of their topics.
pub data Reminder {
  supplier: Supplier,
  jobs: List<JobGaps>,
  gapless: List<Topic>,
  routine: List<Gap>,
}

pub fn Reminder.is_empty(self) -> Bool { @jobs.is_empty() and @routine.is_empty() }

// The jobs to name after the list for `@jobs[at]`. There are none unless it's its order's last.
pub fn Reminder.rest_of_order(self, at: Int) -> List<Job> {
  require 0 <= at < @jobs.size
  spec own = @jobs[at].topic.order
  spec is_last = every later in at + 1..@jobs.size { @jobs[later].topic.order != own }
  claim every job: Job {
    result.has(job)
      == (own is not none and is_last and @gapless.any(it => it.order == own and it.job == job))
  }

  order = @jobs[at].topic.order
  if order is none or @jobs[at + 1..].any(it => it.topic.order == order) { return [] }
  @gapless.filter(it => it.order == order).map(it => it.job)
}

// A supplier's paperwork in a word, worst first.
pub table Health | label: Str {
  incomplete     | "Incomplete"
  waived         | "On a waiver"
  expiring       | "Expiring soon"
  in_order       | "In order"
}

pub fn Reminder.health(self, today: Day) -> Health {
  present = @routine.filter(gap => gap.span.has(today))
  if present.any(gap => gap.waiver is none) { return :incomplete }
  if not present.is_empty() { return :waived }
  if @routine.is_empty() { :in_order } else { :expiring }
}

// The state in the list of suppliers, in terms of their papers. Today is the first day ahead.
pub proof fn health_is_true(supplier: Supplier, checklists: [Checklist], ahead: Span) {
  spec health = for_one(supplier, checklists, [], ahead, none).health(ahead.first)
  spec unmet =
    asked_of(supplier, checklists).filter(it => not is_documented(supplier, it, ahead.first))
  claim (health == :incomplete) == unmet.any(it => not is_excused(supplier, it, ahead.first))
  claim (health is :incomplete | :waived) == not unmet.is_empty()
  claim (health == :in_order) == not owes_routinely(supplier, checklists, ahead)

  // A document that's only watched is in force today, so a gap today is in something that's asked.
  prove every gap in for_one(supplier, checklists, [], ahead, none).routine {
    if gap.span.has(ahead.first) {
      not is_documented(supplier, gap.need, ahead.first)
        and asked_of(supplier, checklists).has(gap.need)
        and unmet.has(gap.need)
    }
  }
}

// The days to look at. There's one more than the notice, since a document that expires on the
// notice's last day leaves no gap until the day after.
pub fn days_ahead(today: Day, notice_days: u8) -> Span {
  claim result.first == today
  claim every last_day: Day {
    (last_day < result.last) == (last_day - today <= notice_days)
  }

  Span { first: today, last: today + notice_days + 1 }
}

// Every job's checklist, or that of one of the supplier's own kinds of work or usual sites.
pub spec fn is_usual(checklist: Checklist, supplier: Supplier) -> Bool {
  checklist.scope == :every_job or supplier.checklists.has(checklist.id)
}

spec fn lacks(supplier: Supplier, need: Need, span: Span) -> Bool {
  any day in span.first..=span.last { not is_documented(supplier, need, day) }
}

// In the days ahead, a usual need isn't met, or a sort of paperwork that it holds today runs out.
pub spec fn owes_routinely(supplier: Supplier, checklists: [Checklist], ahead: Span) -> Bool {
  falls_short = any checklist in checklists {
    is_usual(checklist, supplier) and any need in checklist.needs { lacks(supplier, need, ahead) }
  }

  runs_out = any document in supplier.documents {
    document.span.first <= ahead.first <= document.span.last
      and lacks(supplier, Need { requirement: document.requirement }, ahead)
  }

  falls_short or runs_out
}

pub spec fn owes_for(topic: Topic, supplier: Supplier, checklists: [Checklist]) -> Bool {
  not is_fully_documented(supplier, checklists, Job { ..topic.job, span: topic.days })
}

pub spec fn owes(
  supplier: Supplier,
  checklists: [Checklist],
  made: [Booking],
  ahead: Span,
  ticked: Job?,
) -> Bool {
  owes_routinely(supplier, checklists, ahead)
    or topics.choose(supplier, made, ahead.first, ticked)
      .any(it => owes_for(it, supplier, checklists))
}

// Returns one reminder for each supplier that owes anything.
pub fn for_all(
  suppliers: [Supplier],
  checklists: [Checklist],
  made: [Booking],
  ahead: Span,
  ticked: Job?,
) -> List<Reminder> {
  claim result.map(it => it.supplier)
    == suppliers.filter(it => owes(it, checklists, made, ahead, ticked))
  claim every one in result {
    one == for_one(one.supplier, checklists, made, ahead, ticked)
  }

  suppliers.map(it => for_one(it, checklists, made, ahead, ticked)).filter(it => not it.is_empty())
}

pub fn for_one(
  supplier: Supplier,
  checklists: [Checklist],
  made: [Booking],
  ahead: Span,
  ticked: Job?,
) -> Reminder {
  claim identical(result.supplier, supplier)
  claim result.is_empty() == not owes(supplier, checklists, made, ahead, ticked)
  claim result.routine.is_empty() == not owes_routinely(supplier, checklists, ahead)

  // Just the jobs that fall short have a list, in the order of their topics.
  claim result.jobs.map(it => it.topic)
    == topics.choose(supplier, made, ahead.first, ticked)
      .filter(it => owes_for(it, supplier, checklists))
  claim every topic: Topic {
    if is_topic(topic, supplier, made, ahead.first, ticked)
        and owes_for(topic, supplier, checklists) {
      result.jobs.any(it => it.topic == topic)
    }
  }

  claim every one in result.jobs { are_its_gaps(one, supplier, checklists) }
  claim every topic: Topic {
    result.gapless.has(topic)
      == (is_topic(topic, supplier, made, ahead.first, ticked)
        and not owes_for(topic, supplier, checklists)
        and topic.job.span.last >= ahead.first)
  }

  // Nothing is left out that every job, or the supplier's own work or sites, will need.
  claim every checklist in checklists {
    if is_usual(checklist, supplier) {
      every need in checklist.needs { has_all_gaps(result.routine, supplier, need, ahead) }
    }
  }

  // Nor is a day with no document at all of a sort that it holds today.
  claim every document in supplier.documents {
    if document.span.has(ahead.first) {
      has_all_gaps(result.routine, supplier, Need { requirement: document.requirement }, ahead)
    }
  }

  // A supplier is never chased for what it has already sent, or told anything untrue of it.
  claim every gap in result.routine { is_real(gap, supplier, ahead) }

  // Nor is it chased for more than is asked of it, apart from renewing what it holds.
  claim every gap in result.routine {
    asked_of(supplier, checklists).has(gap.need) or any document in supplier.documents {
      document.span.has(ahead.first) and gap.need == Need { requirement: document.requirement }
    }
  }

  // A document that's in force is watched even if nothing asks for it just now.
  held = supplier.documents
    .filter(it => it.span.has(ahead.first))
    .map(it => Need { requirement: it.requirement })
  routine = strictest_gaps(supplier, asked_of(supplier, checklists) + held, ahead)
  chosen = topics.choose(supplier, made, ahead.first, ticked)
  (jobs, others) = split_by_gaps(chosen, supplier, checklists)

  // A ticked job is a topic even if it's over.
  gapless = others.filter(it => it.job.span.last >= ahead.first)

  // A gap's first day shows that something is owed.
  prove every gap in routine { not is_documented(supplier, gap.need, gap.span.first) }
  prove if routine.first() is some(gap) {
    lacks(supplier, gap.need, ahead) and owes_routinely(supplier, checklists, ahead)
  }

  Reminder { supplier, jobs, gapless, routine }
}

// Returns the topics that have gaps, and then the others.
fn split_by_gaps(
  chosen: [Topic],
  supplier: Supplier,
  checklists: [Checklist],
) -> (List<JobGaps>, List<Topic>) {
  claim result.0.map(it => it.topic) == chosen.filter(it => owes_for(it, supplier, checklists))
  claim every topic: Topic {
    result.1.has(topic) == (chosen.has(topic) and not owes_for(topic, supplier, checklists))
  }

  claim every one in result.0 {
    not one.gaps.is_empty() and are_its_gaps(one, supplier, checklists)
  }

  all = chosen.map(it => gaps_in(it, supplier, checklists))
  (
    all.filter(it => not it.gaps.is_empty()),
    all.filter(it => it.gaps.is_empty()).map(it => it.topic),
  )
}

fn gaps_in(topic: Topic, supplier: Supplier, checklists: [Checklist]) -> JobGaps {
  claim result.topic == topic and are_its_gaps(result, supplier, checklists)
  claim result.gaps.is_empty() == not owes_for(topic, supplier, checklists)

  found = gaps.find(supplier, topic.job.needs(checklists), topic.days)
  prove if found.first() is some(gap) {
    not is_documented(supplier, gap.need, gap.span.first) and owes_for(topic, supplier, checklists)
  }

  JobGaps { topic, gaps: found }
}

// Nothing is left out that the job needs, and each gap is a true one in something that it needs.
spec fn are_its_gaps(one: JobGaps, supplier: Supplier, checklists: [Checklist]) -> Bool {
  needed = one.topic.job.needs(checklists)
  needed.all(need => has_all_gaps(one.gaps, supplier, need, one.topic.days))
    and one.gaps.all(gap => needed.has(gap.need) and is_real(gap, supplier, one.topic.days))
}

// What a supplier needs for all of its kinds of work and all of its sites, before it's combined.
pub fn asked_of(supplier: Supplier, checklists: [Checklist]) -> List<Need> {
  claim every need: Need {
    result.has(need) == checklists.any(it => is_usual(it, supplier) and it.needs.has(need))
  }

  checklists
    .filter(it => it.scope == :every_job or supplier.checklists.has(it.id))
    .flat_map(it => it.needs)
}

fn strictest_gaps(supplier: Supplier, asked: [Need], span: Span) -> List<Gap> {
  claim every need in asked { has_all_gaps(result, supplier, need, span) }
  claim every gap in result { asked.has(gap.need) and is_real(gap, supplier, span) }

  gaps.find(supplier, needs.strictest(asked), span)
}

spec fn has_all_gaps(found: [Gap], supplier: Supplier, need: Need, span: Span) -> Bool {
  every day in span.first..=span.last {
    is_documented(supplier, need, day)
      or any gap in found { is_as_strict(gap.need, need) and gap.span.has(day) }
  }
}
