// Decides who may be used for a job.
import ./coverage { Stretch, Verdict, are_in_order, is_true_to, verdict_on }
import ./needs { Checklist, Id, Need, is_as_strict }
import ./spans { Span }
import ./suppliers { Supplier, is_documented, is_excused }

// `work` and `site` are the ids of their checklists.
pub data Job { work: Id, site: Id, span: Span }

pub fn Job.follows(self, checklist: Checklist) -> Bool {
  checklist.scope == :every_job or checklist.id == @work or checklist.id == @site
}

// Combines what's needed for every job, for this kind of work and at this site.
pub fn Job.needs(self, checklists: [Checklist]) -> List<Need> {
  claim every checklist in checklists {
    if applies(checklist, self) {
      every need in checklist.needs {
        any kept in result { is_as_strict(kept, need) }
      }
    }
  }

  claim every kept in result {
    any checklist in checklists { applies(checklist, self) and checklist.needs.has(kept) }
  }

  claim every later in 0..result.size {
    every earlier in 0..later { result[earlier].requirement != result[later].requirement }
  }

  needs.strictest(checklists.filter(it => @follows(it)).flat_map(it => it.needs))
}

// How one need is met through a span.
pub data Finding { need: Need, stretches: List<Stretch> }

pub fn Finding.has(self, verdict: Verdict) -> Bool {
  @stretches.any(it => it.standing.verdict == verdict)
}

pub data Assessment { supplier: Supplier, verdict: Verdict, findings: List<Finding> }

// The claims go by the checklists as they're written, and not by what `Job.needs` makes of them.
spec fn applies(checklist: Checklist, job: Job) -> Bool {
  checklist.scope == :every_job or [job.work, job.site].has(checklist.id)
}

pub spec fn is_fully_documented(supplier: Supplier, checklists: [Checklist], job: Job) -> Bool {
  every checklist in checklists {
    if applies(checklist, job) {
      every need in checklist.needs {
        every day in job.span.first..=job.span.last { is_documented(supplier, need, day) }
      }
    }
  }
}

spec fn has_unexcused_gap(supplier: Supplier, checklists: [Checklist], job: Job) -> Bool {
  any checklist in checklists {
    applies(checklist, job) and any need in checklist.needs {
      any day in job.span.first..=job.span.last {
        not is_documented(supplier, need, day) and not is_excused(supplier, need, day)
      }
    }
  }
}

// On that day, one of the job's needs has neither a sufficient document nor a waiver.
pub spec fn is_blocked_on(supplier: Supplier, checklists: [Checklist], job: Job, day: Int) -> Bool {
  any checklist in checklists {
    applies(checklist, job) and any need in checklist.needs {
      not is_documented(supplier, need, day) and not is_excused(supplier, need, day)
    }
  }
}

// There's one finding for each need, in the same order, and each is that need's timeline.
spec fn are_findings_of(
  findings: [Finding],
  supplier: Supplier,
  needed: [Need],
  span: Span,
) -> Bool {
  findings.map(it => it.need) == needed
    and every finding in findings { is_timeline(finding, supplier, span) }
}

// The stretches run from the span's first day to its last, and each is true of its own days.
spec fn is_timeline(finding: Finding, supplier: Supplier, span: Span) -> Bool {
  finding.stretches.first()?.span.first == span.first
    and finding.stretches.last()?.span.last == span.last
    and are_in_order(finding.stretches)
    and every stretch in finding.stretches { is_true_to(stretch, supplier, finding.need) }
}

pub fn assess(supplier: Supplier, checklists: [Checklist], job: Job) -> Assessment {
  claim identical(result.supplier, supplier)
  claim (result.verdict == :cleared) == is_fully_documented(supplier, checklists, job)
  claim (result.verdict == :blocked) == has_unexcused_gap(supplier, checklists, job)
  claim are_findings_of(result.findings, supplier, job.needs(checklists), job.span)

  // Nobody is blocked, or said to rely on a waiver, without a stretch to show for it.
  claim if result.verdict != :cleared { has_verdict(result.findings, result.verdict) }

  findings = examine_all(supplier, job.needs(checklists), job.span)
  Assessment { supplier, verdict: worst_verdict(findings), findings }
}

pub fn examine_all(supplier: Supplier, needed: [Need], span: Span) -> List<Finding> {
  claim are_findings_of(result, supplier, needed, span)
  claim every verdict: Verdict {
    has_verdict(result, verdict) == any need in needed {
      any day in span.first..=span.last { verdict_on(supplier, need, day) == verdict }
    }
  }

  needed.map(need => examine(supplier, need, span))
}

fn examine(supplier: Supplier, need: Need, span: Span) -> Finding {
  claim result.need == need and is_timeline(result, supplier, span)
  claim every verdict: Verdict {
    result.has(verdict)
      == any day in span.first..=span.last { verdict_on(supplier, need, day) == verdict }
  }

  Finding { need, stretches: coverage.stretches(supplier, need, span) }
}

fn worst_verdict(findings: [Finding]) -> Verdict {
  if has_verdict(findings, :blocked) { return :blocked }
  if has_verdict(findings, :waived) { :waived } else { :cleared }
}

fn has_verdict(findings: [Finding], verdict: Verdict) -> Bool {
  findings.any(finding => finding.has(verdict))
}

// Assesses each supplier that does the job's kind of work, wherever it usually works.
pub fn assess_all(suppliers: [Supplier], checklists: [Checklist], job: Job) -> List<Assessment> {
  claim result.map(it => it.supplier) == suppliers.filter(it => it.checklists.has(job.work))
  claim every one in result {
    (one.verdict == :cleared) == is_fully_documented(one.supplier, checklists, job)
      and (one.verdict == :blocked) == has_unexcused_gap(one.supplier, checklists, job)
  }

  claim every one in result {
    are_findings_of(one.findings, one.supplier, job.needs(checklists), job.span)
  }

  suppliers.filter(it => it.checklists.has(job.work)).map(it => assess(it, checklists, job))
}
