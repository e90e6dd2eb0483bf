// What a message says of amounts that are too small, which may lie outside the days of its gaps.
import ./coverage
import ./gaps { Gap, is_most_held }
import ./money { Amount }
import ./needs { Need }
import ./spans { Span }
import ./suppliers { Supplier }

// The most that's in force on the day that cover starts after the gap, if that's too little.
pub fn small_next_policy(gap: Gap, supplier: Supplier) -> Amount? {
  :starts_late(day) | :lapse(_, day) = gap.cause else return none
  largest = try coverage.standing_on(supplier, gap.need, day).document
  if largest.amount < gap.need.minimum { largest.amount } else { none }
}

// Of the runs of days on which `held` is the most in force, returns those that have a gap's day.
pub fn runs_through(found: [Gap], held: Amount, supplier: Supplier, need: Need) -> List<Span> {
  claim every run in result { is_whole_run(run, held, supplier, need) }
  claim are_apart(result)

  // No day of a gap is left out, and no run is given without one.
  claim every gap in found {
    every day in gap.span.first..=gap.span.last {
      if is_most_held(held, supplier, need, day) { result.any(run => run.has(day)) }
    }
  }

  claim every run in result {
    any gap in found {
      max(run.first, gap.span.first) <= min(run.last, gap.span.last)
    }
  }

  all_runs(held, supplier, need).filter(run => found.any(gap => gap.span.overlaps(run)))
}

// The amount is the most in force on each day of the run, and isn't on the day before or after it.
spec fn is_whole_run(run: Span, held: Amount, supplier: Supplier, need: Need) -> Bool {
  not is_most_held(held, supplier, need, run.first - 1)
    and not is_most_held(held, supplier, need, run.last + 1)
    and every day in run.first..=run.last { is_most_held(held, supplier, need, day) }
}

// They're in order, with at least a day between any two.
spec fn are_apart(runs: [Span]) -> Bool {
  every later in 0..runs.size {
    every earlier in 0..later { runs[earlier].last + 1 < runs[later].first }
  }
}

fn all_runs(held: Amount, supplier: Supplier, need: Need) -> List<Span> {
  claim every day: Int {
    result.any(run => run.has(day)) == is_most_held(held, supplier, need, day)
  }

  claim are_apart(result)

  timeline = coverage.stretches(supplier, need, spans.all_time)
  var runs = List<Span>()
  for at, stretch in timeline {
    invariant every run in runs {
      every later in at..timeline.size { run.last < timeline[later].span.first }
    }

    invariant every done in timeline[..at] {
      if done.standing.document?.amount == held {
        runs.any(run => run.first <= done.span.first and done.span.last <= run.last)
      }
    }

    if stretch.standing.document?.amount != held { continue }

    // A renewal or a waiver ends a stretch, but not a run.
    if runs.last() is some(run) and run.last + 1 == stretch.span.first {
      runs[runs.size - 1] = Span { first: run.first, last: stretch.span.last }
    } else {
      runs.push(stretch.span)
    }
  }

  runs
}
