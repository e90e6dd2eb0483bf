// The fields for the proposed job's dates.
import ../proposal

pub view JobDates() {
  <label>
    "Job starts" <input type="date" value={proposal.first} on.input={proposal.set_first(value)}/>
  </label>
  <label>
    "Job ends" <input type="date" value={proposal.last} on.input={proposal.set_last(value)}/>
  </label>
}

// Stands in for the results while the dates don't make a span.
pub view DatesProblem() {
  <p class="alert warning" role="status">
    if proposal.first is none or proposal.last is none {
      "Give the job a first and a last day."
    } else {
      "The job ends before it starts."
    }
  </p>
}
