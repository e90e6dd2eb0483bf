// The fields for the proposed job's dates.
import time { Date }
import ../proposal

pub view JobDates() {
  <DateField label="Job starts" start={proposal.first} on.enter={proposal.set_first(value)}/>
  <DateField label="Job ends" start={proposal.last} on.enter={proposal.set_last(value)}/>
}

// A handler's `value` skips an entry such as April 31, whereas a tied var turns to none.
view DateField(label: Str, start: Date?, on.enter: Date?) {
  var date = start

  <label>{label} <input type="date" value={edit @date} on.input={on.enter(@date)}/></label>
}

// Stands in for the results while the dates don't make a span.
pub view DatesProblem() {
  <p class="alert warning" role="status">
    if proposal.first is none or proposal.last is none {
      "Give the job a first and a last day."
    } else {
      "The job ends before it starts."
    }
  </p>
}
