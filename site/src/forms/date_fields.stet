// The dates of a document, a waiver or a booking.
import time { Date }

pub view DateFields(edit first: Date?, edit last: Date?) {
  <div class="pair">
    <label>"First day" <input type="date" value={edit @first}/></label>
    <label>"Last day" <input type="date" value={edit @last}/></label>
  </div>
}
