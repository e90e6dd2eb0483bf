// A register that decides which suppliers may be used for which work at which site.
import calls { CallError }
import ./frame { Frame }
import ./parts/unreadable_texts
import ./screens/booking_list
import ./screens/job_check
import ./screens/messages
import ./screens/overview
import ./screens/requirements
import ./screens/supplier_file
import ./screens/supplier_list
import ./unreadable

// No unreadable text is discarded, on any screen, unless staff have agreed to lose that very text.
claim before unreadable.discard(given_up) {
  unreadable_texts.agrees_to_lose(texts: given_up) returned true
}

view NotFound(error: CallError) at else in Frame {
  <title>"Not found"</title>
  <h1>{error.message}</h1>
  <p><a href="/">"Check a job"</a></p>
}
