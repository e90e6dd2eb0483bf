// The office's register, which is saved in the browser.
import storage
import ./calendar
import ./rules/register { Register }
import ./rules/sample

// This area outlasts a browser that crashes just after a save.
live saved =
  storage.slot("register", sample.as_of(calendar.today), from_text: Register.parse, area: :unsent)

pub live book = @saved.value
pub live kinds_of_work = @book.checklists_for(:work)
pub live sites = @book.checklists_for(:site)
