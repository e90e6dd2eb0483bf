// How soon a document has to run out to count as about to expire.
import storage
import ./calendar
import ./rules/reminders

pub const choices: List<u8> = [14, 30, 60, 90]

live saved = storage.slot("notice-days", u8(30))

pub live days = @saved.value
pub live ahead = reminders.days_ahead(calendar.today, @days)

pub fn set_days(chosen: u8) { @saved.set(chosen) }
