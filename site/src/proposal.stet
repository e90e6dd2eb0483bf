// The job that's being proposed. Each tab has its own, so that two jobs can be compared.
import json { Json }
import storage
import time { Date }
import ./calendar
import ./office
import ./rules/clearance { Job }
import ./rules/needs { Checklist, Id }
import ./rules/spans { Day, Span }

// `ticked` is the job that was last ticked for the messages. It's saved with the dates, so that a
// tick also stops the starting ones from moving on at tomorrow's reload.
data Entries { work: Id = "", site: Id = "", first: Date?, last: Date?, ticked: Job? = none }
Entries is Json

live entries = storage.slot("job", starting_entries(calendar.opened_on), area: :tab)

pub live work = chosen_from(office.kinds_of_work, @entries.value.work)
pub live site = chosen_from(office.sites, @entries.value.site)
pub live first = @entries.value.first
pub live last = @entries.value.last

pub live span: Span? = if @first is some(from) and @last is some(to) {
  Span.between(from, to)
} else {
  none
}

pub live job = job_of(@work, @site, @span)

// Staff may only be looking at `job`, so this is the only one that a supplier may be told of.
pub live ticked_job = if @job == @entries.value.ticked { @job } else { none }

pub fn set_work(id: Id) { @entries.change(it => it.work = id) }
pub fn set_site(id: Id) { @entries.change(it => it.site = id) }
pub fn set_first(date: Date?) { @entries.change(it => it.first = date) }
pub fn set_last(date: Date?) { @entries.change(it => it.last = date) }
pub fn set_ticked(chosen: Job?) { @entries.change(it => it.ticked = chosen) }

fn starting_entries(today: Day) -> Entries {
  Entries { first: Date.from_day_number(today + 14), last: Date.from_day_number(today + 25) }
}

// The first stands in until one is chosen, and if the chosen one is deleted.
fn chosen_from(checklists: [Checklist], id: Str) -> Id? {
  if checklists.any(it => it.id == id) { id } else { checklists.first()?.id }
}

fn job_of(work_id: Id?, site_id: Id?, days: Span?) -> Job? {
  Job { work: try work_id, site: try site_id, span: try days }
}
