// Staff use two tabs at random. After each step, both tabs' messages are compared with a model that
// knows only which job each one's box was last ticked for.
import random
import test_tabs { BrowserTab, css, open_tab, role, wait }
import ./message_helpers { draft_on_show }
import ./page_helpers { delete, replace_from_menu, saved_json }
import ./rules/letters
import ./rules/reader
import ./rules/register { Register }
import ./rules/reminders

with test_tabs

type Step =
  | press_box
  | choose_work(Id)
  | choose_site(Id)
  | type_start(Text)
  | type_end(Text)
  | choose_square(is_last: Bool)
  | rename_and_change_needs(Id)
  | delete(Id)
  | undo
  | load_sample
  | reload
  | reload_tomorrow
  | switch_tabs
  | open_new_tab

// There are few choices, so that a tab often comes back to a job that it has ticked.
fn draw_step(edit rng: random.Rng) -> Step {
  is_heads = rng.below(2) == 0
  match rng.below(17) {
    0 => :choose_work(if is_heads { "roofing" } else { "catering" })
    1 => :choose_site(if is_heads { "lab" } else { "school" })
    2 => :type_start(if is_heads { "2027-03-15" } else { "2027-03-26" })
    3 | 4 => :type_end(if is_heads { "2027-03-26" } else { "2027-03-27" })
    5 => :type_end(if is_heads { "" } else { "2027-03-15" })
    6 => :choose_square(is_heads)
    7 => :rename_and_change_needs(if is_heads { "roofing" } else { "lab" })
    8 => :delete(if is_heads { "roofing" } else { "lab" })
    9 => if is_heads { :undo } else { :load_sample }
    10 => :reload
    11 => :reload_tomorrow
    12 => :switch_tabs
    13 => :open_new_tab
    else => :press_box
  }
}

data Desk { tab: BrowserTab, ticked: Job? = none }

// A step takes too long for the 200 runs that a test with parameters would get.
test "the messages have a job just while it's the one last ticked in their tab" {
  set_time_limit(480s)
  var rng = random.new(each(0..8))

  // Most steps only matter once something is ticked.
  play([Step.press_box] + List.filled_by(25, _ => draw_step(edit rng)))
}

test "ticking another job forgets the one before, and so does unticking" {
  set_time_limit(120s)
  play([
    :press_box, :choose_site("school"), :press_box, :choose_site("lab"), :choose_site("school"),
  ])
  play([:press_box, :press_box, :choose_work("catering"), :choose_work("roofing")])
}

test "a tick is remembered while there's no job, or another tab has deleted its work" {
  set_time_limit(120s)
  play([:press_box, :type_start(""), :reload, :type_start("2027-03-26"), :type_start("2027-03-15")])
  play([:press_box, :switch_tabs, :delete("roofing"), :undo, :rename_and_change_needs("roofing")])
}

fn play(steps: [Step]) {
  var here = Desk { tab: open_tab("/messages") }, there = Desk { tab: open_tab("/messages") }

  // This saves the register, so that the model can read it.
  take_step(edit here, :load_sample)
  for step in steps {
    if step == :switch_tabs { (here, there) = (there, here) }
    take_step(edit here, step)
    expect_messages(here)
    expect_messages(there)
  }

  here.tab.close()
  there.tab.close()
}

// Each step starts and ends on Messages.
fn take_step(edit desk: Desk, step: Step) {
  tab = desk.tab
  match step {
    :press_box => if job_on_show(tab) is some(shown) {
      tab.click(role(:checkbox))
      desk.ticked = if desk.ticked == shown { none } else { shown }
    }
    :choose_work(id) => choose(tab, "Kind of work", id)
    :choose_site(id) => choose(tab, "Site", id)
    :type_start(date) => fill(tab, "Job starts", date)
    :type_end(date) => fill(tab, "Job ends", date)
    :choose_square(is_last) => {
      tab.click("Overview")
      cell = if is_last { "tr:last-child > :last-child" } else { "tr:first-child > :nth-child(2)" }
      if tab.count(css(".square")) > 0 { tab.click(css("{cell} .square")) }
    }
    :rename_and_change_needs(id) => if name_of(tab, id) is some(name) {
      tab.click("Requirements")
      tab.click("Edit {name}")
      tab.type("Name", "New {name}")
      tab.click(role(:checkbox, "Background check"))
      tab.click("Save")
    }
    :delete(id) => if name_of(tab, id) is some(name) {
      tab.click("Requirements")
      delete(tab, "Delete {name}")
    }
    :undo => tab.press("ctrl+z")
    :load_sample => replace_from_menu(tab, "Load the sample")
    :reload | :reload_tomorrow => {
      was_ticked = is_box_ticked(tab)
      if step == :reload_tomorrow { wait(24h) }
      tab.reload()
      expect is_box_ticked(tab) == was_ticked
    }
    :switch_tabs => {}
    :open_new_tab => {
      tab.close()
      desk = Desk { tab: open_tab("/") }
    }
  }

  desk.tab.click("Messages")
}

// The words are the rules' business. This checks which job the page gives them.
fn expect_messages(desk: Desk) {
  tab = desk.tab

  // These are read before leaving the screen, since coming back would draw it afresh.
  (is_ticked, listed, draft) =
    (is_box_ticked(tab), tab.texts(css("[role=tab] .name")), draft_on_show(tab))
  included = if desk.ticked is some(ticked) and job_on_show(tab) == ticked {
    desk.ticked
  } else {
    none
  }

  (book, today) = (saved_register(tab), time.date(Clock.now()).day_number())
  due = reminders.for_all(
    book.suppliers,
    book.checklists,
    book.bookings,
    reminders.days_ahead(today, 30),
    included,
  ).sorted_by(it => it.supplier.name)
  expect is_ticked == (included is not none)
  expect listed == due.map(it => it.supplier.name)
  expect draft == letters.write(due[0], book, today).body
}

fn is_box_ticked(tab: BrowserTab) -> Bool {
  tab.is_visible(role(:checkbox)) and tab.is_checked(role(:checkbox))
}

// Reads the job from the job check's fields.
fn job_on_show(tab: BrowserTab) -> Job? {
  tab.click("Job check")
  fields = ["Kind of work", "Site", "Job starts", "Job ends"].map(label => tab.value(label))
  tab.click("Messages")
  days = try Span.between(try Date.parse(fields[2]), try Date.parse(fields[3]))
  Job { work: fields[0], site: fields[1], span: days }
}

fn fill(tab: BrowserTab, label: Str, text: Str) {
  tab.click("Job check")
  tab.type(label, text)
}

fn choose(tab: BrowserTab, label: Str, id: Str) {
  if name_of(tab, id) is some(name) { fill(tab, label, name) }
}

// Returns none if that work or site has been deleted.
fn name_of(tab: BrowserTab, id: Str) -> Text? {
  saved_register(tab).checklists.first_where(it => it.id == id)?.name
}

fn saved_register(tab: BrowserTab) -> Register {
  reader.parse(saved_json(tab)) else panic("the register can't be read")
}
