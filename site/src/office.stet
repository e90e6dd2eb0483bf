// The office's register, which is saved in the browser. Staff change it by `make`, and by undo and
// redo. All three write it by `save`.
import router
import storage
import extra/undo
import widgets/dialog
import widgets/toasts
import ./calendar
import ./rules/booking_rules
import ./rules/bookings
import ./rules/changes { Change }
import ./rules/losses { is_stale }
import ./rules/reader
import ./rules/refusals { Attempt, Refusal, not_saved }
import ./rules/register { Register }
import ./rules/sample
import ./unreadable { Unread }

const storage_key = "register"

// This area outlasts a browser that crashes just after a save.
live saved = storage.slot(
  storage_key,
  sample.as_of(calendar.opened_on),
  from_text: reader.parse,
  area: :unsent,
  shows_notice: false,
  on.outside_change: forget_history(),
)

var history = undo.History<Register>.new(max_steps: 50)

pub live book = @saved.value
pub live kinds_of_work = @book.checklists_for(:work)
pub live sites = @book.checklists_for(:site)
pub live watched = bookings.watch(@book.bookings, @book.suppliers, @book.checklists, calendar.today)
pub live can_undo = @history.can_undo()
pub live can_redo = @history.can_redo()
pub live has_save_failed = @saved.has_failed
pub live is_unreadable = @saved.is_unreadable

live leaving = router.hold_before_leaving(@has_save_failed, "Leave without saving?")

// Only a reload or a closed tab loses unsaved changes, and the browser asks about those itself.
task allow_other_screens {
  run while @leaving.is_held

  @leaving.go_on()
}

pub fn saved_text() -> Text { Storage.get(:unsent, storage_key) else "" }

// The slot may be behind storage for two reasons. A tab that was frozen may not have heard of
// another's save, so this comes before each decision that goes by what's saved. And the slot isn't
// told when unreadable.stet takes text out of its place, so this comes after that.
fn catch_up() { @saved.read_again() }

// Saves what `update` makes of the newest register, and returns that one as it was.
fn save(update: pure fn(Register) -> Register fails Refusal) -> Register {
  catch_up()
  if @is_unreadable { save_over_unreadable(update) } else { save_over_register(update) }
}

// `change` runs the update again if another tab saves meanwhile.
fn save_over_register(update: pure fn(Register) -> Register fails Refusal) -> Register {
  @saved.change(newest => {
    next = update(newest)
    replace(edit newest, next)
  })
}

// The update is to what's on show in place of the text. That's the sample, or in a tab that was
// already open, the last register that it could read. It isn't saved, so `change` can't be used.
fn save_over_unreadable(update: pure fn(Register) -> Register fails Refusal) -> Register {
  stand_in = copy @book
  next = update(stand_in)
  unreadable.set_aside(storage_key, next)
  catch_up()
  @saved.set(next)
  stand_in
}

// Makes the change, and shows `news` with a button that undoes it. `seen` is the register as it was
// when the form or the question appeared.
pub fn make(change: Change, news: Str, seen: Register) {
  before = save(newest => {
    if is_stale(change, seen, newest) { fail Refusal.stale }
    changes.after(newest, change)
  })

  @history.record(before)
  if @has_save_failed { offer_undo(not_saved, :error) } else { offer_undo(news, :info) }
}

// The unreadable texts that would have to go for `other` to be saved.
pub fn texts_in_the_way(other: Register) -> List<Unread> {
  catch_up()
  unreadable.in_the_way(storage_key, other, @is_unreadable)
}

// Discards the texts, and then makes the change. A stale change is refused first, since nothing
// would bring the texts back.
pub fn make_in_place_of(texts: [Unread], change: Change, news: Str, seen: Register) {
  catch_up()
  if is_stale(change, seen, @book) { fail Refusal.stale }
  unreadable.discard(texts)

  // If the text in the register's place has gone, the sample now stands in. That differs from
  // `seen`, but by no change of anyone's.
  catch_up()
  make(change, news, @book)
}

// Asks first, since Undo doesn't outlast a reload.
pub action remove(change: Change, name: Text, detail: Text = "") {
  skip if running

  {
    // There's no use in asking about something that can't be deleted.
    booking_rules.check(@book, change)
    seen = copy @book
    if await dialog.confirm("Delete {name}?", detail, accept: "Delete", is_destructive: true) {
      make(change, "Deleted {name}.", seen)
    }
  } catch refusal {
    show_refusal(refusal, :deletion)
  }
}

// A form shows its refusal itself, beside what was typed.
pub fn show_refusal(refusal: Refusal, attempt: Attempt) {
  kind: toasts.Kind = if refusal == :no_room { :error } else { :info }
  toasts.show(refusals.words(refusal, attempt), kind: kind)
}

pub fn step_back() {
  var value = copy @book
  if @history.undo(edit value) { go_to(value, "Undone.") }
}

pub fn step_forward() {
  var value = copy @book
  if @history.redo(edit value) { go_to(value, "Redone.") }
}

// Undo and redo put back a whole register, which would erase a save that this tab hasn't shown.
fn go_to(value: Register, news: Str) {
  offer_undo.stop()
  shown = copy @book
  _ = save(newest => {
    if newest != shown { fail Refusal.stale }
    value
  }) catch refusal {
    forget_history()
    show_refusal(refusal, :undo_or_redo)
    return
  }

  if @has_save_failed {
    toasts.show(not_saved, kind: :error)
  } else {
    toasts.show(news, duration: 2s)
  }
}

// Only the latest change has a toast, so its button can't undo some other change.
action offer_undo(news: Text, kind: toasts.Kind) {
  restart if running

  if await toasts.show_with_button(news, "Undo", kind) { step_back() }
}

// Undoing past another tab's change would erase that tab's work.
fn forget_history() {
  @history.clear()
  offer_undo.stop()
}
