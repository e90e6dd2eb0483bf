// Saved text that couldn't be read as a register. It may be all that's left of the office's
// records, so it's kept until staff agree to lose it. It takes up the browser's storage, so this
// also works out whether a register fits beside it.
import json
import storage
import ./rules/refusals { Refusal }
import ./rules/register { Register }

pub data Unread { key key: Text, text: Text }

// A slot keeps such text under this key too, and under "….2" and so on if that's taken.
const first_key = "register.unread"

// This is no shorter than those, so a trial leaves room for one of them.
const trial_key = "register.trial-room"

pub var kept = read_kept()

live other_tabs = storage.watch(first_key, on.outside_change: look_again())

fn look_again() { @kept = read_kept() }

fn read_kept() -> List<Unread> {
  Storage.keys(:unsent).filter(it => it.starts_with(first_key)).filter_map(stored_under)
}

fn stored_under(key: Text) -> Unread? { Unread { key, text: try Storage.get(:unsent, key) } }

// Moves the unreadable text out of `place`, where the register is saved, or fails if `next`
// wouldn't then fit there. A slot would copy the text, which takes twice the room.
pub fn set_aside(place: Str, next: Register) {
  text = Storage.get(:unsent, place) else return
  if not has_room(size_of(next)) { fail Refusal.no_room }

  var key: Text = first_key, number = 1
  while Storage.get(:unsent, key) is not none {
    number += 1
    key = "{first_key}.{number}"
  }

  _ = Storage.set(:unsent, place, none)
  is_moved = Storage.set(:unsent, key, text)
  if not is_moved { _ = Storage.set(:unsent, place, text) }
  look_again()
  if not is_moved { fail Refusal.no_room }
}

// The fewest texts that have to go before `next` can be saved in `place`. There are none if it fits
// already, or wouldn't fit without them all.
pub fn in_the_way(place: Text, next: Register, is_place_unreadable: Bool) -> List<Unread> {
  var texts = read_kept(), growth = size_of(next)

  // A register that's there gives up its room to the next, whereas unreadable text would be kept.
  if stored_under(place) is some(there) {
    if is_place_unreadable { texts.push(there) } else { growth -= there.size() }
  }

  if texts.is_empty() or has_room(growth) { return [] }

  // A browser that refuses every write would still let them be removed.
  if not texts.all(it => Storage.set(:unsent, it.key, it.text)) { return [] }

  texts.sort_by(it => -it.size())
  for count in 1..=texts.size {
    if has_room(growth - texts[..count].sum(it => it.size())) { return texts[..count] }
  }

  []
}

// A browser counts its storage in UTF-16 units.
fn size_of(book: Register) -> Int { json.encode(book).utf16_size() }

fn Unread.size(self) -> Int { @text.utf16_size() }

// A browser doesn't say how much is left, so this tries.
fn has_room(size: Int) -> Bool {
  if size <= 0 { return true }
  fits = Storage.set(:unsent, trial_key, " ".repeat(size))
  _ = Storage.set(:unsent, trial_key, none)
  fits
}

// Fails, and discards nothing, if any of them has changed since it was read.
pub fn discard(texts: [Unread]) {
  are_as_read = texts.all(it => stored_under(it.key) == it)
  if are_as_read {
    for one in texts { _ = Storage.set(:unsent, one.key, none) }
  }

  look_again()
  if not are_as_read { fail Refusal.stale }
}
