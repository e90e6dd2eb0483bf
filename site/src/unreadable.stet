// Saved text that couldn't be read as a register. It may be all that's left of the office's
// records, so it's kept until staff agree to lose it.
import storage

pub data Unread { key key: Text, text: Text }

// A slot keeps such text under this key too, and under "….2" and so on if that's taken.
const first_key = "register.unread"

// This is no shorter than those, so a trial leaves room for one of them.
const trial_key = "register.trial-room"

pub var kept = read_kept()

live other_tabs = storage.watch(first_key, on.outside_change: look_again())

fn look_again() { @kept = read_kept() }

fn read_kept() -> List<Unread> {
  Storage.keys(:unsent).filter(it => it.starts_with(first_key)).filter_map(stored_under)
}

fn stored_under(key: Text) -> Unread? { Unread { key, text: try Storage.get(:unsent, key) } }

// Moves the text from the register's place, if that leaves room for a register of `size`. A slot
// would copy it, which takes twice the room.
pub fn set_aside(from: Str, size: Int) -> Bool {
  text = Storage.get(:unsent, from) else return true
  if not has_room(size) { return false }

  var key: Text = first_key, number = 1
  while Storage.get(:unsent, key) is not none {
    number += 1
    key = "{first_key}.{number}"
  }

  _ = Storage.set(:unsent, from, none)
  is_moved = Storage.set(:unsent, key, text)
  if not is_moved { _ = Storage.set(:unsent, from, text) }
  look_again()
  is_moved
}

// The fewest texts that have to go before storage will take `growth` more, counting any that's
// still under `register_key`. There are none if it fits already, or wouldn't fit without them all.
pub fn in_the_way(growth: Int, register_key: Text?) -> List<Unread> {
  var texts = read_kept()
  if register_key is some(key) and stored_under(key) is some(one) { texts.push(one) }
  if texts.is_empty() or has_room(growth) { return [] }

  // A browser that refuses every write would still let them be removed.
  if not texts.all(it => Storage.set(:unsent, it.key, it.text)) { return [] }

  texts.sort_by(it => -it.text.utf16_size())
  for count in 1..=texts.size {
    if has_room(growth - texts[..count].sum(it => it.text.utf16_size())) { return texts[..count] }
  }

  []
}

// A browser doesn't say how much is left, so this tries. It counts in UTF-16 units.
fn has_room(size: Int) -> Bool {
  if size <= 0 { return true }
  fits = Storage.set(:unsent, trial_key, " ".repeat(size))
  _ = Storage.set(:unsent, trial_key, none)
  fits
}

// Returns false, and discards nothing, if any of them has changed since it was read.
pub fn discard(texts: [Unread]) -> Bool {
  are_as_read = texts.all(it => stored_under(it.key) == it)
  if are_as_read {
    for one in texts { _ = Storage.set(:unsent, one.key, none) }
  }

  look_again()
  are_as_read
}
