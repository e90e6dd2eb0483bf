// Saved text that couldn't be read as a register. It may be all that's left of the office's
// records, so it's kept until staff agree to lose it.
import storage

pub data Unread { key key: Text, text: Text }

// A slot keeps such text under this key too, and under "….2" and so on if that's taken.
const first_key = "register.unread"

pub var kept = read_kept()

live other_tabs = storage.watch(first_key, on.outside_change: look_again())

pub fn look_again() { @kept = read_kept() }

fn read_kept() -> List<Unread> {
  Storage.keys(:unsent).filter(it => it.starts_with(first_key)).filter_map(stored_under)
}

fn stored_under(key: Text) -> Unread? { Unread { key, text: try Storage.get(:unsent, key) } }

// Returns false, and discards nothing, if any of them has changed since it was read.
pub fn discard(texts: [Unread]) -> Bool {
  are_as_read = texts.all(it => stored_under(it.key) == it)
  if are_as_read {
    for one in texts { _ = Storage.set(:unsent, one.key, none) }
  }

  look_again()
  are_as_read
}
