// Compares text by how it looks, since what's pasted may have characters that can't be seen.
import unicode

pub fn is_blank(text: Str) -> Bool { as_drawn(text).is_empty() }

// Names are the same if they differ only in case, in spacing or in what draws nothing.
pub fn is_same_name(one: Str, other: Str) -> Bool {
  unicode.name_key(as_drawn(one)) == unicode.name_key(as_drawn(other))
}

// A page draws two spaces as one, and none at either end.
fn as_drawn(text: Str) -> Text {
  var drawn = ""
  for character in text.chars {
    if is_space(character) {
      drawn.push(' ')
    } else if not draws_nothing(character) {
      drawn.push_char(character)
    }
  }

  drawn.words().list().join(" ")
}

// Unicode counts a Braille cell with no dots as a symbol.
fn is_space(character: Char) -> Bool { character.is_space() or character == '\u{2800}' }

// The last four mark a note or a picture in text that's copied from a document.
fn draws_nothing(character: Char) -> Bool {
  unicode.is_default_ignorable(character)
    or unicode.category(character) == :control
    or character is '\u{fff9}'..='\u{fffc}'
}
