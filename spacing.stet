// Writes a division back into the text that it came from.

import ./letters { Letter }

// Returns the bytes of the text before which this division puts a space.
pub fn space_offsets(letters: [Letter], ends: [Bool]) -> List<Size> {
  require ends.size == letters.size

  var offsets = List<Size>()
  for at, letter in letters {
    if ends[at] and letter.space_at is some(offset) { offsets.push(offset) }
  }

  offsets
}

pub fn with_spaces(text: Str, offsets: [Size]) -> Text {
  var spaced = "", done: Size = 0
  for offset in offsets {
    spaced.add(piece(text, done, offset))
    spaced.push(' ')
    done = offset
  }

  spaced.add(piece(text, done, text.size))
  spaced
}

fn piece(text: Str, from: Size, to: Size) -> Str {
  text.slice(from, to) else panic("spaces go between characters, from left to right")
}
