// Writes a division back into the text that it came from.

part proofs/spacing

import ./letters { Letter, has_room_for_spaces, is_division }
import ./limits { fits_in_memory }

// The bytes of the text from `from` on, with a space before each one that's at one of the offsets.
pub spec fn spaced(text: [u8], offsets: [Size], from: Int) -> [u8] {
  decreases text.size - from

  if from < 0 or from >= text.size or not fits_in_memory(text) { return [] }
  (if offsets.has(from) { [' ', text[from]] } else { [text[from]] })
    + spaced(text, offsets, from + 1)
}

// The offsets are inside the text, and each is above the one before.
pub spec fn are_rising(text: [u8], offsets: [Size]) -> Bool {
  every j, offset in offsets {
    offset < text.size and every i in 0..j { offsets[i] < offset }
  }
}

// The offsets are just those of the spaces that these ends call for. Unless punctuation is
// spaced, a word only gets one where it could have gone on. None goes in a kept part.
pub spec fn are_spaces_of(
  offsets: [Size],
  letters: [Letter],
  ends: [Bool],
  space_punctuation: Bool,
) -> Bool {
  ends.size <= letters.size and every offset: Size {
    offsets.has(offset) == any at in 0..ends.size {
      ends[at]
        and letters[at].space_at == offset
        and not letters[at].is_kept
        and (space_punctuation or letters[at].gap.may_go_on)
    }
  }
}

// Returns the bytes of the text before which this division puts a space.
pub fn space_offsets(letters: [Letter], ends: [Bool], space_punctuation: Bool) -> List<Size> {
  require ends.size == letters.size
  claim are_spaces_of(result, letters, ends, space_punctuation)
  claim every text: Text {
    if has_room_for_spaces(text, letters) { are_rising(text, result) }
  }

  var offsets = List<Size>()
  for at, letter in letters {
    if letter.is_kept or not letter.gap.may_go_on and not space_punctuation { continue }
    if ends[at] and letter.space_at is some(offset) { offsets.push(offset) }
  }

  offsets
}

// It's `internal` for the sake of callers' releases. If it were `pub`, each would have to prove its
// `proved require` again, and most of the package with it.
internal fn with_spaces(text: Str, offsets: [Size]) -> Text {
  proved require are_rising(text, offsets), every offset in offsets { text.is_boundary(offset) }
  claim result == spaced(text, offsets, 0)

  var written = "", done: Size = 0
  for at, offset in offsets {
    invariant written + spaced(text, offsets[at..], done) == spaced(text, offsets, 0)

    proof copies_up_to(text, offsets[at..], done, offset)
    proof passes_first_offset(text, offsets[at..])
    written.add(piece(text, done, offset))
    written.push(' ')
    done = offset
  }

  proof copies_up_to(text, offsets[offsets.size..], done, text.size)
  written.add(piece(text, done, text.size))
  written
}

fn piece(text: Str, from: Size, to: Size) -> Str {
  proved require from <= to, text.is_boundary(from), text.is_boundary(to)

  text.slice(from, to) else never
}
