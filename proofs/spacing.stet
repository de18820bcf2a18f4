// The lemmas that the proofs about inserted spaces use. Every real text `fits_in_memory`, but a
// caller's release needs telling, as limits.stet explains.

part of spacing

proof fn copies_up_to(text: [u8], offsets: [Size], from: Int, to: Int) {
  require fits_in_memory(text), 0 <= from <= to <= text.size
  require every offset in offsets { offset >= to }
  decreases to - from
  claim spaced(text, offsets, from) == text[from..to] + spaced(text, offsets, to)

  if from < to { copies_up_to(text, offsets, from + 1, to) }
}

proof fn passes_first_offset(text: [u8], offsets: [Size]) {
  require fits_in_memory(text), offsets.size > 0, are_rising(text, offsets)
  claim spaced(text, offsets, offsets[0]) == [' '] + spaced(text, offsets[1..], offsets[0])
}

// Nothing but spaces is added, and nothing is lost or moved.
pub proof fn only_adds_spaces(text: [u8], offsets: [Size], from: Int) {
  require fits_in_memory(text), 0 <= from <= text.size
  decreases text.size - from
  claim spaced(text, offsets, from).filter(byte => byte != ' ')
    == text[from..].filter(byte => byte != ' ')

  if from < text.size { only_adds_spaces(text, offsets, from + 1) }
}

// Two divisions that differ are written differently.
pub proof fn ends_show(
  text: Str,
  letters: [Letter],
  a: [Bool],
  a_offsets: [Size],
  b: [Bool],
  b_offsets: [Size],
  space_punctuation: Bool,
) {
  require fits_in_memory(text)
  require has_room_for_spaces(text, letters), is_division(letters, a), is_division(letters, b)
  require are_spaces_of(a_offsets, letters, a, space_punctuation)
  require are_spaces_of(b_offsets, letters, b, space_punctuation)
  claim if spaced(text, a_offsets, 0) == spaced(text, b_offsets, 0) { a == b }

  if spaced(text, a_offsets, 0) == spaced(text, b_offsets, 0) {
    prove every at, letter in letters {
      if letter.gap.may_go_on and letter.space_at is some(offset) {
        a_offsets.has(offset) == a[at] and b_offsets.has(offset) == b[at]
      }
    }

    offsets_show(text, a_offsets, b_offsets, 0)
  }
}

proof fn offsets_show(text: [u8], a: [Size], b: [Size], from: Int) {
  require fits_in_memory(text), 0 <= from <= text.size
  require spaced(text, a, from) == spaced(text, b, from)
  require every at in 0..text.size { a.has(at) == b.has(at) or text[at] != ' ' }
  decreases text.size - from
  claim every at in from..text.size { a.has(at) == b.has(at) }

  if from < text.size { offsets_show(text, a, b, from + 1) }
}
