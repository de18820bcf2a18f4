// Finds the visible characters that a text's words are made of.

import unicode
import ./limits { fits_in_memory }

// A combining character is an accent, a vowel sign or the like.
pub type Kind = small | capital | caseless | digit | combining | space | symbol

// One visible character of a word, with any combining ones that follow it. It's text[start..end].
pub data Glyph { start: Size, end: Size, kind: Kind }

// Whether this byte is where one visible character ends and the next begins, or an end of the text.
// The characters are Unicode's graphemes, counted off from the start.
pub spec fn is_between_characters(text: Str, offset: Int) -> Bool {
  decreases offset
  claim if result { text.bytes.is_boundary(offset) }

  if not fits_in_memory(text) or not text.bytes.is_boundary(offset) { return false }
  offset == 0 or any start in 0..offset {
    is_between_characters(text, start)
      and offset == start + unicode.first_grapheme_size(text.last_bytes(text.size - start))
  }
}

// The glyphs are whole characters in the text's order, and none starts with a space.
pub spec fn are_in(text: Str, glyphs: [Glyph]) -> Bool {
  (every glyph in glyphs {
    glyph.start < glyph.end <= text.size
      and text[glyph.start] != ' '
      and is_between_characters(text, glyph.start)
      and is_between_characters(text, glyph.end)
  }) and every at in 1..glyphs.size { glyphs[at - 1].end <= glyphs[at].start }
}

pub fn glyphs_of(text: Str) -> List<Glyph> {
  claim are_in(text, result)

  var glyphs = List<Glyph>(), start: Size = 0
  while start < text.size {
    decreases text.size - start
    invariant is_between_characters(text, start)  // Each pass takes one whole character.
    invariant are_in(text, glyphs) and every glyph in glyphs { glyph.end <= start }

    shape = character_at(text, start)
    end = start + shape.size
    kind = kind_of(shape)
    if kind is :small | :capital | :caseless | :digit { glyphs.push(Glyph { start, end, kind }) }

    // Some combining characters, such as Burmese vowel signs, aren't in their letter's grapheme.
    if kind is :combining and glyphs.last()?.end == start { glyphs[glyphs.size - 1].end = end }
    start = end
  }

  glyphs
}

// Returns the visible character that begins at this byte.
//
// It's `internal` for the sake of callers' releases. If it were `pub`, each would have to prove its
// `proved require` again, and most of the package with it.
internal fn character_at(text: Str, start: Size) -> Str {
  proved require start < text.size and is_between_characters(text, start)
  claim result.size > 0 and is_between_characters(text, start + result.size)
  claim result == text.bytes[start..start + result.size]

  character = unicode.first_graphemes(text.last_bytes(text.size - start), 1)

  // Without this, `stet add` warns users that each loop over characters may not end.
  if character.size == 0 { never }
  character
}

fn kind_of(shape: Str) -> Kind {
  proved require shape.size > 0
  claim result is :space or shape[0] != ' '

  var rest = shape
  first = rest.next_char() else never

  // A few letters join whatever follows them into one grapheme, even a space.
  if first.is_space() or rest.next_back() is some(last) and last.is_space() { return :space }
  match unicode.category(first) {
    :lowercase_letter => :small
    :uppercase_letter | :titlecase_letter => :capital
    :modifier_letter | :other_letter | :letter_number => :caseless
    :decimal_number => :digit
    :nonspacing_mark | :spacing_mark | :enclosing_mark => :combining
    else => :symbol
  }
}

// It's `internal` for the sake of callers' releases. If it were `pub`, each would have to prove its
// `proved require` again, and most of the package with it.
internal fn text_between(text: Str, left: Glyph, right: Glyph) -> Str {
  proved require left.end <= right.start, text.is_boundary(left.end), text.is_boundary(right.start)

  text.slice(left.end, right.start) else never
}
