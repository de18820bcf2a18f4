// Reads a text as the letters of its words, and the gaps between them. Digits count as letters.

import unicode

// What follows a letter, and whether a word may end there or go on past it.
pub table Gap | may_end: Bool | may_go_on: Bool {
  // The next letter is part of the same visible character, as in the two that "ß" folds to.
  inside      | false         | true
  plain       | true          | true
  space       | true          | false
  // Punctuation, a symbol or the end of the text.
  stop        | true          | false
}

pub fn Gap.allows(self, ends_word: Bool) -> Bool {
  if ends_word { @may_end } else { @may_go_on }
}

pub data Letter {
  // The letter with its case folded, as words are looked up.
  key: Char,
  gap: Gap,
  // The byte of the text before which a space goes, if a word ends here and needs one.
  space_at: Size?,
}

type Kind = letter | space | symbol

// One visible character of a word, which is text[start..end].
data Glyph { start: Size, end: Size, shape: Str }

pub fn letters_of(text: Str) -> List<Letter> {
  glyphs = glyphs_of(text)
  var letters = List<Letter>()
  for at, glyph in glyphs {
    (gap, space_at) = gap_after(text, glyphs, at)
    var keys = unicode.name_key(glyph.shape).char_list()
    last = keys.pop() else panic("a letter folds to at least one letter")
    for key in keys { letters.push(Letter { key, gap: :inside, space_at: none }) }
    letters.push(Letter { key: last, gap, space_at })
  }

  letters
}

fn glyphs_of(text: Str) -> List<Glyph> {
  var glyphs = List<Glyph>(), start: Size = 0
  for shape in unicode.graphemes(text) {
    end = start + shape.size
    if kind_of(shape) is :letter { glyphs.push(Glyph { start, end, shape }) }
    start = end
  }

  glyphs
}

fn kind_of(shape: Str) -> Kind {
  var rest = shape
  first = rest.next_char() else panic("a grapheme isn't empty")

  // A few letters join whatever follows them into one grapheme, even a space.
  if first.is_space() or rest.next_back() is some(last) and last.is_space() { return :space }
  if unicode.is_letter(first) or unicode.is_digit(first) { :letter } else { :symbol }
}

// Returns the gap after glyphs[at], and where it takes a space.
fn gap_after(text: Str, glyphs: [Glyph], at: Size) -> (Gap, Size?) {
  next = glyphs.get(at + 1) else return (:stop, none)
  between = text.slice(glyphs[at].end, next.start) else panic("glyphs are in the text's order")
  if between.is_empty() { return (:plain, next.start) }
  (if unicode.trim(between).is_empty() { :space } else { :stop }, none)
}
