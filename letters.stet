// Reads a text as the letters of its words, and the gaps between them. Digits count as letters.

import unicode
import ./glyphs { Glyph, Kind, are_in, glyphs_of, is_between_characters, text_between }
import ./limits { max_letters, too_large }
import ./punctuation
import ./quotes { Quotation, quotations_in }

// Text that was extracted from a page often has these unseen inside its words.
const soft_hyphen = "\u{ad}"

// What follows a letter, and whether a word may end there or go on past it.
pub table Gap | may_end: Bool | may_go_on: Bool {
  // The next letter is part of the same visible character, as in the two that "ß" folds to.
  inside      | false         | true
  plain       | true          | true
  // A capital or a digit suggests that a word ends here.
  hint        | true          | true
  // Both sides are digits, which suggests that the word goes on.
  in_number   | true          | true
  // An apostrophe between two letters. It isn't part of the key, so "dont" is the word "don't".
  apostrophe  | true          | true
  // The same after a single s, where it may end a plural, as in "girls'".
  plural      | true          | true
  space       | true          | false
  // Punctuation, a symbol or the end of the text.
  stop        | true          | false
}

pub fn Gap.is_apostrophe(self) -> Bool { self is :apostrophe | :plural }

pub data Letter {
  // The letter with its case folded, as words are looked up.
  key: Char,
  gap: Gap,
  // The byte of the text before which a space goes, if a word ends here and needs one.
  space_at: Size?,
  // Whether that space would break a kept part. The gap stays as it is, since prices go by it.
  is_kept: Bool = false,
}

// Inside a kept part, a word ends only where it must.
pub fn Letter.may_end(self) -> Bool { @gap.may_end and not (@is_kept and @gap.may_go_on) }

pub fn Letter.allows(self, ends_word: Bool) -> Bool {
  if ends_word { @may_end() } else { @gap.may_go_on }
}

// Whether the letters are the same, apart from being kept.
pub spec fn Letter.is_like(self, other: Letter) -> Bool {
  @key == other.key and @gap == other.gap and @space_at == other.space_at
}

// What a word is looked up by.
pub spec fn key_of(word: [Letter]) -> [Char] { word.map(letter => letter.key) }

// The number of hints that a word runs across.
pub spec fn hints_in(word: [Letter]) -> Int {
  if word.size == 0 { 0 } else { word[..word.size - 1].count(letter => letter.gap is :hint) }
}

// A division is given by its `ends`, which say for each letter whether a word ends there. This is
// whether the first letters allow these.
pub spec fn is_allowed(letters: [Letter], ends: [Bool]) -> Bool {
  ends.size <= letters.size and every at, ends_word in ends { letters[at].allows(ends_word) }
}

pub spec fn is_division(letters: [Letter], ends: [Bool]) -> Bool {
  ends.size == letters.size and is_allowed(letters, ends)
}

// Each letter's space has the start of a visible character to itself. And wherever a word may
// either end or go on, an end shows, since it puts a space before something that isn't one.
pub spec fn has_room_for_spaces(text: Str, letters: [Letter]) -> Bool {
  (every letter in letters {
    if letter.space_at is some(offset) {
      offset < text.size and is_between_characters(text, offset)
    }
  })
    and (every letter in letters {
      if letter.gap.may_end and letter.gap.may_go_on {
        letter.space_at is some(offset) and text.get(offset) != ' '
      }
    })
    and spaces_rise(letters)
}

pub spec fn spaces_rise(letters: [Letter]) -> Bool {
  every j in 0..letters.size {
    every i in 0..j {
      if letters[i].space_at is some(earlier) and letters[j].space_at is some(later) {
        earlier < later
      }
    }
  }
}

pub fn letters_of(text: Str) -> List<Letter> {
  claim result.is_empty() or result[result.size - 1].gap is :stop
  claim has_room_for_spaces(text, result)
  claim result.size <= max_letters
  claim every letter in result { not letter.is_kept }

  glyphs = glyphs_of(text)
  quotations = quotations_in(text)
  var letters = List<Letter>()
  for at, glyph in glyphs {
    // The spaces so far are well placed, and none is past this glyph, so the next comes after them.
    invariant has_room_for_spaces(text, letters)
    invariant every letter in letters {
      if letter.space_at is some(offset) { at == glyphs.size or offset <= glyphs[at].start }
    }

    (gap, space_at) = gap_after(text, glyphs, at, quotations)
    shape = text.slice(glyph.start, glyph.end) else never
    var keys = unicode.name_key(shape).char_list()
    last = keys.pop() else folds_to_nothing()
    for key in keys { letters.push(Letter { key, gap: :inside, space_at: none }) }
    letters.push(Letter { key: last, gap, space_at })
  }

  if letters.size > max_letters { too_large() }
  letters
}

// No letter does, in Unicode's tables. test/every_character.stet tries them all.
pub fn folds_to_nothing() -> never { panic("a letter folds to at least one letter") }

// Returns the gap after glyphs[at], and where it takes a space.
fn gap_after(text: Str, glyphs: [Glyph], at: Size, quotations: [Quotation]) -> (Gap, Size?) {
  proved require at < glyphs.size and are_in(text, glyphs)
  claim if result.1 is some(offset) {
    glyphs[at].end <= offset <= glyphs[at + 1].start and is_between_characters(text, offset)
  }

  claim if result.0.may_go_on { result.1 == glyphs[at + 1].start }
  claim if at == glyphs.size - 1 { result.0 is :stop }

  next = glyphs.get(at + 1) else return (:stop, none)
  between = text_between(text, glyphs[at], next)
  if between == "'" or between == "’" {
    is_plural = ends_in_single_s(text.first_bytes(glyphs[at].end))
    return (if is_plural { :plural } else { :apostrophe }, next.start)
  }

  if not is_unseen(between) {
    if unicode.trim(between).is_empty() { return (:space, none) }
    return (:stop, punctuation.space_between(text, glyphs[at], next, quotations))
  }

  is_small_next = glyphs.get(at + 2) is some(third)
    and third.kind is :small
    and is_unseen(text_between(text, next, third))
  (gap_between(glyphs[at].kind, next.kind, is_small_next), next.start)
}

// Pairing the quotes changes no gap, and the search and the prices go by the gaps. Nor does it
// change the space between two glyphs, unless a quote stands there.
pub proof fn pairing_only_spaces_quotes(text: Str, at: Size) {
  require glyphs_of(text) returns _, quotations_in(text) returns _
  require at < glyphs_of(text).size

  spec glyphs = glyphs_of(text)
  spec paired = gap_after(text, glyphs, at, quotations_in(text))
  spec unpaired = gap_after(text, glyphs, at, [])

  claim paired.0 == unpaired.0
  claim paired.1 == unpaired.1
    or paired.0 is :stop and any i in glyphs[at].end..glyphs[at + 1].start { text[i] == '"' }
}

// This goes by the text as it's written, since other letters fold to s too.
fn ends_in_single_s(text: Str) -> Bool {
  text.last_bytes(1).equals_no_case_ascii("s") and not text.last_bytes(2).equals_no_case_ascii("ss")
}

// Two glyphs touch if this is all that stands between them.
fn is_unseen(between: Str) -> Bool { between.is_empty() or between == soft_hyphen }

// The gap between two glyphs that touch. The last column says that a small letter follows them.
table gap_between(left: Kind, right: Kind, is_small_next: Bool) -> Gap {
  :digit    | :digit   | _    => :in_number
  :digit    | _        | _    => :hint
  _         | :digit   | _    => :hint
  :small    | :capital | _    => :hint
  :caseless | :capital | _    => :hint
  // The last capital of a run starts the next word, as in "HTMLParser".
  :capital  | :capital | true => :hint
  _         | _        | _    => :plain
}
