// The rule for where punctuation gets a space, as in "late, so" or "it. (Then". It's a fixed rule,
// and has no cost.
//
// If only closing marks and then opening marks stand between two words, a space goes after the
// closing ones, apart from a few exceptions. Some quotes may be of either kind, and quotes.stet
// guesses which.

import ./glyphs { Glyph, character_at, is_between_characters, text_between }
import ./quotes { Quotation, is_in_german_quotation }

// A closing mark clings to the word before it, and an opening mark to the word after it.
type Mark = closing | opening

const closing_marks = `,;:!?.…)]}”` + arabic_marks + hindi_marks
const opening_marks = `([{„¿¡`

// The comma, the semicolon and the question mark.
const arabic_marks = "\u{60c}\u{61b}\u{61f}"
const hindi_marks = "।॥"

// Returns where a space goes in the punctuation between two words, given the last glyph of one, the
// first of the next, and all of the text's quotations.
//
// It's `internal` for the sake of callers' releases. If it were `pub`, each would have to prove its
// `proved require` again, and most of the package with it.
internal fn space_between(text: Str, left: Glyph, right: Glyph, quotations: [Quotation]) -> Size? {
  proved require is_between_characters(text, left.end), is_between_characters(text, right.start)
  proved require left.end <= right.start
  claim if result is some(offset) {
    left.end <= offset <= right.start and is_between_characters(text, offset)
  }

  if is_exception(text, left, right) { return none }

  // A straight quote makes one mark with all that stands between it and the nearest word of its
  // quotation. So the other marks are those from `start` to `end`.
  ahead = quotations[quotations.partition_point(quotation => quotation.close < left.end)..]
  var start = left.end
  if closing_quote(left, right, ahead) is some(close) {
    start = try skip_to(text, start, close + 1)
  }

  end = opening_quote(left, right, ahead) else right.start

  closed = skip_marks(text, start, end, :closing)
  if skip_marks(text, closed, end, :opening) == end { closed } else { none }
}

// Whether the punctuation between these glyphs gets no space, though its marks may call for one.
fn is_exception(text: Str, left: Glyph, right: Glyph) -> Bool {
  proved require left.end <= right.start, text.is_boundary(left.end), text.is_boundary(right.start)

  // As in "1,000" and "12:30".
  if left.kind is :digit and right.kind is :digit { return true }

  // As in "www.Example.com".
  if text.first_bytes(right.start).last_bytes(4).equals_no_case_ascii("www.") { return true }

  // As in "U.S.A" and "example.com".
  is_lone_dot = text_between(text, left, right) == "."
  is_lone_dot and (left.kind is :capital or right.kind is not :capital)
}

// Whether the character that begins at this byte is a mark of this kind.
fn is_mark(text: Str, start: Size, character: Str, kind: Mark) -> Bool {
  // This quote opens in English, but closes in German.
  if character == "“" {
    return kind == if is_in_german_quotation(text.first_bytes(start)) { :closing } else { :opening }
  }

  match kind {
    :closing => closing_marks.contains(character)
    :opening => opening_marks.contains(character)
  }
}

// Returns where a run of marks of this kind ends, looking no further than `end`.
fn skip_marks(text: Str, start: Size, end: Size, kind: Mark) -> Size {
  proved require is_between_characters(text, start) and end <= text.size
  claim result >= start and is_between_characters(text, result)

  var at = start
  while at < end {
    decreases end - at

    character = character_at(text, at)
    if not is_mark(text, at, character, kind) { break }
    at += character.size
  }

  at
}

// Returns where a quotation closes, if `left` is its last glyph. `ahead` is the quotations that
// close after `left`.
fn closing_quote(left: Glyph, right: Glyph, ahead: [Quotation]) -> Size? {
  first = try ahead.first()
  if first.open < left.start and left.end <= first.close < right.start { first.close } else { none }
}

// Returns where a quotation opens, if `right` is its first glyph. The search only passes those that
// close between the two glyphs, so none is passed twice.
fn opening_quote(left: Glyph, right: Glyph, ahead: [Quotation]) -> Size? {
  first = try ahead.first_where(quotation => quotation.close > right.start)
  if left.end <= first.open < right.start { first.open } else { none }
}

// Returns `offset`, unless it's inside a visible character, as between a quote and an accent.
fn skip_to(text: Str, start: Size, offset: Size) -> Size? {
  proved require offset <= text.size and is_between_characters(text, start)
  claim if result is some(end) { end == offset and is_between_characters(text, end) }

  var end = start
  while end < offset {
    decreases offset - end

    end += character_at(text, end).size
  }

  if end == offset { end } else { none }
}
