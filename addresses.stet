// Finds the web and mail addresses in a text, so that they can be kept.

part address_rules

import unicode
import ./kept { Part, is_inside }
import ./limits { fits_in_memory }

// Returns parts that cover just the addresses. They may overlap.
pub fn addresses_in(text: Str) -> List<Part> {
  claim every offset: Int { is_inside(result, offset) == is_inside_address(text, offset) }

  var found = List<Part>(), web_end: Size = 0
  for at, byte in text.bytes {
    invariant every part in found { is_address(text, part.0, part.1) }
    invariant at >= web_end or runs_to_whitespace(text, at, web_end) and covers(found, at, web_end)
    invariant every start in 0..at {
      every end in 0..=text.size {
        if is_web_address(text, start, end) { covers(found, start, end) }
      }
    }

    invariant every sign in 0..at {
      every start in 0..sign {
        every end in 0..=text.size {
          if is_mail_address(text, start, sign, end) { covers(found, start, end) }
        }
      }
    }

    // A web address that begins inside another ends with it. Looking for that end again would make
    // "www.www.www." take quadratic time.
    if at >= web_end and begins_web_address(text.bytes[at..]) {
      web_end = next_whitespace(text, at)
      found.push((at, web_end))
    }

    if byte == '@' and mail_address_around(text, at) is some(address) { found.push(address) }
  }

  found
}

spec fn covers(parts: [Part], start: Int, end: Int) -> Bool {
  any part in parts { part.0 <= start and end <= part.1 }
}

fn begins_web_address(rest: [u8]) -> Bool {
  rest.starts_with_no_case_ascii("http://")
    or rest.starts_with_no_case_ascii("https://")
    or rest.starts_with_no_case_ascii("ftp://")
    or rest.starts_with_no_case_ascii("www.")
}

// Returns the text's size if there's none.
fn next_whitespace(text: [u8], from: Size) -> Size {
  proved require from <= text.size
  claim runs_to_whitespace(text, from, result)

  for at in from..text.size {
    if text.decode_char(at) is some((char, _)) and char.is_space() { return at }
  }

  text.size
}

// Neither a name nor a domain reaches past another @, so each byte is in at most one of each.
fn mail_address_around(text: Str, sign: Size) -> Part? {
  proved require sign < text.size and text[sign] == '@'
  claim if result is some((from, to)) { is_mail_address(text, from, sign, to) }
  claim every from in 0..sign {
    every to in 0..=text.size {
      if is_mail_address(text, from, sign, to) { result == some((from, to)) }
    }
  }

  var start = sign, end = sign + 1, has_dot = false
  while start > 0 and fits_name(char_holding(text, start - 1)) {
    decreases start
    invariant start <= sign and every at in start..sign { is_name_byte(text, at) }

    start -= 1
  }

  while end < text.size and fits_domain(char_holding(text, end)) {
    decreases text.size - end
    invariant sign < end <= text.size and every at in sign + 1..end { is_domain_byte(text, at) }
    invariant has_dot
      == any at in sign + 2..end { text[at - 1] == '.' and is_alphanumeric_byte(text, at) }

    if text[end - 1] == '.' and is_letter_or_digit(char_holding(text, end)) { has_dot = true }
    end += 1
  }

  if start < sign and has_dot { (start, end) } else { none }
}

// Returns the character that this byte is part of.
fn char_holding(text: Str, at: Size) -> Char {
  proved require at < text.size
  claim char_around(text, at) == result

  var start = at
  while not text.is_boundary(start) {
    decreases start
    invariant start <= at and every later in start + 1..=at { not text.bytes.is_boundary(later) }

    start -= 1
  }

  (char, size) = text.bytes.decode_char(start) else never

  // The next character starts where this one ends, so this one reaches `at`.
  proof utf8_chars_cut(text, start)
  prove text.bytes.is_boundary(start + size)
  char
}

fn fits_name(char: Char) -> Bool { fits_domain(char) or char is '_' | '%' | '+' | '\'' }

fn fits_domain(char: Char) -> Bool {
  is_letter_or_digit(char) or char is '.' | '-' | '\u{300}'..='\u{36f}'
}

// Scripts with no case are left out, since many of them put no space around an address.
fn is_letter_or_digit(char: Char) -> Bool {
  char.is_digit()
    or unicode.category(char) is :lowercase_letter | :uppercase_letter | :titlecase_letter
}
