// Finds the web and mail addresses in a text, so that they can be kept.

import ./kept { Part }

// Returns parts that cover just the addresses. They may overlap.
pub fn addresses_in(text: [u8]) -> List<Part> {
  var found = List<Part>(), web_end: Size = 0
  for at, byte in text {
    // A web address that begins inside another ends with it. Looking for that end again would make
    // "www.www.www." take quadratic time.
    if at >= web_end and begins_web_address(text[at..]) {
      web_end = next_whitespace(text, at)
      found.push((at, web_end))
    }

    if byte == '@' and mail_address_around(text, at) is some(address) { found.push(address) }
  }

  found
}

fn begins_web_address(rest: [u8]) -> Bool {
  rest.starts_with_no_case_ascii("http://")
    or rest.starts_with_no_case_ascii("https://")
    or rest.starts_with_no_case_ascii("www.")
}

// Returns the text's size if there's none.
fn next_whitespace(text: [u8], from: Size) -> Size {
  for at in from..text.size {
    if text.decode_char(at) is some((char, _)) and char.is_space() { return at }
  }

  text.size
}

// Neither a name nor a domain reaches past another @, so each byte is in at most one of each.
fn mail_address_around(text: [u8], sign: Size) -> Part? {
  proved require sign < text.size

  var start = sign, end = sign + 1, has_dot = false
  while start > 0 and fits_name(text[start - 1]) { start -= 1 }
  while end < text.size and fits_domain(text[end]) {
    if text[end - 1] == '.' and is_letter_or_digit(text[end]) { has_dot = true }
    end += 1
  }

  if start < sign and has_dot { (start, end) } else { none }
}

fn fits_name(byte: u8) -> Bool { fits_domain(byte) or byte is '_' | '%' | '+' }

fn fits_domain(byte: u8) -> Bool { is_letter_or_digit(byte) or byte is '.' | '-' }

fn is_letter_or_digit(byte: u8) -> Bool { byte.is_letter() or byte.is_digit() }
