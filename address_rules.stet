// README.md's addresses, as the claims use them. None of this runs. It must call nothing in
// addresses.stet, which is proved to agree with it.

part of addresses

// Whether a space before this byte would break an address.
pub spec fn is_inside_address(text: [u8], offset: Int) -> Bool {
  any start in 0..text.size {
    any end in 0..=text.size { start < offset < end and is_address(text, start, end) }
  }
}

spec fn is_address(text: [u8], start: Int, end: Int) -> Bool {
  is_web_address(text, start, end)
    or any sign in start..end { is_mail_address(text, start, sign, end) }
}

spec fn is_web_address(text: [u8], start: Int, end: Int) -> Bool {
  0 <= start < text.size and has_web_prefix(text[start..]) and runs_to_whitespace(text, start, end)
}

spec fn has_web_prefix(rest: [u8]) -> Bool {
  rest.starts_with_no_case_ascii("www.")
    or rest.starts_with_no_case_ascii("http://")
    or rest.starts_with_no_case_ascii("https://")
    or rest.starts_with_no_case_ascii("ftp://")
}

spec fn runs_to_whitespace(text: [u8], start: Int, end: Int) -> Bool {
  0 <= start <= end <= text.size
    and (every at in start..end { not is_whitespace_at(text, at) })
    and (end == text.size or is_whitespace_at(text, end))
}

spec fn is_whitespace_at(text: [u8], at: Int) -> Bool {
  0 <= at < text.size and text.decode_char(at) is some((char, _)) and char.is_space()
}

// The name and the domain are the longest runs on each side of the @ at `sign`.
spec fn is_mail_address(text: [u8], start: Int, sign: Int, end: Int) -> Bool {
  0 <= start < sign < end <= text.size
    and text[sign] == '@'
    and (every at in start..sign { is_name_byte(text, at) })
    and (start == 0 or not is_name_byte(text, start - 1))
    and (every at in sign + 1..end { is_domain_byte(text, at) })
    and (end == text.size or not is_domain_byte(text, end))
    and any at in sign + 2..end { text[at - 1] == '.' and is_alphanumeric_byte(text, at) }
}

spec fn is_name_byte(text: [u8], at: Int) -> Bool {
  char_around(text, at) is some(char)
    and (is_alphanumeric(char) or is_accent(char) or char is '.' | '_' | '%' | '+' | '-' | '\'')
}

spec fn is_domain_byte(text: [u8], at: Int) -> Bool {
  char_around(text, at) is some(char)
    and (is_alphanumeric(char) or is_accent(char) or char is '.' | '-')
}

spec fn is_alphanumeric_byte(text: [u8], at: Int) -> Bool {
  char_around(text, at) is some(char) and is_alphanumeric(char)
}

// The character that this byte is part of.
spec fn char_around(text: [u8], at: Int) -> Char? {
  opaque

  if not 0 <= at < text.size or not fits_in_memory(text) { return none }
  for start in at - 3..=at {
    if text.decode_char(start) is some((char, size)) and at < start + size { return char }
  }

  none
}

// A capital or a small letter of any script, or an ASCII digit.
spec fn is_alphanumeric(char: Char) -> Bool {
  char is '0'..='9'
    or unicode.category(char) is :uppercase_letter | :titlecase_letter | :lowercase_letter
}

spec fn is_accent(char: Char) -> Bool { 0x300 <= Int(char) <= 0x36f }
