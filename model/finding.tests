// How the model finds addresses, going by README.md. It tries every stretch of the text.

import ./reading { whitespace }

// These have the only capitals, small letters and accents beyond ASCII that the model's mail has.
const letters_and_digits =
  "abcdefghijklmnopqrstuvwxyzABCDEFGHIJKLMNOPQRSTUVWXYZ0123456789" + "éÉΣǅяაẞ𐐨"

const accents = "\u{300}\u{301}\u{36f}"
const name_chars = letters_and_digits + accents + "._%+-'"
const domain_chars = letters_and_digits + accents + ".-"

fn is_web_address(stretch: Str, after: Str) -> Bool {
  ["http://", "https://", "ftp://", "www."].any(prefix => stretch.lower_ascii().starts_with(prefix))
    and not whitespace.any(space => stretch.contains(space))
    and (after.is_empty() or whitespace.any(space => after.starts_with(space)))
}

fn is_mail_address(before: Str, stretch: Str, after: Str) -> Bool {
  [name, domain] = stretch.split('@').list() else return false
  not name.is_empty()
    and name.chars.all(char => name_chars.chars.has(char))
    and not before.char_list().last_items(1).any(char => name_chars.chars.has(char))
    and domain.chars.all(char => domain_chars.chars.has(char))
    and not after.char_list().first_items(1).any(char => domain_chars.chars.has(char))
    and letters_and_digits.chars.any(char => domain.contains(".{char}"))
}

// Returns the start and the end of each address.
pub fn addresses(text: Text) -> List<(Int, Int)> {
  var found = List<(Int, Int)>()
  for start in 0..text.size {
    for end in start..=text.size {
      stretch = text.slice(start, end) else continue
      (before, after) = (text.first_bytes(start), text.last_bytes(text.size - end))
      if is_web_address(stretch, after) or is_mail_address(before, stretch, after) {
        found.push((start, end))
      }
    }
  }

  found
}
