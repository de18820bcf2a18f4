// How the model finds addresses, going by README.md. It tries every stretch of the text.

const letters_and_digits = "abcdefghijklmnopqrstuvwxyzABCDEFGHIJKLMNOPQRSTUVWXYZ0123456789"
const name_bytes = letters_and_digits + "._%+-"
const domain_bytes = letters_and_digits + ".-"

// The only whitespace that the model's texts have.
pub const whitespace = [" ", "\t", "\r", "\n", "\u{a0}", "\u{2028}"]

fn is_web_address(stretch: [u8], after: [u8]) -> Bool {
  ["http://", "https://", "www."].any(prefix => stretch.lower_ascii().starts_with(prefix))
    and not whitespace.any(space => stretch.contains(space))
    and (after.is_empty() or whitespace.any(space => after.starts_with(space)))
}

fn is_mail_address(before: [u8], stretch: [u8], after: [u8]) -> Bool {
  [name, domain] = stretch.split('@').list() else return false
  not name.is_empty()
    and name.all(byte => name_bytes.has(byte))
    and not before.last_items(1).any(byte => name_bytes.has(byte))
    and domain.all(byte => domain_bytes.has(byte))
    and not after.first_items(1).any(byte => domain_bytes.has(byte))
    and letters_and_digits.chars.any(char => domain.contains(".{char}"))
}

// Returns the start and the end of each address.
pub fn addresses(text: Text) -> List<(Int, Int)> {
  var found = List<(Int, Int)>()
  for start in 0..text.size {
    for end in start..=text.size {
      (before, stretch, after) = (text.bytes[..start], text.bytes[start..end], text.bytes[end..])
      if is_web_address(stretch, after) or is_mail_address(before, stretch, after) {
        found.push((start, end))
      }
    }
  }

  found
}
