// How the model reads the quotes that may either open or close, going by README.md. It writes marks
// over them that only face one way, and leaves the rest to the rule for other punctuation.

import ./reading { Reading, whitespace }

// Returns the text with a ( for each byte of a quotation's opening mark, and a ) for each byte of
// its closing mark, so that no offset moves. A “ that closes becomes a ”.
pub fn as_brackets(text: Text) -> Text {
  text.split('\n').map(line => line_as_brackets(with_plain_closing_quotes(line))).join("\n")
}

fn with_plain_closing_quotes(line: Str) -> Text {
  var written = "", is_german = false
  for char in line.chars {
    written.push_char(if char == '“' and is_german { '”' } else { char })
    if char is '„' | '“' | '”' { is_german = char == '„' }
  }

  written
}

fn line_as_brackets(line: Str) -> Text {
  pieces = line.split('"').list()
  if line.count("\"") % 2 == 1 { return line }

  // Every second piece is inside quotes.
  var written = ""
  for at, piece in pieces {
    if at % 2 == 0 {
      written.add(piece)
    } else if whitespace.any(space => piece.starts_with(space) or piece.ends_with(space)) {
      return line
    } else {
      written.add(quotation_as_brackets(piece))
    }
  }

  written
}

fn quotation_as_brackets(quoted: Str) -> Text {
  reading = Reading.new(quoted)
  last = reading.characters.last() else return "\"{quoted}\""
  words = quoted.trim_prefix(reading.before).trim_suffix(last.after)
  "(".repeat(1 + reading.before.size) + words + ")".repeat(last.after.size + 1)
}
