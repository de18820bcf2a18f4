// Guesses which double quotes open a quotation, and which close one.

import unicode

// The bytes of the text at which its two straight quotes stand. It needn't have a word in it.
pub data Quotation { open: Size, close: Size }

// Whether these are two quotes of one line, with no other between them.
pub spec fn Quotation.is_in(self, text: [u8]) -> Bool {
  @open < @close < text.size
    and text[@open] == '"'
    and text[@close] == '"'
    and every at in @open + 1..@close { text[at] != '"' and text[at] != '\n' }
}

// Returns them in the text's order.
pub fn quotations_in(text: Str) -> List<Quotation> {
  claim every quotation in result { quotation.is_in(text) }

  var found = List<Quotation>(), start: Size = 0
  while start < text.size {
    decreases text.size - start

    end = start + text.bytes[start..].find_or_end('\n')
    found += quotations_on_line(text, start, end)
    start = end + 1
  }

  found
}

// If a quote is left over or faces the wrong way, any of the pairs could be wrong, so there are
// none.
fn quotations_on_line(text: Str, start: Size, end: Size) -> List<Quotation> {
  proved require end <= text.size and every at in start..end { text[at] != '\n' }
  claim every quotation in result { quotation.is_in(text) }

  var found = List<Quotation>(), opened: Size? = none
  for at in start..end {
    invariant if opened is some(open) {
      start <= open < at and text[open] == '"' and every i in open + 1..at { text[i] != '"' }
    }

    if text[at] != '"' { continue }
    if opened.take() is some(open) {
      quoted = text.slice(open + 1, at) else never
      if unicode.trim(quoted).size < quoted.size { return [] }
      found.push(Quotation { open, close: at })
    } else {
      opened = at
    }
  }

  if opened is none { found } else { [] }
}

// Whether this text ends inside a quotation that „ opened on its last line. It looks back no
// further than the last “, so asking at each of those takes linear time in all.
pub fn is_in_german_quotation(before: Str) -> Bool {
  var rest = before
  while rest.next_back() is some(char) {
    decreases rest.size

    if char is '„' | '“' | '”' | '\n' { return char == '„' }
  }

  false
}
