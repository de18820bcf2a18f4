// Puts every Unicode character in a text, since reading one relies on facts about Unicode's tables,
// such as that no letter folds to nothing, and no claim says that it's read rightly.

import respace { Restorer }
import unicode

const all_categories = "L M N P S Z C"

// Returns the characters of these general categories.
fn characters_in(categories: Str) -> List<Char> {
  var characters = List<Char>()
  for category in categories.words() {
    ranges = unicode.category_ranges(category) else panic("{category} is a category")
    for range in ranges.chunks(2) {
      for code in range[0]..=range[1] {
        if Char.of(u32(code)) is some(char) { characters.push(char) }
      }
    }
  }

  characters
}

fn check(categories: Str, rule: Str, holds: fn(Char) -> Bool) {
  wrong = characters_in(categories).filter(char => not holds(char))
  if wrong.first() is some(first) {
    Console.print("\"{rule}\" is false of {wrong.size} characters, from U+{Int(first).hex(4)}")
    panic("a character is misread")
  }
}

// That word costs 0, and any other costs more.
fn counting_only(word: Str) -> Restorer {
  Restorer.new([(word, 1)]) catch _ { panic("1 isn't negative") }
}

fn is_found_in_other_forms(char: Char) -> Bool {
  word = "{char}"
  restorer = counting_only(word)
  [unicode.lower(word), unicode.nfd(word)].all(form => restorer.divisions(form, 1)[0].cost == 0)
}

fn is_part_of_counted_word(char: Char) -> Bool {
  // A few letters join whatever follows them, and so can't end a word.
  word = if unicode.grapheme_count("{char}a") == 1 { "a{char}a" } else { "a{char}" }
  restorer = counting_only(word)
  best = restorer.divisions("{word}{word}", 1)[0]
  best.text == "{word} {word}"
    and (best.cost, best.word_count) == (0, 2)
    and restorer.divisions("a", 1)[0].cost > 0
}

// Whether a word ends at the apostrophe after this text for what it would cost at a space.
fn has_free_apostrophe(restorer: Restorer, text: Str) -> Bool {
  restorer.divisions("{text}'a", 1)[0].cost == restorer.divisions("{text} a", 1)[0].cost
}

fn main() {
  if characters_in(all_categories).size != 1_112_064 { panic("every character has a category") }
  restorer = Restorer.new([("a", 1)])
  check(all_categories, "it's kept", char => {
    text = "{char}a{char}"
    restorer.restore(text).replace(" ", "") == text.replace(" ", "")
  })

  check("L M Nd Nl", "a counted word may have it", is_part_of_counted_word)
  check("L Nl", "it's found in lower case, and with its accents apart", is_found_in_other_forms)
  check(
    "M",
    "no space parts it from its letter",
    char => restorer.divisions("a{char}{char}").size == 1,
  )
  check(
    "M No P S Z C",
    "it isn't a word by itself",
    char => restorer.divisions("a\n{char}", 1)[0].word_count == 1,
  )

  // A few letters join the apostrophe that follows them into one grapheme.
  check("L M Nd Nl", "it makes an apostrophe free just if it's s or S", char => {
    unicode.grapheme_count("{char}'") == 1
      or has_free_apostrophe(restorer, "a{char}") == (char is 's' | 'S')
  })

  check("L M Nd Nl", "it doubles an s just if it's s or S", char => {
    has_free_apostrophe(restorer, "a{char}s") == (char is not 's' | 'S')
  })

  // With no counts, the spaces go just where the hints are.
  hinted = Restorer.new([])
  check("Ll", "it hints as a small letter", char => hinted.restore("AB{char}C") == "A B{char} C")
  check("Lu Lt", "it hints as a capital", char => hinted.restore("AB{char}c") == "AB {char}c")
  check("Nd", "it hints as a digit", char => hinted.restore("AB{char}1c") == "AB {char}1 c")
  check("Lm Lo Nl", "it splits no acronym", char => hinted.restore("AB{char}") == "AB{char}")
}
