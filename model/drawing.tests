// Draws the texts, counts and choices on which the package is compared with the model.

import random
import respace { Weights }
import ./model { Choices, Counts }

// What random texts and entries are made of, with a | between the pieces. Each has few letters, so
// that words overlap.
pub table Alphabet | pieces: Str {
  ascii            | "a|a|a|a|b|b|b|b|A|A|B|1|1|c|'|'| |-"
  joiners          | "a|a|a|A|A|A|1|'|’|\u{ad}|\u{ad}"
  folding          | "s|s|S|ß|ß|ẞ|f|i|ﬀ|ﬃ|İ|’"
  accents          | "e|é|e\u{301}|É|E\u{301}|q|q\u{323}\u{307}|Q\u{307}\u{323}|\u{ad}"
  scripts          | "ς|Σ|Σ|ǅ|စား|〇|東|ー|한|\u{1112}\u{1161}\u{11ab}|क्षि|٣|3|🇫🇷|👩\u{200d}🚀"
  possessives      | "s|s|s|s|S|a|a|1|ß|s\u{301}|'|'|'|’|\u{ad}| "
  contractions     | "a|a|a|A|s|t|e|l|'|'|'s|'D|’m|'r|'v|'l|'a|ß|\u{ad}| "
  addresses        | "a|a|a|b|b|A|aB|s'|1|www.|.|.|:|?|/|=|(|)"
  mail             | "a|a|bA|1|@|@|a@|@b.a|.|.|.A|-|_|+|%|,|'|é|e\u{301}|.Σ|東| "
  phrases          | "a|a|a|b|b|A|aB|1| | |\r\n|\u{a0}|-|,|.|(|”"
  quotations       | "a|a|b|A|1|\"|\"a|b\"|\"a\"|\"1\"|\"-a'b.\"|\"\"|,|(|-| |\n"
  foreign          | "a|a|b|A|1|„|„a|“|b“|”|\"|،|؟|।|«|(| |\n"
}

// Draws `count` of the pieces, which have a | between them.
pub fn random_text(edit rng: random.Rng, pieces: Text, count: Int, separator: Text = "") -> Text {
  listed = pieces.split('|').list()
  List.filled_by(count, _ => listed[rng.below(listed.size)]).join(separator)
}

// An entry may have several words, or none.
fn random_entry(edit rng: random.Rng, alphabet: Alphabet) -> Text {
  size = [0, 1, 1, 1, 2, 2, 2, 3, 3, 5][rng.below(10)]
  random_text(edit rng, alphabet.pieces, size)
}

// The numbers are round, so that costs tie.
pub fn random_count(edit rng: random.Rng) -> Int { [0, 1, 1, 2, 4, 8][rng.below(6)] }

fn random_weight(edit rng: random.Rng) -> u16 { u16([0, 50, 100, 400, 65_535][rng.below(5)]) }

pub fn random_counts(edit rng: random.Rng, alphabet: Alphabet) -> Counts {
  word_count = rng.below(10)
  pair_count = rng.below(12)
  Counts {
    words: List.filled_by(
      word_count,
      _ => (random_entry(edit rng, alphabet), random_count(edit rng)),
    ),
    pairs: List.filled_by(
      pair_count,
      _ => (
        random_entry(edit rng, alphabet),
        random_entry(edit rng, alphabet),
        random_count(edit rng),
      ),
    ),
    weights: Weights {
      unknown_word: random_weight(edit rng),
      unknown_letter: random_weight(edit rng),
      weak_hint: random_weight(edit rng),
      strong_hint: random_weight(edit rng),
    },
  }
}

pub fn random_limit(edit rng: random.Rng) -> Size { [1, 2, 5, 200][rng.below(4)] }

// A part may reach past either end of the text, or end before it starts.
fn random_part(edit rng: random.Rng, text: Str) -> (Int, Int) {
  start = rng.below(text.size + 3) - 2
  (start, start + rng.below(10) - 2)
}

pub fn random_choices(edit rng: random.Rng, text: Str) -> Choices {
  part_count = rng.below(4)
  Choices {
    split_price: random_weight(edit rng),
    keep: List.filled_by(part_count, _ => random_part(edit rng, text)),
    keep_addresses: rng.below(2) == 0,
  }
}
