// Tests that the package agrees with the model.

import random
import respace { Division, Restorer, Weights }
import ./drawing {
  Alphabet, random_choices, random_count, random_counts, random_limit, random_text,
}
import ./finding
import ./model { Choices, Counts, Model, offsets_of }
import ./quoting
import ./reading { Reading, whitespace }

fn restorer_of(counts: Counts) -> Restorer {
  Restorer.new(counts.words, counts.pairs, counts.weights)
}

fn rank(division: Division) -> (Int, Int) { (division.cost, division.word_count) }

fn expect_agreement(counts: Counts, text: Str, limit: Size = 200, choices: Choices = Choices {}) {
  Choices { split_price, keep, keep_addresses } = choices
  (model, restorer) = (Model.new(counts), restorer_of(counts))
  for space_punctuation in [true, false] {
    all = model.divisions(text, space_punctuation, choices)
    best_ranks = all.map(rank).sorted()
    found = restorer.divisions(text, limit, space_punctuation, split_price, keep, keep_addresses)
    for division in found {
      expect all.filter(other => other.text == division.text) == [division]
    }

    expect found.map(rank) == best_ranks.first_items(limit)
    expect Set.of(found.map(division => division.text)).size == found.size
    expect restorer.restore(text, space_punctuation, split_price, keep, keep_addresses)
      == found[0].text
  }
}

test "the divisions are the best of all that there are" (seed: u64) {
  var rng = random.new(seed)
  for alphabet in Alphabet.all {
    counts = random_counts(edit rng, alphabet)
    for size in 0..=8 {
      text = random_text(edit rng, alphabet.pieces, size)
      expect_agreement(counts, text, random_limit(edit rng))
    }
  }
}

test "the divisions are the best of all that the caller's choices leave" (seed: u64) {
  var rng = random.new(seed)
  for alphabet in Alphabet.all {
    counts = random_counts(edit rng, alphabet)
    for size in 0..=6 {
      text = random_text(edit rng, alphabet.pieces, size)
      choices = random_choices(edit rng, text)
      expect_agreement(counts, text, random_limit(edit rng), choices)
    }
  }
}

test "asking for more divisions doesn't change the first ones, even in a tie" (seed: u64) {
  var rng = random.new(seed)
  for alphabet in Alphabet.all {
    restorer = restorer_of(random_counts(edit rng, alphabet))
    text = random_text(edit rng, alphabet.pieces, 20)
    many = restorer.divisions(text, 12)
    expect restorer.restore(text) == many[0].text
    expect restorer.divisions(text, 3) == many.first_items(3)
  }
}

test "punctuation gets its spaces or not, in the same divisions in the same order" (seed: u64) {
  var rng = random.new(seed)
  for alphabet in [Alphabet.addresses, :phrases, :quotations, :foreign] {
    counts = random_counts(edit rng, alphabet)
    text = random_text(edit rng, alphabet.pieces, 20)

    // The rule's spaces are those that the text gets even if no run of letters is divided.
    characters = Reading.new(quoting.as_brackets(text))
    by_rule = offsets_of(characters, characters.whole_words(), true)
    restorer = restorer_of(counts)
    (on, off) = (restorer.divisions(text, 12), restorer.divisions(text, 12, false))
    expect off.map(rank) == on.map(rank)
    expect off.map(division => division.inserted_at)
      == on.map(division => division.inserted_at.filter(offset => not by_rule.has(offset)))
  }
}

test "a pair applies across any whitespace" {
  counts = Counts { words: [("a", 1), ("b", 1)], pairs: [("a", "b", 1)] }
  for space in whitespace { expect_agreement(counts, "a{space}b") }
}

test "whatever comes before an apostrophe, ending a word there has its price" {
  pieces = "|s|S|a|1|ß|ẞ|ś|s\u{301}|ſ|'|’|\u{ad}| |-".split('|').list()
  counts = Counts { words: [("s", 4), ("as", 2), ("sa", 1), ("ssa", 1)] }
  (start, apostrophe) = (each("", "a", "s"), each("'", "’"))
  for first in pieces {
    for second in pieces {
      expect_agreement(counts, "{start}{first}{second}{apostrophe}a")
    }
  }
}

test "whatever follows an apostrophe, the word has its price" {
  pieces = "|s|T|d|m|r|v|l|L|e|a|1|ß|ſ|s\u{301}|'|\u{ad}".split('|').list()
  counts = Counts { words: [("a", 8), ("as", 2), ("a'sa", 1)], pairs: [("a", "a'lla", 1)] }
  (start, end) = (each("a", "aa"), each("", "a", "'a"))
  for first in pieces {
    for second in pieces { expect_agreement(counts, "{start}'{first}{second}{end}") }
  }
}

// A word that began long ago may still lose what it saved at its first apostrophe.
test "words with several apostrophes have their prices, whichever of them overruns" (seed: u64) {
  var rng = random.new(seed)
  pieces = "'a|'a|'b|'s|'sa|'ll|'reb|a|B"
  words: List<Text> = ["a", "b", "aa", "ab", "a's", "a'sa", "b'sa'a", "sa"]
  counts = Counts {
    ..random_counts(edit rng, :contractions),
    words: words.map(word => (word, random_count(edit rng))),
  }

  text = "a" + random_text(edit rng, pieces, 4)
  choices = random_choices(edit rng, text)
  expect_agreement(counts, text, random_limit(edit rng), choices)
}

test "the addresses that are found are kept as if they had been listed" (seed: u64) {
  var rng = random.new(seed)
  pieces = "ab|B|1|é|@|@|.|.|.A|-|_|%|+|,|'|:|/|w|wW.|www.|http|hTTp://|Https://|fTp://| |\n|\u{a0}"
  text = random_text(edit rng, pieces, 16)

  // With these weights, the best division has every space that it may have.
  weights = Weights { unknown_word: 0, unknown_letter: 1000, weak_hint: 0, strong_hint: 0 }
  restorer = Restorer.new("abB1éAwhtps".chars.map(char => ("{char}", 1)), weights: weights)
  expect restorer.divisions(text, keep_addresses: true)
    == restorer.divisions(text, keep: finding.addresses(text))
}

test "any one or two characters are part of a mail address or end it, wherever they stand" {
  // These are capitals and small letters of two to four bytes, letters with no case, accents in the
  // range and out of it, digits and marks.
  others = "aB1éΣǅяაẞ𐐨東אʰª\u{300}\u{36f}\u{2ff}\u{483}\u{20d7}٣'’_.-@\u{ad}🙂"
  (before, after) =
    each(("ab", "ab@ab.ab"), ("ab,", "@ab.ab"), ("ab@ab", "ab.ab"), ("ab@ab.", "ab"))
  restorer = Restorer.new([])
  for first in others.chars {
    for second in others.chars {
      text = "{before}{first}{second}{after}"
      expect restorer.divisions(text, 20, keep_addresses: true)
        == restorer.divisions(text, 20, keep: finding.addresses(text))
    }
  }
}

test "one part keeps just the spaces inside it, wherever it starts and ends" {
  counts = Counts { words: [("as", 2), ("b", 1), ("sb", 1)], pairs: [("as", "b", 1)] }
  text = each("as’b", "a\u{ad}Bc1", "a,”(b c", "aße\u{301}12")
  for start in -1..=text.size {
    for end in 0..=text.size + 1 {
      expect_agreement(counts, text, choices: Choices { keep: [(start, end)] })
    }
  }
}

const marks = `,;:!?.…)]}”([{“„¿¡«»-/#"'’ ` + "\u{ad}\u{60c}\u{61b}\u{61f}\u{964}\u{965}"

test "any one or two marks get the space that the rule gives them" {
  (left, right) = (each("a", "A", "1", "ww", "www", "Www"), each("b", "B", "2"))
  for first in marks.chars {
    expect_agreement(Counts {}, "{first}{left}{first}{right}{first}")
    for second in marks.chars { expect_agreement(Counts {}, "{left}{first}{second}{right}") }
  }
}

// With no counts and no hints, the best division has just the spaces of punctuation.
fn expect_same_punctuation(restorer: Restorer, text: Text) {
  characters = Reading.new(quoting.as_brackets(text))
  expect restorer.divisions(text, 1)[0].inserted_at
    == offsets_of(characters, characters.whole_words(), true)
}

test "any marks on each side of a quotation's quotes get the spaces that the rule gives them" {
  restorer = Restorer.new([])
  (outside, inside) = (each("a", "1", "www"), each("b", "2", ""))
  for first in marks.chars {
    for second in marks.chars {
      expect_same_punctuation(restorer, "{outside}{first}\"{second}{inside}\"{outside}")
      expect_same_punctuation(restorer, "{outside}\"{inside}{first}\"{second}{outside}")
      expect_same_punctuation(restorer, "\"{inside}\"{first}{second}\"{outside}\"")
    }
  }
}

test "lines with many quotations get the spaces that the rule gives them" (seed: u64) {
  var rng = random.new(seed)
  restorer = Restorer.new([])
  pieces = "||a|a|é|a b|-a.|(a,b)|- a ?|-|,|(|,(|\u{a0}|\r|\n"
  for size in 0..20 {
    text = random_text(edit rng, pieces, size, separator: "\"")
    expect_same_punctuation(restorer, text)
  }
}

test "a “ opens or closes by the quotes before it on its line, wherever they stand" (seed: u64) {
  var rng = random.new(seed)
  restorer = Restorer.new([])
  pieces = "a|a|a|é|„|„|“|“|“|”|\"|,|(|-|।| |\r|\u{2028}|\n"
  for size in 0..30 {
    text = random_text(edit rng, pieces, size)
    expect_same_punctuation(restorer, text)
  }
}
