// Compares the package with a plain model, which tries every way to put spaces in a text and prices
// each one word by word. The model calls none of the package's code.

import random
import respace { Division, Restorer, Weights }
import ./finding
import ./quoting
import ./reading { Reading, Word }

data Counts {
  words: List<(Text, Int)> = [],
  pairs: List<(Text, Text, Int)> = [],
  weights: Weights = Weights {},
}

fn Counts.restorer(self) -> Restorer { Restorer.new(@words, @pairs, @weights) }

// What the caller chooses on one call, apart from the spacing of punctuation.
data Choices { split_price: u16 = 0, keep: List<(Int, Int)> = [], keep_addresses: Bool = false }

// The counts, with each entry taken apart into the keys of its words.
data Model {
  words: List<(Text, Int)> = [],
  pairs: List<(Text, Text, Int)> = [],
  // The number of hints in each spelling.
  spellings: List<(Text, Int)> = [],
  weights: Weights,
}

fn Model.new(counts: Counts) -> Model {
  var model = Model { weights: counts.weights }
  for (entry, count) in counts.words.filter(entry => entry.1 > 0) {
    for (key, _) in spellings_in(entry) { model.words.push((key, count)) }
    model.spellings += spellings_in(entry)
  }

  for (left, right, count) in counts.pairs.filter(pair => pair.2 > 0) {
    (firsts, seconds) = (spellings_in(left), spellings_in(right))
    if firsts.last() is some((first, _)) and seconds.first() is some((second, _)) {
      model.pairs.push((first, second, count))
      model.spellings += firsts + seconds
    }
  }

  model
}

fn spellings_in(entry: Str) -> List<(Text, Int)> {
  text = Reading.new(entry)
  text.whole_words().map(word => (text.key(word), text.hints_in(word)))
}

fn hundredths_of_bits(count: Int, total: Int) -> Int {
  (-100.0 * (F64(count) / F64(total)).log2()).round().to_int() else panic("a count of zero")
}

fn Model.own_hints(self, key: Str) -> Int {
  @spellings.filter(spelling => spelling.0 == key).map(spelling => spelling.1).max() else 0
}

fn Model.count(self, key: Str) -> Int { @words.filter(word => word.0 == key).sum(word => word.1) }

fn Model.counted_cost(self, key: Str) -> Int? {
  if @count(key) == 0 { return none }
  hundredths_of_bits(@count(key), @words.sum(word => word.1))
}

fn Model.pair_cost(self, first: Str, second: Str) -> Int? {
  led = @pairs.filter(pair => pair.0 == first)
  count = led.filter(pair => pair.1 == second).sum(pair => pair.2)
  if count == 0 { return none }
  hundredths_of_bits(count, max(@count(first), led.sum(pair => pair.2)))
}

fn Model.unknown_letters_cost(self, text: Reading, part: Word) -> Int {
  text.key(part).char_count() * @weights.unknown_letter + text.hints_in(part) * @weights.strong_hint
}

// The previous word's key is empty at the start of a phrase.
fn Model.word_cost(self, previous: Str, text: Reading, word: Word) -> Int {
  key = text.key(word)
  rarest = @words.filter_map(counted => @counted_cost(counted.0)).max() else 0
  var costs: List<Int> = [rarest + @weights.unknown_word + @unknown_letters_cost(text, word)]
  penalty = max(text.hints_in(word) - @own_hints(key), 0) * @weights.weak_hint
  if @counted_cost(key) is some(cost) { costs.push(cost + penalty) }
  if @pair_cost(previous, key) is some(cost) { costs.push(cost + penalty) }
  for at in reverse word.first..word.last {
    if not text.is_apostrophe_after(at) { continue }
    (stem, ending) = (Word { ..word, last: at }, Word { ..word, first: at + 1 })
    if not goes_past_contraction(text.key(ending)) {
      costs.push(@word_cost(previous, text, stem) + @unknown_letters_cost(text, ending))
    }

    break
  }

  costs.sorted()[0]
}

fn goes_past_contraction(ending: Str) -> Bool {
  ["s", "t", "d", "m", "re", "ve", "ll"].any(known => ending.starts_with(known) and ending != known)
}

// Returns the offsets in the text at which these words call for a space.
fn offsets_of(text: Reading, words: [Word], space_punctuation: Bool) -> List<Size> {
  var offsets = List<Size>()
  for at, byte in text.marked(words, space_punctuation).bytes {
    if byte == '|' { offsets.push(at - offsets.size) }
  }

  offsets
}

fn breaks_one(kept: [(Int, Int)], offset: Int) -> Bool {
  kept.any(((start, end)) => start < offset and offset < end)
}

fn Model.cost(self, text: Reading, words: [Word], split_price: u16) -> Int {
  var cost = 0, previous = ""
  for word in words {
    cost += @word_cost(previous, text, word)
    if text.is_apostrophe_after(word.last) and text.run_of_s(word.last) != 1 {
      cost += @weights.weak_hint
    }

    if text.is_in_number(word.last) { cost += @weights.strong_hint }
    if text.may_go_on(word.last) { cost += split_price }
    previous = if text.may_pair(word.last) { text.key(word) } else { "" }
  }

  cost
}

// Every division that the choices leave, in no order.
fn Model.divisions(self, text: Text, space_punctuation: Bool, choices: Choices) -> List<Division> {
  (characters, bracketed) = (Reading.new(text), Reading.new(quoting.as_brackets(text)))
  var kept = copy choices.keep
  if choices.keep_addresses { kept += finding.addresses(text) }
  var all = List<Division>()
  for words in characters.divisions() {
    if offsets_of(characters, words, false).any(offset => breaks_one(kept, offset)) { continue }
    inserted_at =
      offsets_of(bracketed, words, space_punctuation).filter(offset => not breaks_one(kept, offset))
    var spaced = copy text
    for offset in reverse inserted_at { spaced.insert(offset, " ") }
    cost = @cost(characters, words, choices.split_price)
    all.push(Division { text: spaced, cost, word_count: words.size, inserted_at })
  }

  all
}

fn rank(division: Division) -> (Int, Int) { (division.cost, division.word_count) }

fn expect_agreement(counts: Counts, text: Str, limit: Size = 200, choices: Choices = Choices {}) {
  Choices { split_price, keep, keep_addresses } = choices
  (model, restorer) = (Model.new(counts), counts.restorer())
  for space_punctuation in [true, false] {
    all = model.divisions(text, space_punctuation, choices)
    best_ranks = all.map(rank).sorted()
    found = restorer.divisions(text, limit, space_punctuation, split_price, keep, keep_addresses)
    for division in found {
      expect all.filter(other => other.text == division.text) == [division]
    }

    expect found.map(rank) == best_ranks.first_items(limit)
    expect Set.of(found.map(division => division.text)).size == found.size
    expect restorer.restore(text, space_punctuation, split_price, keep, keep_addresses)
      == found[0].text
  }
}

// What random texts and entries are made of, with a | between the pieces. Each has few letters, so
// that words overlap.
table Alphabet | pieces: Str {
  ascii        | "a|a|a|a|b|b|b|b|A|A|B|1|1|c|'|'| |-"
  joiners      | "a|a|a|A|A|A|1|'|’|\u{ad}|\u{ad}"
  folding      | "s|s|S|ß|ß|ẞ|f|i|ﬀ|ﬃ|İ|’"
  accents      | "e|é|e\u{301}|É|E\u{301}|q|q\u{323}\u{307}|Q\u{307}\u{323}|\u{ad}"
  scripts      | "ς|Σ|Σ|ǅ|စား|〇|東|ー|한|\u{1112}\u{1161}\u{11ab}|क्षि|٣|3|🇫🇷|👩\u{200d}🚀"
  possessives  | "s|s|s|s|S|a|a|1|ß|s\u{301}|'|'|'|’|\u{ad}| "
  contractions | "a|a|a|A|s|t|e|l|'|'|'s|'D|’m|'r|'v|'l|'a|ß|\u{ad}| "
  addresses    | "a|a|a|b|b|A|aB|s'|1|www.|.|.|:|?|/|=|(|)"
  mail         | "a|a|bA|1|@|@|a@|@b.a|.|.|.A|-|_|+|%|,|'|é|e\u{301}|.Σ|東| "
  phrases      | "a|a|a|b|b|A|aB|1| | |\r\n|\u{a0}|-|,|.|(|”"
  quotations   | "a|a|b|A|1|\"|\"a|b\"|\"a\"|\"1\"|\"-a'b.\"|\"\"|,|(|-| |\n"
  foreign      | "a|a|b|A|1|„|„a|“|b“|”|\"|،|؟|।|«|(| |\n"
}

fn random_text(edit rng: random.Rng, alphabet: Alphabet, size: Int) -> Text {
  pieces = alphabet.pieces.split('|').list()
  List.filled_by(size, _ => pieces[rng.below(pieces.size)]).join("")
}

// An entry may have several words, or none.
fn random_entry(edit rng: random.Rng, alphabet: Alphabet) -> Text {
  size = [0, 1, 1, 1, 2, 2, 2, 3, 3, 5][rng.below(10)]
  random_text(edit rng, alphabet, size)
}

// The numbers are round, so that costs tie.
fn random_count(edit rng: random.Rng) -> Int { [0, 1, 1, 2, 4, 8][rng.below(6)] }

fn random_weight(edit rng: random.Rng) -> u16 { u16([0, 50, 100, 400, 65_535][rng.below(5)]) }

fn random_counts(edit rng: random.Rng, alphabet: Alphabet) -> Counts {
  word_count = rng.below(10)
  pair_count = rng.below(12)
  Counts {
    words: List.filled_by(
      word_count,
      _ => (random_entry(edit rng, alphabet), random_count(edit rng)),
    ),
    pairs: List.filled_by(
      pair_count,
      _ => (
        random_entry(edit rng, alphabet),
        random_entry(edit rng, alphabet),
        random_count(edit rng),
      ),
    ),
    weights: Weights {
      unknown_word: random_weight(edit rng),
      unknown_letter: random_weight(edit rng),
      weak_hint: random_weight(edit rng),
      strong_hint: random_weight(edit rng),
    },
  }
}

test "the divisions are the best of all that there are" (seed: u64) {
  var rng = random.new(seed)
  for alphabet in Alphabet.all {
    counts = random_counts(edit rng, alphabet)
    for size in 0..=8 {
      text = random_text(edit rng, alphabet, size)
      expect_agreement(counts, text, [1, 2, 5, 200][rng.below(4)])
    }
  }
}

// A part may reach past either end of the text, or end before it starts.
fn random_part(edit rng: random.Rng, text: Str) -> (Int, Int) {
  start = rng.below(text.size + 3) - 2
  (start, start + rng.below(10) - 2)
}

fn random_choices(edit rng: random.Rng, text: Str) -> Choices {
  part_count = rng.below(4)
  Choices {
    split_price: random_weight(edit rng),
    keep: List.filled_by(part_count, _ => random_part(edit rng, text)),
    keep_addresses: rng.below(2) == 0,
  }
}

test "the divisions are the best of all that the caller's choices leave" (seed: u64) {
  var rng = random.new(seed)
  for alphabet in Alphabet.all {
    counts = random_counts(edit rng, alphabet)
    for size in 0..=6 {
      text = random_text(edit rng, alphabet, size)
      choices = random_choices(edit rng, text)
      expect_agreement(counts, text, [1, 2, 5, 200][rng.below(4)], choices)
    }
  }
}

test "asking for more divisions doesn't change the first ones, even in a tie" (seed: u64) {
  var rng = random.new(seed)
  for alphabet in Alphabet.all {
    restorer = random_counts(edit rng, alphabet).restorer()
    text = random_text(edit rng, alphabet, 20)
    many = restorer.divisions(text, 12)
    expect restorer.restore(text) == many[0].text
    expect restorer.divisions(text, 3) == many.first_items(3)
  }
}

test "punctuation gets its spaces or not, in the same divisions in the same order" (seed: u64) {
  var rng = random.new(seed)
  for alphabet in [Alphabet.addresses, :phrases, :quotations, :foreign] {
    counts = random_counts(edit rng, alphabet)
    text = random_text(edit rng, alphabet, 20)

    // The rule's spaces are those that the text gets even if no run of letters is divided.
    characters = Reading.new(quoting.as_brackets(text))
    by_rule = offsets_of(characters, characters.whole_words(), true)
    restorer = counts.restorer()
    (on, off) = (restorer.divisions(text, 12), restorer.divisions(text, 12, false))
    expect off.map(rank) == on.map(rank)
    expect off.map(division => division.inserted_at)
      == on.map(division => division.inserted_at.filter(offset => not by_rule.has(offset)))
  }
}

test "whatever comes before an apostrophe, ending a word there has its price" {
  pieces = "|s|S|a|1|ß|ẞ|ś|s\u{301}|ſ|'|’|\u{ad}| |-".split('|').list()
  counts = Counts { words: [("s", 4), ("as", 2), ("sa", 1), ("ssa", 1)] }
  (start, apostrophe) = (each("", "a", "s"), each("'", "’"))
  for first in pieces {
    for second in pieces {
      expect_agreement(counts, "{start}{first}{second}{apostrophe}a")
    }
  }
}

test "whatever follows an apostrophe, the word has its price" {
  pieces = "|s|T|d|m|r|v|l|L|e|a|1|ß|ſ|s\u{301}|'|\u{ad}".split('|').list()
  counts = Counts { words: [("a", 8), ("as", 2), ("a'sa", 1)], pairs: [("a", "a'lla", 1)] }
  (start, end) = (each("a", "aa"), each("", "a", "'a"))
  for first in pieces {
    for second in pieces { expect_agreement(counts, "{start}'{first}{second}{end}") }
  }
}

// A word that began long ago may still lose what it saved at its first apostrophe.
test "words with several apostrophes have their prices, whichever of them overruns" (seed: u64) {
  var rng = random.new(seed)
  pieces = "'a|'a|'b|'s|'sa|'ll|'reb|a|B".split('|').list()
  words: List<Text> = ["a", "b", "aa", "ab", "a's", "a'sa", "b'sa'a", "sa"]
  counts = Counts {
    ..random_counts(edit rng, :contractions),
    words: words.map(word => (word, random_count(edit rng))),
  }

  text = "a" + List.filled_by(4, _ => pieces[rng.below(pieces.size)]).join("")
  choices = random_choices(edit rng, text)
  expect_agreement(counts, text, [1, 2, 5, 200][rng.below(4)], choices)
}

test "the addresses that are found are kept as if they had been listed" (seed: u64) {
  var rng = random.new(seed)
  pieces =
    "ab|B|1|é|@|@|.|.|.A|-|_|%|+|,|'|:|/|w|wW.|www.|http|hTTp://|Https://|fTp://| |\n|\u{a0}".split(
      '|'
    ).list()
  text = List.filled_by(16, _ => pieces[rng.below(pieces.size)]).join("")

  // With these weights, the best division has every space that it may have.
  weights = Weights { unknown_word: 0, unknown_letter: 1000, weak_hint: 0, strong_hint: 0 }
  restorer = Restorer.new("abB1éAwhtps".chars.map(char => ("{char}", 1)), weights: weights)
  expect restorer.divisions(text, keep_addresses: true)
    == restorer.divisions(text, keep: finding.addresses(text))
}

test "any one or two characters are part of a mail address or end it, wherever they stand" {
  // These are capitals and small letters of two to four bytes, letters with no case, accents in the
  // range and out of it, digits and marks.
  others = "aB1éΣǅяაẞ𐐨東אʰª\u{300}\u{36f}\u{2ff}\u{483}\u{20d7}٣'’_.-@\u{ad}🙂"
  (before, after) =
    each(("ab", "ab@ab.ab"), ("ab,", "@ab.ab"), ("ab@ab", "ab.ab"), ("ab@ab.", "ab"))
  restorer = Restorer.new([])
  for first in others.chars {
    for second in others.chars {
      text = "{before}{first}{second}{after}"
      expect restorer.divisions(text, 20, keep_addresses: true)
        == restorer.divisions(text, 20, keep: finding.addresses(text))
    }
  }
}

test "one part keeps just the spaces inside it, wherever it starts and ends" {
  counts = Counts { words: [("as", 2), ("b", 1), ("sb", 1)], pairs: [("as", "b", 1)] }
  text = each("as’b", "a\u{ad}Bc1", "a,”(b c", "aße\u{301}12")
  for start in -1..=text.size {
    for end in 0..=text.size + 1 {
      expect_agreement(counts, text, choices: Choices { keep: [(start, end)] })
    }
  }
}

const marks = `,;:!?.…)]}”([{“„¿¡«»-/#"'’ ` + "\u{ad}\u{60c}\u{61b}\u{61f}\u{964}\u{965}"

test "any one or two marks get the space that the rule gives them" {
  (left, right) = (each("a", "A", "1", "ww", "www", "Www"), each("b", "B", "2"))
  for first in marks.chars {
    expect_agreement(Counts {}, "{first}{left}{first}{right}{first}")
    for second in marks.chars { expect_agreement(Counts {}, "{left}{first}{second}{right}") }
  }
}

// With no counts and no hints, the best division has just the spaces of punctuation.
fn expect_same_punctuation(restorer: Restorer, text: Text) {
  characters = Reading.new(quoting.as_brackets(text))
  expect restorer.divisions(text, 1)[0].inserted_at
    == offsets_of(characters, characters.whole_words(), true)
}

test "any marks on each side of a quotation's quotes get the spaces that the rule gives them" {
  restorer = Restorer.new([])
  (outside, inside) = (each("a", "1", "www"), each("b", "2", ""))
  for first in marks.chars {
    for second in marks.chars {
      expect_same_punctuation(restorer, "{outside}{first}\"{second}{inside}\"{outside}")
      expect_same_punctuation(restorer, "{outside}\"{inside}{first}\"{second}{outside}")
      expect_same_punctuation(restorer, "\"{inside}\"{first}{second}\"{outside}\"")
    }
  }
}

test "lines with many quotations get the spaces that the rule gives them" (seed: u64) {
  var rng = random.new(seed)
  restorer = Restorer.new([])
  pieces = "||a|a|é|a b|-a.|(a,b)|- a ?|-|,|(|,(|\u{a0}|\r|\n".split('|').list()
  for size in 0..20 {
    text = List.filled_by(size, _ => pieces[rng.below(pieces.size)]).join("\"")
    expect_same_punctuation(restorer, text)
  }
}

test "a “ opens or closes by the quotes before it on its line, wherever they stand" (seed: u64) {
  var rng = random.new(seed)
  restorer = Restorer.new([])
  pieces = "a|a|a|é|„|„|“|“|“|”|\"|,|(|-|।| |\r|\u{2028}|\n".split('|').list()
  for size in 0..30 {
    text = List.filled_by(size, _ => pieces[rng.below(pieces.size)]).join("")
    expect_same_punctuation(restorer, text)
  }
}
