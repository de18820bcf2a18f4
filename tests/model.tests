// Compares the package with a plain model, which tries every way to put spaces in a text and prices
// each one word by word. The model only knows ASCII, and calls none of the package's code.

import random
import respace { Restorer, Weights }

data Model { words: List<(Text, Int)>, pairs: List<(Text, Text, Int)>, weights: Weights }

fn hundredths_of_bits(count: Int, total: Int) -> Int {
  (-100.0 * (F64(count) / F64(total)).log2()).round().to_int() else panic("a count of zero")
}

fn key(word: Str) -> Text { word.lower_ascii().replace("'", "") }

fn is_capital(byte: u8) -> Bool { byte is 'A'..='Z' }

fn is_small(byte: u8) -> Bool { byte is 'a'..='z' }

fn is_in_word(byte: u8) -> Bool { byte.is_letter() or byte.is_digit() }

// Whether the text suggests that a word starts at this byte.
fn is_hint(text: Str, at: Int) -> Bool {
  if not is_in_word(text[at - 1]) or not is_in_word(text[at]) { return false }
  (before, here) = (text[at - 1], text[at])
  before.is_digit() != here.is_digit()
    or is_small(before) and is_capital(here)
    or is_capital(before)
      and is_capital(here)
      and text.get(at + 1) is some(after)
      and is_small(after)
}

fn hints_in(text: Str, from: Int, to: Int) -> Int {
  var hints = 0
  for at in from + 1..to {
    if is_hint(text, at) { hints += 1 }
  }

  hints
}

fn Model.own_hints(self, word: Str) -> Int {
  spellings = @words.filter(entry => entry.1 > 0).map(entry => entry.0)
    + @pairs.filter(pair => pair.2 > 0).flat_map(pair => [pair.0, pair.1])
  same = spellings.filter(spelling => key(spelling) == key(word))
  same.map(spelling => hints_in(spelling, 0, spelling.size)).max() else 0
}

fn Model.count(self, word: Str) -> Int {
  @words.sum(((entry, count)) => if key(entry) == key(word) { count } else { 0 })
}

fn Model.counted_cost(self, word: Str) -> Int? {
  if @count(word) == 0 { return none }
  hundredths_of_bits(@count(word), @words.sum(entry => entry.1))
}

fn Model.unknown_cost(self, word: Str) -> Int {
  rarest = @words.filter_map(entry => @counted_cost(entry.0)).max() else 0
  rarest + @weights.unknown_word + key(word).size * @weights.unknown_letter
}

fn Model.pair_cost(self, first: Str, second: Str) -> Int? {
  led = @pairs.filter(pair => key(pair.0) == key(first))
  count = led.filter(pair => key(pair.1) == key(second)).sum(pair => pair.2)
  if count == 0 { return none }
  hundredths_of_bits(count, max(@count(first), led.sum(pair => pair.2)))
}

// Prices text[from..to]. The previous word is empty at the start of a phrase.
fn Model.word_cost(self, previous: Str, text: Str, from: Int, to: Int) -> Int {
  word = text.slice(from, to) else panic("not ASCII")
  hints = hints_in(text, from, to)
  var costs: List<Int> = [@unknown_cost(word) + hints * @weights.strong_hint]
  penalty = max(hints - @own_hints(word), 0) * @weights.weak_hint
  if @counted_cost(word) is some(cost) { costs.push(cost + penalty) }
  if @pair_cost(previous, word) is some(cost) { costs.push(cost + penalty) }
  if word.bytes.find_last('\'') is some(stem_size) {
    mark = from + stem_size
    ending =
      (to - mark - 1) * @weights.unknown_letter + hints_in(text, mark, to) * @weights.strong_hint
    costs.push(@word_cost(previous, text, from, mark) + ending)
  }

  costs.sorted()[0]
}

// Returns the cost and the number of words of a text in which each | is an inserted space.
fn Model.rank(self, marked: Str) -> (Int, Int) {
  text = marked.replace("|", "")
  var cost = 0, word_count = 0, at = 0
  for phrase in marked.split('-') {
    var previous = ""
    for run in phrase.split(' ') {
      for word in run.split('|').filter(part => not part.is_empty()) {
        cost += @word_cost(previous, text, at, at + word.size)
        if word.ends_with("'") { cost += @weights.weak_hint }
        if at > 0 and text[at - 1].is_digit() and text[at].is_digit() {
          cost += @weights.strong_hint
        }

        previous = word
        word_count += 1
        at += word.size
      }

      at += 1
    }
  }

  (cost, word_count)
}

fn all_markings(text: Str) -> List<Text> {
  var markings: List<Text> = [""]
  for at, byte in text.bytes {
    if at > 0 and (is_in_word(text[at - 1]) or text[at - 1] == '\'') and is_in_word(byte) {
      markings.append(markings.map(marked => "{marked}|"))
    }

    for edit marked in markings { marked.push_char(Char(byte)) }
  }

  markings
}

fn expect_agreement(model: Model, text: Str, limit: Size) {
  found = Restorer.new(model.words, model.pairs, model.weights).divisions(text, limit)
  ranks = Map.of(all_markings(text), marked => (marked.replace("|", " "), model.rank(marked)))
  best_ranks = ranks.values().sorted()
  expect found.map(division => (division.cost, division.word_count))
    == best_ranks.first_items(limit)
  expect Set.of(found.map(division => division.text)).size == found.size
  for division in found {
    expect ranks.get(division.text) == (division.cost, division.word_count)
  }
}

// The letters are few and the numbers are round, so that words overlap and costs tie.
fn random_text(edit rng: random.Rng, alphabet: Str, size: Int) -> Text {
  chars = List.filled_by(size, _ => Char(alphabet[rng.below(alphabet.size)]))
  with_apostrophes(edit rng, Text.from_chars(chars))
}

// Puts apostrophes between some letters.
fn with_apostrophes(edit rng: random.Rng, text: Str) -> Text {
  var marked = ""
  for at, byte in text.bytes {
    if at > 0 and is_in_word(text[at - 1]) and is_in_word(byte) and rng.below(8) == 0 {
      marked.push('\'')
    }

    marked.push_char(Char(byte))
  }

  marked
}

fn random_word(edit rng: random.Rng) -> Text {
  size = 1 + rng.below(3)
  random_text(edit rng, "aaabbbA1", size)
}

fn random_count(edit rng: random.Rng) -> Int { [0, 1, 1, 2, 4, 8][rng.below(6)] }

fn random_weight(edit rng: random.Rng) -> u16 { u16([0, 50, 100, 400][rng.below(4)]) }

fn random_model(edit rng: random.Rng) -> Model {
  word_count = rng.below(10)
  pair_count = rng.below(12)
  Model {
    words: List.filled_by(word_count, _ => (random_word(edit rng), random_count(edit rng))),
    pairs: List.filled_by(
      pair_count,
      _ => (random_word(edit rng), random_word(edit rng), random_count(edit rng)),
    ),
    weights: Weights {
      unknown_word: random_weight(edit rng),
      unknown_letter: random_weight(edit rng),
      weak_hint: random_weight(edit rng),
      strong_hint: random_weight(edit rng),
    },
  }
}

const text_alphabet = "aaaabbbbAAB11c -"

test "the divisions are the best of all that there are" (seed: u64) {
  var rng = random.new(seed)
  model = random_model(edit rng)
  for size in 0..=8 {
    text = random_text(edit rng, text_alphabet, size)
    expect_agreement(model, text, [1, 2, 5, 200][rng.below(4)])
  }
}

test "asking for more divisions doesn't change the first ones, even in a tie" (seed: u64) {
  var rng = random.new(seed)
  model = random_model(edit rng)
  restorer = Restorer.new(model.words, model.pairs, model.weights)
  text = random_text(edit rng, text_alphabet, 20)
  many = restorer.divisions(text, 12)
  expect restorer.restore(text) == many[0].text
  expect restorer.divisions(text, 3) == many.first_items(3)
}
