// A plain model of the package, which tries every way to put spaces in a text and prices each one
// word by word. It calls none of the package's code, and only borrows two of its types.

import respace { Division, Weights }
import ./finding
import ./quoting
import ./reading { Reading, Word }

pub data Counts {
  words: List<(Text, Int)> = [],
  pairs: List<(Text, Text, Int)> = [],
  weights: Weights = Weights {},
}

// What the caller chooses on one call, apart from the spacing of punctuation.
pub data Choices { split_price: u16 = 0, keep: List<(Int, Int)> = [], keep_addresses: Bool = false }

// The counts, with each entry taken apart into the keys of its words.
pub type Model {
  words: List<(Text, Int)> = [],
  pairs: List<(Text, Text, Int)> = [],
  // The number of hints in each spelling.
  spellings: List<(Text, Int)> = [],
  weights: Weights,
}

pub fn Model.new(counts: Counts) -> Model {
  var model = Model { weights: counts.weights }
  for (entry, count) in counts.words.filter(entry => entry.1 > 0) {
    for (key, _) in spellings_in(entry) { model.words.push((key, count)) }
    model.spellings += spellings_in(entry)
  }

  for (left, right, count) in counts.pairs.filter(pair => pair.2 > 0) {
    (firsts, seconds) = (spellings_in(left), spellings_in(right))
    if firsts.last() is some((first, _)) and seconds.first() is some((second, _)) {
      model.pairs.push((first, second, count))
      model.spellings += firsts + seconds
    }
  }

  model
}

fn spellings_in(entry: Str) -> List<(Text, Int)> {
  text = Reading.new(entry)
  text.whole_words().map(word => (text.key(word), text.hints_in(word)))
}

fn hundredths_of_bits(count: Int, total: Int) -> Int {
  (-100.0 * (F64(count) / F64(total)).log2()).round().to_int() else panic("a count of zero")
}

fn Model.own_hints(self, key: Str) -> Int {
  @spellings.filter(spelling => spelling.0 == key).map(spelling => spelling.1).max() else 0
}

fn Model.count(self, key: Str) -> Int { @words.filter(word => word.0 == key).sum(word => word.1) }

fn Model.counted_cost(self, key: Str) -> Int? {
  if @count(key) == 0 { return none }
  hundredths_of_bits(@count(key), @words.sum(word => word.1))
}

fn Model.pair_cost(self, first: Str, second: Str) -> Int? {
  led = @pairs.filter(pair => pair.0 == first)
  count = led.filter(pair => pair.1 == second).sum(pair => pair.2)
  if count == 0 { return none }
  hundredths_of_bits(count, max(@count(first), led.sum(pair => pair.2)))
}

fn Model.unknown_letters_cost(self, text: Reading, part: Word) -> Int {
  text.key(part).char_count() * @weights.unknown_letter + text.hints_in(part) * @weights.strong_hint
}

// The previous word's key is empty at the start of a phrase.
fn Model.word_cost(self, previous: Str, text: Reading, word: Word) -> Int {
  key = text.key(word)
  rarest = @words.filter_map(counted => @counted_cost(counted.0)).max() else 0
  var costs: List<Int> = [rarest + @weights.unknown_word + @unknown_letters_cost(text, word)]
  penalty = max(text.hints_in(word) - @own_hints(key), 0) * @weights.weak_hint
  if @counted_cost(key) is some(cost) { costs.push(cost + penalty) }
  if @pair_cost(previous, key) is some(cost) { costs.push(cost + penalty) }
  for at in reverse word.first..word.last {
    if not text.is_apostrophe_after(at) { continue }
    (stem, suffix) = (Word { ..word, last: at }, Word { ..word, first: at + 1 })
    if not goes_past_contraction(text.key(suffix)) {
      costs.push(@word_cost(previous, text, stem) + @unknown_letters_cost(text, suffix))
    }

    break
  }

  costs.sorted()[0]
}

fn goes_past_contraction(suffix: Str) -> Bool {
  ["s", "t", "d", "m", "re", "ve", "ll"].any(known => suffix.starts_with(known) and suffix != known)
}

// Returns the offsets in the text at which these words call for a space.
pub fn offsets_of(text: Reading, words: [Word], space_punctuation: Bool) -> List<Size> {
  var offsets = List<Size>()
  for at, byte in text.with_bars(words, space_punctuation).bytes {
    if byte == '|' { offsets.push(at - offsets.size) }
  }

  offsets
}

fn breaks_one(kept: [(Int, Int)], offset: Int) -> Bool {
  kept.any(((start, end)) => start < offset and offset < end)
}

fn Model.cost(self, text: Reading, words: [Word], split_price: u16) -> Int {
  var cost = 0, previous = ""
  for word in words {
    cost += @word_cost(previous, text, word)
    if text.is_apostrophe_after(word.last) and text.run_of_s(word.last) != 1 {
      cost += @weights.weak_hint
    }

    if text.is_in_number(word.last) { cost += @weights.strong_hint }
    if text.may_go_on(word.last) { cost += split_price }
    previous = if text.may_pair(word.last) { text.key(word) } else { "" }
  }

  cost
}

// Every division that the choices leave, in no order.
pub fn Model.divisions(
  self,
  text: Text,
  space_punctuation: Bool,
  choices: Choices,
) -> List<Division> {
  (characters, bracketed) = (Reading.new(text), Reading.new(quoting.as_brackets(text)))
  var kept = copy choices.keep
  if choices.keep_addresses { kept += finding.addresses(text) }
  var all = List<Division>()
  for words in characters.divisions() {
    if offsets_of(characters, words, false).any(offset => breaks_one(kept, offset)) { continue }
    inserted_at =
      offsets_of(bracketed, words, space_punctuation).filter(offset => not breaks_one(kept, offset))
    var spaced = copy text
    for offset in reverse inserted_at { spaced.insert(offset, " ") }
    cost = @cost(characters, words, choices.split_price)
    all.push(Division { text: spaced, cost, word_count: words.size, inserted_at })
  }

  all
}
