// What the caller's entries say about each word, as the claims use it. None of this runs.

import ./letters { Letter, hints_in, key_of, letters_of }
import ./limits { fits_in_memory }

// One word of an entry, and the number of hints in the way that it's written there.
pub spec data Spelling { key: List<Char>, hints: Int }

// The finished words among these letters, if each goes on for as long as it may.
pub spec fn spellings_in(letters: [Letter]) -> [Spelling] {
  claim every spelling in result { spelling.key.size <= letters.size }

  last = letters.last() else return []
  before = letters[..letters.size - 1]
  if last.gap.may_go_on { return spellings_in(before) }
  word = letters[run_start(before)..]
  spellings_in(before) + [Spelling { key: key_of(word), hints: hints_in(word) }]
}

// Where the word begins that these letters leave unfinished.
pub spec fn run_start(letters: [Letter]) -> Int {
  claim 0 <= result <= letters.size

  last = letters.last() else return 0
  if last.gap.may_go_on { run_start(letters[..letters.size - 1]) } else { letters.size }
}

// The most hints in any of these spellings of a word.
pub spec fn most_hints(spellings: [Spelling], key: [Char]) -> Int {
  claim result >= 0

  last = spellings.last() else return 0
  earlier = most_hints(spellings[..spellings.size - 1], key)
  if last.key == key { max(earlier, last.hints) } else { earlier }
}

spec fn spellings_of(text: Str) -> [Spelling] {
  if fits_in_memory(text) { spellings_in(letters_of(text)) } else { [] }
}

// An entry with a count of 0 is the same as no entry.
pub spec fn words_of(entry: (Text, Int)) -> [Spelling] {
  if entry.1 > 0 { spellings_of(entry.0) } else { [] }
}

// An entry counts for each of its words, and entries add up.
pub spec fn word_count(words: [(Text, Int)], key: [Char]) -> Int {
  last = words.last() else return 0
  word_count(words[..words.size - 1], key) + last.1 * words_of(last).count(word => word.key == key)
}

pub spec fn total_count(words: [(Text, Int)]) -> Int {
  last = words.last() else return 0
  total_count(words[..words.size - 1]) + last.1 * words_of(last).size
}

pub spec fn hints_in_words(words: [(Text, Int)], key: [Char]) -> Int {
  claim result >= 0

  last = words.last() else return 0
  max(hints_in_words(words[..words.size - 1], key), most_hints(words_of(last), key))
}

// The words on each side of a pair.
pub spec data Sides { left: List<Spelling>, right: List<Spelling> }

// Returns none if the pair counts for nothing.
pub spec fn sides_of(pair: (Text, Text, Int)) -> Sides? {
  claim if result is some(sides) { sides.left.size > 0 and sides.right.size > 0 }

  if pair.2 <= 0 { return none }
  (left, right) = (spellings_of(pair.0), spellings_of(pair.1))
  if left.size > 0 and right.size > 0 { Sides { left, right } } else { none }
}

// A pair joins the last word on its left to the first on its right.
pub spec fn Sides.first(self) -> [Char] {
  if @left.last() is some(word) { word.key } else { [] }
}

pub spec fn Sides.second(self) -> [Char] {
  if @right.first() is some(word) { word.key } else { [] }
}

pub spec fn pair_count(pairs: [(Text, Text, Int)], first: [Char], second: [Char]) -> Int {
  last = pairs.last() else return 0
  is_match = sides_of(last) is some(sides) and sides.first() == first and sides.second() == second
  pair_count(pairs[..pairs.size - 1], first, second) + if is_match { last.2 } else { 0 }
}

// The sum of the pairs that start with this word.
pub spec fn led_count(pairs: [(Text, Text, Int)], first: [Char]) -> Int {
  last = pairs.last() else return 0
  is_match = sides_of(last) is some(sides) and sides.first() == first
  led_count(pairs[..pairs.size - 1], first) + if is_match { last.2 } else { 0 }
}

pub spec fn hints_in_pairs(pairs: [(Text, Text, Int)], key: [Char]) -> Int {
  claim result >= 0

  last = pairs.last() else return 0
  earlier = hints_in_pairs(pairs[..pairs.size - 1], key)
  sides = sides_of(last) else return earlier
  max(earlier, max(most_hints(sides.left, key), most_hints(sides.right, key)))
}
