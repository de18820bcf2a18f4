// What the caller's entries say about each word, as the claims use it. None of this runs.

import ./letters { Letter, hints_in, key_of }

// One word of an entry, and the number of hints in the way that it's written there.
pub spec data Spelling { key: List<Char>, hints: Int }

// The finished words among these letters, if each goes on for as long as it may.
pub spec fn spellings_in(letters: [Letter]) -> [Spelling] {
  claim every spelling in result { spelling.key.size <= letters.size }

  last = letters.last() else return []
  before = letters[..letters.size - 1]
  if last.gap.may_go_on { return spellings_in(before) }
  word = letters[run_start(before)..]
  spellings_in(before) + [Spelling { key: key_of(word), hints: hints_in(word) }]
}

// Where the word begins that these letters leave unfinished.
pub spec fn run_start(letters: [Letter]) -> Int {
  claim 0 <= result <= letters.size

  last = letters.last() else return 0
  if last.gap.may_go_on { run_start(letters[..letters.size - 1]) } else { letters.size }
}

// The most hints in any of these spellings of a word.
pub spec fn most_hints(spellings: [Spelling], key: [Char]) -> Int {
  claim result >= 0

  last = spellings.last() else return 0
  earlier = most_hints(spellings[..spellings.size - 1], key)
  if last.key == key { max(earlier, last.hints) } else { earlier }
}
