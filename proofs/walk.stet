// Follows one division through the places, a step at a time. The proofs show that the search finds
// the cheapest walks, and that a walk costs the sum of its words.

part of pricing

pub spec data Walk { place: Place, cost: Int }

// Where a whole division leads, and what it costs on the way.
pub spec fn Prices.walk(self, letters: [Letter], ends: [Bool]) -> Walk {
  claim result.place.is_within(ends.size)
  claim result.cost >= 0 and result.cost + result.place.owed <= ends.size * max_letter_cost

  @walk_given(letters, ends, false)
}

// The same of ends for the first letters, given whether the unfinished word will overrun.
pub spec fn Prices.walk_given(self, letters: [Letter], ends: [Bool], will_overrun: Bool) -> Walk {
  decreases ends.size
  claim result.place.is_within(ends.size)
  claim result.cost >= 0 and result.cost + result.place.owed <= ends.size * max_letter_cost
  claim if ends.size <= max_letters { result.place.suffix == unfinished_suffix(letters, ends) }
  claim result.place.will_overrun == (will_overrun and result.place.suffix is not :absent)

  if not 0 < ends.size <= min(letters.size, max_letters) { return Walk { place: start, cost: 0 } }
  last = ends.size - 1
  before = @walk_given(letters, ends[..last], will_overrun_before(letters, ends, will_overrun))
  step = @step(before.place, letters[last], last_move(letters, ends, will_overrun))
  Walk { place: step.place, cost: before.cost + step.cost }
}

// The suffix of the word that these ends leave unfinished.
pub spec fn unfinished_suffix(letters: [Letter], ends: [Bool]) -> Suffix {
  decreases ends.size

  if not 0 < ends.size <= letters.size or ends[ends.size - 1] { return :absent }
  letter = letters[ends.size - 1]
  if letter.gap.is_apostrophe() { return :empty }
  unfinished_suffix(letters, ends[..ends.size - 1]).after(letter.key)
}

// The move that a walk makes after its last letter.
pub spec fn last_move(letters: [Letter], ends: [Bool], will_overrun: Bool) -> Move {
  opaque

  if ends.last() == true { return :end_word }
  if will_overrun and unfinished_suffix(letters, ends) is not :absent {
    :go_on_to_overrun
  } else {
    :go_on
  }
}

// The guess one letter earlier. If the last letter overran, it was that the word would. If it was
// open and still is, it's the same.
pub spec fn will_overrun_before(letters: [Letter], ends: [Bool], will_overrun: Bool) -> Bool {
  before = unfinished_suffix(letters, ends[..max(ends.size - 1, 0)])
  before is :whole or before is not :absent and last_move(letters, ends, will_overrun).will_overrun
}

proof fn keeping_changes_no_walk(
  prices: Prices,
  flagged: [Letter],
  letters: [Letter],
  ends: [Bool],
  will_overrun: Bool,
) {
  require ends.size <= flagged.size == letters.size
  require every at, letter in letters { flagged[at].is_like(letter) }
  decreases ends.size
  claim unfinished_suffix(flagged, ends) == unfinished_suffix(letters, ends)
  claim prices.walk_given(flagged, ends, will_overrun)
    == prices.walk_given(letters, ends, will_overrun)

  if ends.size > 0 {
    spec earlier = will_overrun_before(letters, ends, will_overrun)
    keeping_changes_no_walk(prices, flagged, letters, ends[..ends.size - 1], earlier)
  }
}

// A walk only makes moves that its places allow, and its guesses agree with theirs.
pub proof fn last_move_is_allowed(
  prices: Prices,
  letters: [Letter],
  ends: [Bool],
  will_overrun: Bool,
) {
  require 0 < ends.size <= letters.size <= max_letters

  spec last = ends.size - 1
  spec earlier = will_overrun_before(letters, ends, will_overrun)
  spec before = prices.walk_given(letters, ends[..last], earlier).place
  spec move = last_move(letters, ends, will_overrun)
  claim before.will_overrun == earlier and before.allows(letters[last].gap, move)
  claim move.ends_word == ends[last]
}

// Any move that a walk's place allows is the last of a longer walk.
pub proof fn allowed_move_is_last(
  prices: Prices,
  letters: [Letter],
  ends: [Bool],
  place: Place,
  move: Move,
) {
  require ends.size < letters.size <= max_letters
  require prices.walk_given(letters, ends, place.will_overrun).place == place
  require place.allows(letters[ends.size].gap, move)

  spec longer = ends + [move.ends_word]
  claim last_move(letters, longer, move.will_overrun) == move
  claim will_overrun_before(letters, longer, move.will_overrun) == place.will_overrun
}
