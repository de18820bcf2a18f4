// Prices a division one letter at a time.
//
// All that later costs depend on is kept in a Place. So of the divisions that reach the same place,
// only the cheapest few are worth following, and the search needs no limit on a word's length.
//
// An apostrophe can make a word cheaper, but the word loses that saving if it later overruns a
// contraction, as "he'sa" does. If a place held the amount, there could be thousands of places at
// each letter. So at its first apostrophe a word guesses, and the search follows both guesses:
// - With `will_overrun` false, it takes the saving, and is dropped if it overruns.
// - With `will_overrun` true, it goes without, and can't end until it has overrun.
// An overrun settles the guess, and the next apostrophe makes a new one. So each word ends under
// just the guesses that came true.

part price_list, proofs/pricing, proofs/walk

import ./contractions { Suffix }
import ./letters { Gap, Letter, hints_in, is_division, key_of }
import ./lexicon { Lexicon, max_cost }
import ./limits { max_letters }
import ./trie { Node, root }

// The costs that don't come from the counts. They're in hundredths of a bit, like all others.
pub data Weights {
  // What an unknown word costs beyond the rarest counted word, before its letters are charged.
  unknown_word: u16 = 100,
  // What each letter or digit of an unknown word costs.
  unknown_letter: u16 = 350,
  // What a counted word pays for each hint that it runs across, beyond those of its own spelling,
  // and what it costs to end a word at an apostrophe between letters, except after a single s.
  weak_hint: u16 = 800,
  // What an unknown word pays for each hint that it runs across, and what it costs to end a word
  // between two digits.
  strong_hint: u16 = 4000,
}

// The prices of one call. The lexicon is borrowed, since it's too large to copy each time.
pub data Prices {
  lexicon: read Lexicon,
  weights: Weights,
  // What it costs to end a word where it could have gone on.
  split_price: u16 = 0,
}

// Where a division stands between two letters.
pub data Place {
  // The word before the unfinished one, if the two might be a counted pair.
  previous: Node? = none,
  // The letters of the unfinished word, or none if no word of the lexicon starts that way.
  node: Node? = root,
  // What's owed for those letters if the word turns out to be unknown.
  owed: Int = 0,
  // The number of hints among them.
  hints: Int = 0,
  // What follows the last apostrophe among them.
  suffix: Suffix = :absent,
  // The guess, which is open while there's a suffix: whether the word will overrun a contraction
  // before it ends. With no suffix, it's false.
  will_overrun: Bool = false,
}

// What a word does after a letter, and the guess with which it goes on.
pub table Move     | ends_word: Bool | will_overrun: Bool {
  go_on            | false           | false
  go_on_to_overrun | false           | true
  end_word         | true            | false
}

// Whether the guess lets a word read one more letter, which has this gap, and then make this move.
pub fn Place.allows(self, gap: Gap, move: Move) -> Bool {
  // Only an apostrophe begins a guess, so anywhere else there's just one way to go on.
  may_start_afresh = gap.is_apostrophe() or not move.will_overrun
  match @suffix {
    // No guess is open.
    :absent => may_start_afresh
    // This letter overruns the contraction. The word must have guessed so, and that settles it.
    :whole => @will_overrun and may_start_afresh
    // The guess is still open, so the word keeps to it, even past another apostrophe. If it's to
    // overrun, it can't end yet.
    :empty | :needs_e | :needs_l | :other => move.will_overrun == @will_overrun
  }
}

// Where every division begins and ends.
pub const start = Place {}

pub data Step { place: Place, cost: Int }

// The most that one letter can cost, by starting an unknown word and splitting against a hint.
pub const max_letter_cost = max_cost + 4 * 65_535

// Whether this many letters could have run up what the place holds.
pub spec fn Place.is_within(self, letter_count: Int) -> Bool {
  0 <= @owed <= letter_count * max_letter_cost and 0 <= @hints <= letter_count
}

// Reads one letter, and then either ends its word or goes on with it.
//
// It's `internal` for the sake of callers' releases. If it were `pub`, each would have to prove its
// `proved require` again, and most of the package with it.
internal fn Prices.step(self, place: Place, letter: Letter, move: Move) -> Step {
  proved require place.is_within(max_letters)
  claim never panics
  claim result.cost >= 0 and result.place.owed >= 0 and 0 <= result.place.hints <= place.hints + 1
  claim result.cost + result.place.owed <= place.owed + max_letter_cost

  reached = @after_letter(place, letter.key)
  if move.ends_word { return @end_word(reached, letter.gap) }
  @go_on(Place { ..reached, will_overrun: move.will_overrun }, letter.gap)
}

fn Prices.after_letter(self, place: Place, key: Char) -> Place {
  proved require place.is_within(max_letters)

  opening = if place.node == root { @unknown_word_cost() } else { 0 }
  Place {
    ..place,
    node: if place.node is some(parent) { @lexicon.trie.child(parent, key) } else { none },
    owed: place.owed + opening + @weights.unknown_letter,
    suffix: place.suffix.after(key),
  }
}

fn Prices.end_word(self, place: Place, gap: Gap) -> Step {
  proved require place.is_within(max_letters + 1)

  may_pair = gap is not :stop and place.node is some(word) and @lexicon.leads_a_pair(word)
  splitting = if gap.may_go_on { @split_price } else { 0 }
  Step {
    place: if may_pair { Place { previous: place.node } } else { start },
    cost: @word_cost(place) + @cost_to_end(gap) + splitting,
  }
}

fn Prices.cost_to_end(self, gap: Gap) -> u16 {
  match gap {
    :in_number => @weights.strong_hint
    :apostrophe => @weights.weak_hint
    :inside | :plain | :hint | :plural | :space | :stop => 0
  }
}

fn Prices.go_on(self, reached: Place, gap: Gap) -> Step {
  proved require reached.is_within(max_letters + 1)

  var place = reached
  if gap is :hint {
    place.owed += @weights.strong_hint
    place.hints += 1
  }

  if gap.is_apostrophe() {
    place.suffix = :empty

    // The part before an apostrophe keeps its price, so "cat's" is cheap if "cat" was counted.
    if not place.will_overrun { place.owed = @word_cost(place) }
  }

  if place.node is not none { return Step { place, cost: 0 } }

  // An unknown word pays as it goes, so that all of them share a few places, wherever they began.
  shared = Place { node: none, suffix: place.suffix, will_overrun: place.will_overrun }
  Step { place: shared, cost: place.owed }
}

// What's left to pay for a word that ends at this place.
fn Prices.word_cost(self, place: Place) -> Int {
  proved require place.is_within(max_letters + 1)

  word = place.node else return place.owed
  counted = @counted_cost(place.previous, word) else return place.owed
  ignored_hints = max(place.hints - @lexicon.own_hints(word), 0)
  min(counted + ignored_hints * @weights.weak_hint, place.owed)
}

// Returns none if the word wasn't counted, either alone or after the previous one.
fn Prices.counted_cost(self, previous: Node?, word: Node) -> Int? {
  alone = @lexicon.word_cost(word)
  first = previous else return alone
  paired = @lexicon.pair_cost(first, word) else return alone

  // Lists of pairs leave out the rare ones, so being listed must never make a pair cost more.
  min(paired, alone else paired)
}

fn Prices.unknown_word_cost(self) -> Int { @lexicon.rarest_cost + @weights.unknown_word }
