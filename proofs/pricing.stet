// Shows that pricing a division one letter at a time comes to the sum of its words' prices.

part of pricing

pub proof fn walk_is_total(prices: Prices, letters: [Letter], ends: [Bool]) {
  require is_division(letters, ends), letters.size <= max_letters
  require letters.size == 0 or letters[letters.size - 1].gap is :stop
  claim prices.walk(letters, ends).cost == prices.total(letters, ends)

  walk_keeps_up(prices, letters, ends, false)
}

pub proof fn keeping_changes_no_total(
  prices: Prices,
  flagged: [Letter],
  letters: [Letter],
  ends: [Bool],
) {
  require is_division(flagged, ends), is_division(letters, ends), letters.size <= max_letters
  require letters.size == 0 or letters[letters.size - 1].gap is :stop
  require every at, letter in letters { flagged[at].is_like(letter) }
  claim prices.total(flagged, ends) == prices.total(letters, ends)

  keeping_changes_no_walk(prices, flagged, letters, ends, false)

  // The two walks are the same, and each comes to its own total.
  walk_is_total(prices, flagged, ends)
  walk_is_total(prices, letters, ends)
}

spec fn Prices.unknown(self, word: [Letter]) -> Int {
  @lexicon.rarest_cost + @weights.unknown_word + @price_of_unknown(word)
}

// A word's price, leaving out any count of the whole word. If it's going to overrun, its
// apostrophes will have saved it nothing.
spec fn Prices.uncounted(self, previous: [Letter], word: [Letter], will_overrun: Bool) -> Int {
  stem = stem_size(word)
  if will_overrun or stem == 0 or overruns(word[stem..]) { return @unknown(word) }
  min(@unknown(word), @price(previous, word[..stem]) + @price_of_unknown(word[stem..]))
}

// What the first letters of a word add to its price, if it turns out not to be counted.
spec fn Prices.carried(self, previous: [Letter], begun: [Letter], will_overrun: Bool) -> Int {
  if begun.size == 0 { return 0 }
  match begun[begun.size - 1].gap {
    :apostrophe | :plural if not will_overrun => @price(previous, begun)
    :hint => @uncounted(previous, begun, will_overrun) + @weights.strong_hint
    else => @uncounted(previous, begun, will_overrun)
  }
}

// A word's suffix once its last letter is read, but not yet the gap after that.
spec fn suffix_before_gap(word: [Letter]) -> Suffix {
  stem = stem_size(word)
  if stem == 0 or overruns(word[stem..]) { return :absent }
  (size, first) = (word.size - stem, word[stem].key)
  if size == 1 and first is 's' | 't' | 'd' | 'm' { return :whole }
  if size == 1 and first is 'r' | 'v' { return :needs_e }
  if size == 1 and first is 'l' { return :needs_l }
  if size == 2 and (first, word[stem + 1].key) is ('r', 'e') | ('v', 'e') | ('l', 'l') {
    return :whole
  }

  :other
}

// A word's suffix once that gap is read too, which begins a new one if it's an apostrophe.
spec fn suffix_after_gap(begun: [Letter]) -> Suffix {
  if begun.size > 0 and begun[begun.size - 1].gap.is_apostrophe() {
    :empty
  } else {
    suffix_before_gap(begun)
  }
}

// The node of the previous word, if it leads a pair.
spec fn Prices.leader(self, previous: [Letter]) -> Node? {
  node = try @lexicon.trie.node_of(key_of(previous))
  if previous.size > 0 and @lexicon.leads_a_pair(node) { node } else { none }
}

// The place stands for the first letters of a word, and `paid` has been paid for them.
spec fn Prices.stands_for(
  self,
  place: Place,
  paid: Int,
  previous: [Letter],
  begun: [Letter],
) -> Bool {
  place.node == @lexicon.trie.node_of(key_of(begun))
    and paid + place.owed == @carried(previous, begun, place.will_overrun)
    and place.suffix == suffix_after_gap(begun)
    and if place.node is not none {
      paid == 0
        and place.previous == @leader(previous)
        and place.hints == begun.count(letter => letter.gap is :hint)
    }
}

// The same, just after a letter and before its gap.
spec fn Prices.has_read(self, place: Place, paid: Int, previous: [Letter], word: [Letter]) -> Bool {
  place.node == @lexicon.trie.node_of(key_of(word))
    and paid + place.owed == @uncounted(previous, word, place.will_overrun)
    and place.suffix == suffix_before_gap(word)
    and if place.node is not none {
      paid == 0 and place.previous == @leader(previous) and place.hints == hints_in(word)
    }
}

// This is why a place needs only one number for all the ways that a word may go uncounted.
proof fn one_more_uncounted(
  prices: Prices,
  previous: [Letter],
  word: [Letter],
  will_overrun: Bool,
) {
  require word.size > 1, will_overrun or suffix_after_gap(word[..word.size - 1]) is not :whole
  claim prices.uncounted(previous, word, will_overrun)
    == prices.carried(previous, word[..word.size - 1], will_overrun) + prices.weights.unknown_letter
}

proof fn reads_a_letter(
  prices: Prices,
  place: Place,
  paid: Int,
  previous: [Letter],
  word: [Letter],
) {
  require word.size > 0, place.is_within(max_letters)
  require prices.stands_for(place, paid, previous, word[..word.size - 1])
  require place.will_overrun or place.suffix is not :whole
  claim prices.has_read(prices.after_letter(place, word[word.size - 1].key), paid, previous, word)

  if word.size > 1 {
    // Any letter but the first adds the same to what's owed.
    one_more_uncounted(prices, previous, word, place.will_overrun)
  }
}

proof fn prices_a_word(
  prices: Prices,
  place: Place,
  paid: Int,
  previous: [Letter],
  word: [Letter],
) {
  require place.is_within(max_letters + 1), prices.has_read(place, paid, previous, word)
  require not place.will_overrun or place.suffix is :absent
  claim paid + prices.word_cost(place) == prices.price(previous, word)
}

proof fn takes_a_step(
  prices: Prices,
  place: Place,
  paid: Int,
  previous: [Letter],
  word: [Letter],
  move: Move,
) {
  require word.size > 0, place.is_within(max_letters)
  require prices.stands_for(place, paid, previous, word[..word.size - 1])
  require place.allows(word[word.size - 1].gap, move)

  spec letter = word[word.size - 1]
  spec step = prices.step(place, letter, move)
  claim if not move.ends_word {
    prices.stands_for(step.place, paid + step.cost, previous, word)
  }

  claim if move.ends_word {
    paid + step.cost == prices.price(previous, word) + prices.price_to_end(letter.gap)
      and prices.stands_for(step.place, 0, if letter.gap is :stop { [] } else { word }, [])
  }

  // After the letter, the place stands for the whole word, and so gives the word's price.
  reads_a_letter(prices, place, paid, previous, word)
  spec reached = prices.after_letter(place, letter.key)
  spec guessed = Place { ..reached, will_overrun: move.will_overrun }
  if not move.will_overrun { prices_a_word(prices, guessed, paid, previous, word) }
}

// A walk has paid for its finished words, and its place stands for the unfinished one.
spec fn Prices.keeps_up(self, letters: [Letter], ends: [Bool], will_overrun: Bool) -> Bool {
  walk = @walk_given(letters, ends, will_overrun)
  finished = ends[..word_start(ends)]
  ends.size <= letters.size
    and @stands_for(
      walk.place,
      walk.cost - @total(letters, finished),
      word_to_pair(letters, finished),
      letters[finished.size..ends.size],
    )
}

proof fn walk_keeps_up(prices: Prices, letters: [Letter], ends: [Bool], will_overrun: Bool) {
  require ends.size <= letters.size <= max_letters
  decreases ends.size
  claim prices.keeps_up(letters, ends, will_overrun)

  if ends.size > 0 {
    spec before = ends[..ends.size - 1]
    spec finished = before[..word_start(before)]
    spec word = letters[finished.size..ends.size]
    spec earlier = will_overrun_before(letters, ends, will_overrun)
    spec walk = prices.walk_given(letters, before, earlier)
    walk_keeps_up(prices, letters, before, earlier)

    // A step only keeps up if its move agrees with the place's guess.
    last_move_is_allowed(prices, letters, ends, will_overrun)
    takes_a_step(
      prices,
      walk.place,
      walk.cost - prices.total(letters, finished),
      word_to_pair(letters, finished),
      word,
      last_move(letters, ends, will_overrun),
    )
  }
}
