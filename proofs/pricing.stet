// Shows that pricing a division one letter at a time comes to the sum of its words' prices.

part of pricing

pub proof fn walk_is_total(prices: Prices, letters: [Letter], ends: [Bool]) {
  require is_division(letters, ends), letters.size <= max_letters
  require letters.size == 0 or letters[letters.size - 1].gap is :stop
  claim prices.walk(letters, ends).cost == prices.total(letters, ends)

  walk_keeps_up(prices, letters, ends)
}

pub proof fn marks_change_no_total(
  prices: Prices,
  marked: [Letter],
  letters: [Letter],
  ends: [Bool],
) {
  require is_division(marked, ends), is_division(letters, ends), letters.size <= max_letters
  require letters.size == 0 or letters[letters.size - 1].gap is :stop
  require every at, letter in letters { marked[at].is_like(letter) }
  claim prices.total(marked, ends) == prices.total(letters, ends)

  marks_change_no_walk(prices, marked, letters, ends)

  // The two walks are the same, and each comes to its own total.
  walk_is_total(prices, marked, ends)
  walk_is_total(prices, letters, ends)
}

proof fn marks_change_no_walk(prices: Prices, marked: [Letter], letters: [Letter], ends: [Bool]) {
  require ends.size <= marked.size == letters.size
  require every at, letter in letters { marked[at].is_like(letter) }
  decreases ends.size
  claim prices.walk(marked, ends) == prices.walk(letters, ends)

  if ends.size > 0 {
    marks_change_no_walk(prices, marked, letters, ends[..ends.size - 1])
  }
}

// A word's price, leaving out any count of the whole word.
spec fn Prices.uncounted(self, previous: [Letter], word: [Letter]) -> Int {
  unknown = @lexicon.rarest_cost + @weights.unknown_word + @price_of_unknown(word)
  stem = stem_size(word)
  if stem == 0 { return unknown }
  min(unknown, @price(previous, word[..stem]) + @price_of_unknown(word[stem..]))
}

// What the first letters of a word add to its price, if it turns out not to be counted.
spec fn Prices.carried(self, previous: [Letter], begun: [Letter]) -> Int {
  if begun.size == 0 { return 0 }
  match begun[begun.size - 1].gap {
    :apostrophe | :plural => @price(previous, begun)
    :hint => @uncounted(previous, begun) + @weights.strong_hint
    else => @uncounted(previous, begun)
  }
}

// The node of the previous word, if it leads a pair.
spec fn Prices.leader(self, previous: [Letter]) -> Node? {
  node = try @lexicon.trie.node_of(key_of(previous))
  if previous.size > 0 and @lexicon.leads_a_pair(node) { node } else { none }
}

// The place stands for the first letters of a word, and `paid` has been paid for them.
spec fn Prices.stands_for(
  self,
  place: Place,
  paid: Int,
  previous: [Letter],
  begun: [Letter],
) -> Bool {
  place.node == @lexicon.trie.node_of(key_of(begun))
    and paid + place.owed == @carried(previous, begun)
    and if place.node is not none {
      paid == 0
        and place.previous == @leader(previous)
        and place.hints == begun.count(letter => letter.gap is :hint)
    }
}

// The same, just after a letter and before its gap.
spec fn Prices.has_read(self, place: Place, paid: Int, previous: [Letter], word: [Letter]) -> Bool {
  place.node == @lexicon.trie.node_of(key_of(word))
    and paid + place.owed == @uncounted(previous, word)
    and if place.node is not none {
      paid == 0 and place.previous == @leader(previous) and place.hints == hints_in(word)
    }
}

// This is why a place needs only one number for all the ways that a word may go uncounted.
proof fn one_more_uncounted(prices: Prices, previous: [Letter], word: [Letter]) {
  require word.size > 1
  claim prices.uncounted(previous, word)
    == prices.carried(previous, word[..word.size - 1]) + prices.weights.unknown_letter
}

proof fn reads_a_letter(
  prices: Prices,
  place: Place,
  paid: Int,
  previous: [Letter],
  word: [Letter],
) {
  require word.size > 0, place.is_within(max_letters)
  require prices.stands_for(place, paid, previous, word[..word.size - 1])
  claim prices.has_read(prices.after_letter(place, word[word.size - 1].key), paid, previous, word)

  prove key_of(word)[..word.size - 1] == key_of(word[..word.size - 1])

  if word.size > 1 { one_more_uncounted(prices, previous, word) }
}

proof fn prices_a_word(
  prices: Prices,
  place: Place,
  paid: Int,
  previous: [Letter],
  word: [Letter],
) {
  require place.is_within(max_letters + 1), prices.has_read(place, paid, previous, word)
  claim paid + prices.word_cost(place) == prices.price(previous, word)
}

proof fn takes_a_step(
  prices: Prices,
  place: Place,
  paid: Int,
  previous: [Letter],
  word: [Letter],
  ends_word: Bool,
) {
  require word.size > 0, place.is_within(max_letters)
  require prices.stands_for(place, paid, previous, word[..word.size - 1])

  spec letter = word[word.size - 1]
  spec step = prices.step(place, letter, if ends_word { :end_word } else { :go_on })
  claim if not ends_word {
    prices.stands_for(step.place, paid + step.cost, previous, word)
  }

  claim if ends_word {
    paid + step.cost == prices.price(previous, word) + prices.price_to_end(letter.gap)
      and prices.stands_for(step.place, 0, if letter.gap is :stop { [] } else { word }, [])
  }

  // After the letter, the place stands for the whole word, and so gives the word's price.
  reads_a_letter(prices, place, paid, previous, word)
  prices_a_word(prices, prices.after_letter(place, letter.key), paid, previous, word)
}

// A walk has paid for its finished words, and its place stands for the unfinished one.
spec fn Prices.keeps_up(self, letters: [Letter], ends: [Bool]) -> Bool {
  walk = @walk(letters, ends)
  finished = ends[..word_start(ends)]
  ends.size <= letters.size
    and @stands_for(
      walk.place,
      walk.cost - @total(letters, finished),
      word_to_pair(letters, finished),
      letters[finished.size..ends.size],
    )
}

proof fn walk_keeps_up(prices: Prices, letters: [Letter], ends: [Bool]) {
  require ends.size <= letters.size <= max_letters
  decreases ends.size
  claim prices.keeps_up(letters, ends)

  if ends.size > 0 {
    spec before = ends[..ends.size - 1]
    spec finished = before[..word_start(before)]
    spec word = letters[finished.size..ends.size]
    spec walk = prices.walk(letters, before)
    walk_keeps_up(prices, letters, before)
    takes_a_step(
      prices,
      walk.place,
      walk.cost - prices.total(letters, finished),
      word_to_pair(letters, finished),
      word,
      ends[before.size],
    )
  }
}
