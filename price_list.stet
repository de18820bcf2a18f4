// README.md's costs, word by word, as the claims use them. None of this runs. It must call nothing
// in pricing.stet or contractions.stet, which are proved to agree with it.

part of pricing

// What a division costs: the sum of its words.
pub spec fn Prices.total(self, letters: [Letter], ends: [Bool]) -> Int {
  decreases ends.size

  if not 0 < ends.size <= letters.size { return 0 }
  earlier = ends[..word_start(ends[..ends.size - 1])]
  @total(letters, earlier)
    + @price(word_to_pair(letters, earlier), letters[earlier.size..ends.size])
    + @price_to_end(letters[ends.size - 1].gap)
}

// Where the word begins that these ends leave unfinished.
spec fn word_start(ends: [Bool]) -> Int {
  claim 0 <= result <= ends.size

  if ends.size == 0 or ends[ends.size - 1] { ends.size } else { word_start(ends[..ends.size - 1]) }
}

// The last of these words, or no letters if punctuation follows it.
spec fn word_to_pair(letters: [Letter], ends: [Bool]) -> [Letter] {
  if not 0 < ends.size <= letters.size or letters[ends.size - 1].gap is :stop { return [] }
  letters[word_start(ends[..ends.size - 1])..ends.size]
}

// A word takes the cheapest price that applies to it.
spec fn Prices.price(self, previous: [Letter], word: [Letter]) -> Int {
  decreases word.size

  unknown = @lexicon.rarest_cost + @weights.unknown_word + @price_of_unknown(word)
  whole = min(unknown, @price_if_counted(previous, word) else unknown)
  stem = stem_size(word)
  if stem == 0 or overruns(word[stem..]) { return whole }
  min(whole, @price(previous, word[..stem]) + @price_of_unknown(word[stem..]))
}

// Whether the letters after an apostrophe begin as a contraction ends, and go on past that.
spec fn overruns(suffix: [Letter]) -> Bool {
  suffix.size > 1 and suffix[0].key is 's' | 't' | 'd' | 'm'
    or suffix.size > 2 and (suffix[0].key, suffix[1].key) is ('r', 'e') | ('v', 'e') | ('l', 'l')
}

spec fn Prices.price_of_unknown(self, letters: [Letter]) -> Int {
  letters.size * @weights.unknown_letter + hints_in(letters) * @weights.strong_hint
}

// The price of a word that was counted, alone or as the second of a pair.
spec fn Prices.price_if_counted(self, previous: [Letter], word: [Letter]) -> Int? {
  key = key_of(word)
  penalty = max(hints_in(word) - @lexicon.hints_spelled(key), 0) * @weights.weak_hint
  alone = @lexicon.cost_alone(key)
  if previous.size > 0 and @lexicon.cost_paired(key_of(previous), key) is some(paired) {
    return min(paired, alone else paired) + penalty
  }

  (try alone) + penalty
}

// The number of letters before the last apostrophe inside a word, or 0 if it has none.
spec fn stem_size(word: [Letter]) -> Int {
  claim result == 0 or 0 < result < word.size

  if word.size < 2 { return 0 }
  if word[word.size - 2].gap is :apostrophe | :plural {
    word.size - 1
  } else {
    stem_size(word[..word.size - 1])
  }
}

// An apostrophe after a single s is a :plural, where a word only pays for splitting.
spec fn Prices.price_to_end(self, gap: Gap) -> Int {
  match gap {
    :space | :stop => 0
    :in_number => @split_price + @weights.strong_hint
    :apostrophe => @split_price + @weights.weak_hint
    :inside | :plain | :hint | :plural => @split_price
  }
}
