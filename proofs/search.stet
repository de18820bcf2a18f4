// The terms and lemmas that the search's proofs use.

part of search

// A division of the first letters, with its rank.
spec data Candidate { ends: List<Bool>, cost: Int, word_count: Int }

spec fn falses(count: Int) -> [Bool] {
  claim result.size == max(count, 0) and every item in result { not item }

  if count <= 0 { [] } else { falses(count - 1) + [false] }
}

spec fn Path.choices(self) -> [Bool] {
  if @earlier is some(earlier) {
    earlier.choices() + [true] + falses(@unfinished)
  } else {
    falses(@unfinished)
  }
}

spec fn is_in_order(paths: [Path]) -> Bool {
  every j in 0..paths.size {
    every i in 0..j { not paths[j].beats(paths[i]) }
  }
}

spec fn are_different(paths: [Path]) -> Bool {
  every j in 0..paths.size {
    every i in 0..j { paths[i].choices() != paths[j].choices() }
  }
}

spec fn are_apart(left: [Path], right: [Path]) -> Bool {
  every a in left {
    every b in right { a.choices() != b.choices() }
  }
}

spec fn Path.is_as_good_as(self, rival: Candidate) -> Bool {
  @cost < rival.cost or @cost == rival.cost and @word_count <= rival.word_count
}

// The rival is one of these paths, or there's no room for it because `limit` of them are as good.
spec fn covers(paths: [Path], rival: Candidate, limit: Int) -> Bool {
  (any path in paths { path.choices() == rival.ends and path.is_as_good_as(rival) })
    or paths.size == limit and every path in paths { path.is_as_good_as(rival) }
}

spec fn candidate(prices: Prices, letters: [Letter], ends: [Bool]) -> Candidate {
  Candidate { ends, cost: prices.walk(letters, ends).cost, word_count: ends.count_of(true) }
}

// The path divides the first `done` letters, leads to this place, and has its true rank.
spec fn is_real(prices: Prices, letters: [Letter], done: Int, place: Place, path: Path) -> Bool {
  ends = path.choices()
  walk = prices.walk(letters, ends)
  ends.size == done
    and is_allowed(letters, ends)
    and walk.place == place
    and walk.cost == path.cost
    and ends.count_of(true) == path.word_count
}

spec fn are_sound(
  prices: Prices,
  letters: [Letter],
  done: Int,
  place: Place,
  paths: [Path],
  limit: Int,
) -> Bool {
  place.is_within(done)
    and paths.size <= limit
    and is_in_order(paths)
    and are_different(paths)
    and every path in paths { is_real(prices, letters, done, place, path) }
}

// The frontier has nothing that it shouldn't.
spec fn is_sound(
  prices: Prices,
  letters: [Letter],
  done: Int,
  frontier: Frontier,
  limit: Int,
) -> Bool {
  every place, paths in frontier { are_sound(prices, letters, done, place, paths, limit) }
}

spec fn accounts_for(
  prices: Prices,
  letters: [Letter],
  frontier: Frontier,
  ends: [Bool],
  limit: Int,
) -> Bool {
  frontier.get(prices.walk(letters, ends).place) is some(paths)
    and covers(paths, candidate(prices, letters, ends), limit)
}

// The frontier has dropped no division of the first `done` letters that it should have kept.
spec fn is_complete(
  prices: Prices,
  letters: [Letter],
  done: Int,
  frontier: Frontier,
  limit: Int,
) -> Bool {
  every ends: List<Bool> {
    if ends.size == done and is_allowed(letters, ends) {
      accounts_for(prices, letters, frontier, ends, limit)
    }
  }
}

// The place where the last of these choices was made.
spec fn origin(prices: Prices, letters: [Letter], ends: [Bool]) -> Place {
  prices.walk(letters, ends[..max(ends.size - 1, 0)]).place
}

spec fn comes_from(
  prices: Prices,
  letters: [Letter],
  ends: [Bool],
  place: Place,
  move: Move,
) -> Bool {
  ends.size > 0 and ends[ends.size - 1] == move.ends_word and origin(prices, letters, ends) == place
}

proof fn one_more_choice(prices: Prices, letters: [Letter], ends: [Bool], ends_word: Bool) {
  require ends.size < letters.size <= max_letters

  spec before = prices.walk(letters, ends)
  spec after = prices.walk(letters, ends + [ends_word])
  spec step =
    prices.step(before.place, letters[ends.size], if ends_word { :end_word } else { :go_on })
  claim after.place == step.place and after.cost == before.cost + step.cost
  claim origin(prices, letters, ends + [ends_word]) == before.place
  claim (ends + [ends_word]).count_of(true) == ends.count_of(true) + Int(ends_word)
  claim if is_allowed(letters, ends) and letters[ends.size].allows(ends_word) {
    is_allowed(letters, ends + [ends_word])
  }
}
