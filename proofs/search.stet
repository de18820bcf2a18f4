// The terms and lemmas that the search's proofs use. The ends of the first letters don't decide a
// place alone, so they come with `will_overrun`, the unfinished word's guess (see pricing.stet).

part of search

// A division of the first letters, with its rank.
spec data Candidate { ends: List<Bool>, cost: Int, word_count: Int }

spec fn falses(count: Int) -> [Bool] {
  claim result.size == max(count, 0) and every item in result { not item }

  if count <= 0 { [] } else { falses(count - 1) + [false] }
}

// For each of its letters, whether a word ends there.
spec fn Path.ends(self) -> [Bool] {
  if @earlier is some(earlier) {
    earlier.ends() + [true] + falses(@unfinished)
  } else {
    falses(@unfinished)
  }
}

spec fn is_in_order(paths: [Path]) -> Bool {
  every j in 0..paths.size {
    every i in 0..j { not paths[j].beats(paths[i]) }
  }
}

spec fn are_different(paths: [Path]) -> Bool {
  every j in 0..paths.size {
    every i in 0..j { paths[i].ends() != paths[j].ends() }
  }
}

spec fn are_apart(left: [Path], right: [Path]) -> Bool {
  every a in left {
    every b in right { a.ends() != b.ends() }
  }
}

spec fn Path.is_as_good_as(self, rival: Candidate) -> Bool {
  @cost < rival.cost or @cost == rival.cost and @word_count <= rival.word_count
}

// The rival is one of these paths, or there's no room for it because `limit` of them are as good.
spec fn covers(paths: [Path], rival: Candidate, limit: Int) -> Bool {
  (any path in paths { path.ends() == rival.ends and path.is_as_good_as(rival) })
    or paths.size == limit and every path in paths { path.is_as_good_as(rival) }
}

spec fn candidate(
  prices: Prices,
  letters: [Letter],
  ends: [Bool],
  will_overrun: Bool,
) -> Candidate {
  cost = prices.walk_given(letters, ends, will_overrun).cost
  Candidate { ends, cost, word_count: ends.count_of(true) }
}

// The path divides the first `done` letters, leads to this place, and has its true rank.
spec fn is_real(prices: Prices, letters: [Letter], done: Int, place: Place, path: Path) -> Bool {
  ends = path.ends()
  walk = prices.walk_given(letters, ends, place.will_overrun)
  ends.size == done
    and is_allowed(letters, ends)
    and walk.place == place
    and walk.cost == path.cost
    and ends.count_of(true) == path.word_count
}

spec fn are_sound(
  prices: Prices,
  letters: [Letter],
  done: Int,
  place: Place,
  paths: [Path],
  limit: Int,
) -> Bool {
  place.is_within(done)
    and paths.size <= limit
    and is_in_order(paths)
    and are_different(paths)
    and every path in paths { is_real(prices, letters, done, place, path) }
}

// The frontier has nothing that it shouldn't.
spec fn is_sound(
  prices: Prices,
  letters: [Letter],
  done: Int,
  frontier: Frontier,
  limit: Int,
) -> Bool {
  every place, paths in frontier { are_sound(prices, letters, done, place, paths, limit) }
}

spec fn accounts_for(
  prices: Prices,
  letters: [Letter],
  frontier: Frontier,
  ends: [Bool],
  will_overrun: Bool,
  limit: Int,
) -> Bool {
  frontier.get(prices.walk_given(letters, ends, will_overrun).place) is some(paths)
    and covers(paths, candidate(prices, letters, ends, will_overrun), limit)
}

// The frontier has dropped no division of the first `done` letters that it should have kept.
spec fn is_complete(
  prices: Prices,
  letters: [Letter],
  done: Int,
  frontier: Frontier,
  limit: Int,
) -> Bool {
  every ends: List<Bool> {
    every will_overrun: Bool {
      if ends.size == done and is_allowed(letters, ends) {
        accounts_for(prices, letters, frontier, ends, will_overrun, limit)
      }
    }
  }
}

// The place from which the last of these letters was read.
spec fn origin(prices: Prices, letters: [Letter], ends: [Bool], will_overrun: Bool) -> Place {
  opaque

  earlier = ends[..max(ends.size - 1, 0)]
  prices.walk_given(
    letters,
    earlier,
    pricing.will_overrun_before(letters, ends, will_overrun),
  ).place
}

spec fn comes_from(
  prices: Prices,
  letters: [Letter],
  ends: [Bool],
  will_overrun: Bool,
  place: Place,
  move: Move,
) -> Bool {
  pricing.last_move(letters, ends, will_overrun) == move
    and origin(prices, letters, ends, will_overrun) == place
}

spec fn has_none_from(
  prices: Prices,
  letters: [Letter],
  place: Place,
  move: Move,
  next: Frontier,
) -> Bool {
  every reached, kept in next {
    every path in kept {
      not comes_from(prices, letters, path.ends(), reached.will_overrun, place, move)
    }
  }
}

// Each path that `next` has and `before` hadn't came by this move from this place.
spec fn only_gains_from(
  prices: Prices,
  letters: [Letter],
  place: Place,
  move: Move,
  before: Frontier,
  next: Frontier,
) -> Bool {
  every reached, kept in next {
    every path in kept {
      comes_from(prices, letters, path.ends(), reached.will_overrun, place, move)
        or before.get(reached) is some(earlier) and earlier.has(path)
    }
  }
}

// `next` accounts for each division that `before` did.
spec fn still_accounts(
  prices: Prices,
  letters: [Letter],
  done: Int,
  before: Frontier,
  next: Frontier,
  limit: Int,
) -> Bool {
  every ends: List<Bool> {
    every will_overrun: Bool {
      if ends.size == done and accounts_for(prices, letters, before, ends, will_overrun, limit) {
        accounts_for(prices, letters, next, ends, will_overrun, limit)
      }
    }
  }
}

// `next` accounts for each division that these paths cover at this place.
spec fn accounts_for_paths(
  prices: Prices,
  letters: [Letter],
  done: Int,
  place: Place,
  paths: [Path],
  next: Frontier,
  limit: Int,
) -> Bool {
  every ends: List<Bool> {
    every will_overrun: Bool {
      if ends.size == done
          and prices.walk_given(letters, ends, will_overrun).place == place
          and covers(paths, candidate(prices, letters, ends, will_overrun), limit) {
        accounts_for(prices, letters, next, ends, will_overrun, limit)
      }
    }
  }
}

// `next` accounts for each division that's this move on from one that these paths cover.
spec fn accounts_for_move(
  prices: Prices,
  letters: [Letter],
  at: Size,
  place: Place,
  paths: [Path],
  move: Move,
  next: Frontier,
  limit: Int,
) -> Bool {
  every ends: List<Bool> {
    every will_overrun: Bool {
      if ends.size == at + 1
          and comes_from(prices, letters, ends, will_overrun, place, move)
          and covers(paths, candidate(prices, letters, ends[..at], place.will_overrun), limit) {
        accounts_for(prices, letters, next, ends, will_overrun, limit)
      }
    }
  }
}

// `next` has no path from the places that are left, and accounts for all that comes from others.
spec fn has_followed_all_but(
  prices: Prices,
  letters: [Letter],
  at: Size,
  left: SpecMap<Place, List<Path>>,
  next: Frontier,
  limit: Int,
) -> Bool {
  (every reached, kept in next {
    every path in kept {
      not left.has(origin(prices, letters, path.ends(), reached.will_overrun))
    }
  })
    and every ends: List<Bool> {
      every will_overrun: Bool {
        if ends.size == at + 1
            and is_allowed(letters, ends)
            and not left.has(origin(prices, letters, ends, will_overrun)) {
          accounts_for(prices, letters, next, ends, will_overrun, limit)
        }
      }
    }
}

// `next` is `before` with just the first `tried` moves from this place followed too.
spec fn has_followed_first_moves(
  prices: Prices,
  letters: [Letter],
  at: Size,
  place: Place,
  tried: Int,
  before: Frontier,
  next: Frontier,
  limit: Int,
) -> Bool {
  (every reached, kept in next {
    every path in kept {
      origin(prices, letters, path.ends(), reached.will_overrun) == place
          and Int(pricing.last_move(letters, path.ends(), reached.will_overrun)) < tried
        or before.get(reached) is some(earlier) and earlier.has(path)
    }
  })
    and every ends: List<Bool> {
      every will_overrun: Bool {
        if ends.size == at + 1
            and is_allowed(letters, ends)
            and (accounts_for(prices, letters, before, ends, will_overrun, limit)
              or origin(prices, letters, ends, will_overrun) == place
                and Int(pricing.last_move(letters, ends, will_overrun)) < tried) {
          accounts_for(prices, letters, next, ends, will_overrun, limit)
        }
      }
    }
}

// Each longer path is the one in the same position, with one more letter at this cost.
spec fn are_extended(paths: [Path], longer: [Path], ends_word: Bool, step_cost: Int) -> Bool {
  longer.size == paths.size and every i, path in longer {
    path.ends() == paths[i].ends() + [ends_word]
      and path.cost == paths[i].cost + step_cost
      and path.word_count == paths[i].word_count + Int(ends_word)
  }
}

// A real path is still real after any move that it can make.
proof fn one_move_on(
  prices: Prices,
  letters: [Letter],
  at: Size,
  place: Place,
  move: Move,
  path: Path,
  longer: Path,
) {
  require at < letters.size <= max_letters, place.is_within(at), can_make(place, letters[at], move)
  require is_real(prices, letters, at, place, path)

  spec step = prices.step(place, letters[at], move)

  require longer.ends() == path.ends() + [move.ends_word]
  require longer.cost == path.cost + step.cost
  require longer.word_count == path.word_count + Int(move.ends_word)

  claim is_real(prices, letters, at + 1, step.place, longer)
  claim comes_from(prices, letters, longer.ends(), step.place.will_overrun, place, move)

  prove longer.ends()[..at] == path.ends()
  pricing.allowed_move_is_last(prices, letters, path.ends(), place, move)
}

// The same of all the paths at a place.
proof fn all_one_move_on(
  prices: Prices,
  letters: [Letter],
  at: Size,
  place: Place,
  paths: [Path],
  move: Move,
  longer: [Path],
  limit: Size,
) {
  require at < letters.size <= max_letters, can_make(place, letters[at], move)
  require are_sound(prices, letters, at, place, paths, limit)

  spec step = prices.step(place, letters[at], move)

  require are_extended(paths, longer, move.ends_word, step.cost)

  claim every i, path in longer {
    is_real(prices, letters, at + 1, step.place, path)
      and comes_from(prices, letters, path.ends(), step.place.will_overrun, place, move)
  } by {
    one_move_on(prices, letters, at, place, move, paths[i], path)
  }
}

// Any division of the first letters is one move on from a shorter one.
proof fn one_move_back(
  prices: Prices,
  letters: [Letter],
  at: Size,
  ends: [Bool],
  will_overrun: Bool,
) {
  require ends.size == at + 1, at < letters.size <= max_letters

  spec place = origin(prices, letters, ends, will_overrun)
  spec move = pricing.last_move(letters, ends, will_overrun)
  spec before = prices.walk_given(letters, ends[..at], place.will_overrun)
  spec after = prices.walk_given(letters, ends, will_overrun)
  claim before.place == place and place.is_within(at)
  claim after.place == prices.step(place, letters[at], move).place
  claim after.cost == before.cost + prices.step(place, letters[at], move).cost
  claim ends == ends[..at] + [move.ends_word]
  claim ends.count_of(true) == ends[..at].count_of(true) + Int(move.ends_word)
  claim if is_allowed(letters, ends) {
    is_allowed(letters, ends[..at]) and can_make(place, letters[at], move)
  }

  // So dropping the wrong guesses never drops a division.
  pricing.last_move_is_allowed(prices, letters, ends, will_overrun)
}

// A complete frontier covers each longer division as it was one letter earlier, and at a place that
// allows its last move.
proof fn origins_are_in(
  prices: Prices,
  letters: [Letter],
  at: Size,
  frontier: Frontier,
  limit: Size,
) {
  require at < letters.size <= max_letters, is_complete(prices, letters, at, frontier, limit)
  claim every ends: List<Bool> {
    every will_overrun: Bool {
      place = origin(prices, letters, ends, will_overrun)
      if ends.size == at + 1 and is_allowed(letters, ends) {
        can_make(place, letters[at], pricing.last_move(letters, ends, will_overrun))
          and frontier.get(place) is some(paths)
          and covers(paths, candidate(prices, letters, ends[..at], place.will_overrun), limit)
      }
    }
  } by {
    one_move_back(prices, letters, at, ends, will_overrun)
  }
}

// If each path is made longer in the same way, they still cover a rival that's made longer so too.
proof fn longer_paths_cover(
  paths: [Path],
  longer: [Path],
  rival: Candidate,
  longer_rival: Candidate,
  ends_word: Bool,
  limit: Int,
) {
  require covers(paths, rival, limit), longer.size == paths.size
  require longer_rival.ends == rival.ends + [ends_word]
  require every i, path in longer {
    path.ends() == paths[i].ends() + [ends_word]
      and path.cost - paths[i].cost == longer_rival.cost - rival.cost
      and path.word_count - paths[i].word_count == longer_rival.word_count - rival.word_count
  }

  claim covers(longer, longer_rival, limit)
}

// To account for a move, it's enough to account for the paths that it makes.
proof fn move_is_accounted_for(
  prices: Prices,
  letters: [Letter],
  at: Size,
  place: Place,
  paths: [Path],
  move: Move,
  longer: [Path],
  next: Frontier,
  limit: Size,
) {
  require at < letters.size <= max_letters, place.is_within(at)

  spec step = prices.step(place, letters[at], move)

  require are_extended(paths, longer, move.ends_word, step.cost)
  require accounts_for_paths(prices, letters, at + 1, step.place, longer, next, limit)

  claim accounts_for_move(prices, letters, at, place, paths, move, next, limit)

  prove every ends: List<Bool> {
    every will_overrun: Bool {
      if ends.size == at + 1
          and comes_from(prices, letters, ends, will_overrun, place, move)
          and covers(paths, candidate(prices, letters, ends[..at], place.will_overrun), limit) {
        prices.walk_given(letters, ends, will_overrun).place == step.place
          and covers(longer, candidate(prices, letters, ends, will_overrun), limit)
      }
    }
  } by {
    // The division takes the same step as the paths do,
    one_move_back(prices, letters, at, ends, will_overrun)

    // so those that covered it before still do.
    longer_paths_cover(
      paths,
      longer,
      candidate(prices, letters, ends[..at], place.will_overrun),
      candidate(prices, letters, ends, will_overrun),
      move.ends_word,
      limit,
    )
  }
}
