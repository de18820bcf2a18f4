// Finds the cheapest divisions of a list of letters. This is Viterbi's algorithm, keeping the best
// few paths to each place. A division has just one way through the places, so none is found twice.

part proofs/search

import ./letters { Letter, is_allowed, is_division }
import ./limits { max_letters }
import ./pricing { Move, Place, Prices, start }

// A division, which says for each letter whether a word ends there.
pub data Found { ends: List<Bool>, cost: Int, word_count: Int }

// Whether the first cost and number of words come before the second.
pub spec fn outranks(cost: Int, word_count: Int, other_cost: Int, other_word_count: Int) -> Bool {
  cost < other_cost or cost == other_cost and word_count < other_word_count
}

// A division of the letters so far. Paths share their finished words, which are freed once no path
// needs them.
data Path {
  cost: Int = 0,
  word_count: Int = 0,
  // The number of letters in the unfinished word.
  unfinished: Size = 0,
  // This path as it was just before the last letter of its last finished word.
  earlier: Frozen<Path>? = none,
}

// The best paths to each place, in order.
type Frontier = Map<Place, List<Path>>

// Returns the best divisions in order: `limit` of them, or all that there are if that's fewer.
//
// It's `internal` for the sake of callers' releases. If it were `pub`, each would have to prove its
// `proved require` again, and most of the package with it.
internal fn cheapest(prices: Prices, letters: [Letter], limit: Size) -> List<Found> {
  proved require letters.is_empty() or letters[letters.size - 1].gap is :stop
  proved require letters.size <= max_letters
  claim result.size <= limit
  claim every found in result {
    is_division(letters, found.ends)
      and found.cost == prices.walk(letters, found.ends).cost
      and found.word_count == found.ends.count_of(true)
  }

  claim every j in 0..result.size {
    every i in 0..j {
      result[i].ends != result[j].ends
        and not outranks(result[j].cost, result[j].word_count, result[i].cost, result[i].word_count)
    }
  }

  claim every ends: List<Bool> {
    if is_division(letters, ends) and not result.any(found => found.ends == ends) {
      result.size == limit and every found in result {
        not outranks(
          prices.walk(letters, ends).cost,
          ends.count_of(true),
          found.cost,
          found.word_count,
        )
      }
    }
  }

  if limit == 0 { return [] }
  var frontier = Frontier()
  frontier[start] = [Path {}]
  for at in 0..letters.size {
    invariant is_sound(prices, letters, at, frontier, limit)
    invariant is_complete(prices, letters, at, frontier, limit)

    frontier = advanced(prices, letters, at, frontier, limit)
  }

  // Ending a word wherever one may end is a division, so some path has come back to the start.
  spec shortest = letters.map(letter => letter.may_end())
  prove is_division(letters, shortest) and prices.walk(letters, shortest).place == start
  paths = frontier.get(start) else never
  found = paths.map(path => Found {
    ends: path.list_ends(),
    cost: path.cost,
    word_count: path.word_count,
  })

  prove every ends: List<Bool> {
    if is_division(letters, ends) {
      covers(paths, candidate(prices, letters, ends, false), limit)
    }
  } by {
    prove prices.walk(letters, ends).place == start
  }

  found
}

// Takes every path past letters[at], in each way that it can go.
fn advanced(
  prices: Prices,
  letters: [Letter],
  at: Size,
  frontier: Frontier,
  limit: Size,
) -> Frontier {
  proved require at < letters.size <= max_letters and limit > 0
  proved require is_sound(prices, letters, at, frontier, limit)
  proved require is_complete(prices, letters, at, frontier, limit)
  claim is_sound(prices, letters, at + 1, result, limit)
  claim is_complete(prices, letters, at + 1, result, limit)

  proof origins_are_in(prices, letters, at, frontier, limit)
  var next = Frontier()
  for place, paths in frontier {
    invariant is_sound(prices, letters, at + 1, next, limit)  // No path is wrong or repeated.
    invariant has_followed_all_but(prices, letters, at, _rest, next, limit)

    spec before = next
    for tried, move in Move.all {
      invariant is_sound(prices, letters, at + 1, next, limit)  // Each `follow` keeps that so.
      invariant has_followed_first_moves(prices, letters, at, place, tried, before, next, limit)

      if can_make(place, letters[at], move) {
        follow(edit next, prices, letters, at, place, paths, move, limit)
      }
    }
  }

  next
}

fn can_make(place: Place, letter: Letter, move: Move) -> Bool {
  letter.allows(move.ends_word) and place.allows(letter.gap, move)
}

// Takes the paths at one place past letters[at] in one way, and keeps those that are good enough.
fn follow(
  edit next: Frontier,
  prices: Prices,
  letters: [Letter],
  at: Size,
  place: Place,
  paths: [Path],
  move: Move,
  limit: Size,
) {
  proved require at < letters.size <= max_letters and limit > 0
  proved require can_make(place, letters[at], move)
  proved require are_sound(prices, letters, at, place, paths, limit)
  proved require is_sound(prices, letters, at + 1, next, limit)
  proved require has_none_from(prices, letters, place, move, next)
  claim is_sound(prices, letters, at + 1, next, limit)
  claim only_gains_from(prices, letters, place, move, old next, next)
  claim still_accounts(prices, letters, at + 1, old next, next, limit)
  claim accounts_for_move(prices, letters, at, place, paths, move, next, limit)

  step = prices.step(place, letters[at], move)
  longer = paths.map(path => path.extended(move.ends_word, step.cost))
  proof all_one_move_on(prices, letters, at, place, paths, move, longer, limit)
  admit(edit next, prices, letters, at + 1, step.place, longer, limit)
  proof move_is_accounted_for(prices, letters, at, place, paths, move, longer, next, limit)
}

// Adds paths of `done` letters to those at their place, and keeps the best `limit` there.
fn admit(
  edit next: Frontier,
  prices: Prices,
  letters: [Letter],
  done: Size,
  place: Place,
  paths: [Path],
  limit: Size,
) {
  proved require done <= max_letters and is_sound(prices, letters, done, next, limit)
  proved require are_sound(prices, letters, done, place, paths, limit)
  proved require if next.get(place) is some(kept) { are_apart(kept, paths) }
  claim is_sound(prices, letters, done, next, limit)
  claim every reached, kept in next {
    every path in kept {
      reached == place and paths.has(path)
        or (old next).get(reached) is some(before) and before.has(path)
    }
  }

  claim still_accounts(prices, letters, done, old next, next, limit)
  claim accounts_for_paths(prices, letters, done, place, paths, next, limit)

  edit best = next.get_or_insert(place, [])
  best = merged(best, paths, limit)
}

// Returns the best `limit` paths of two ordered lists.
fn merged(left: [Path], right: [Path], limit: Size) -> List<Path> {
  proved require is_in_order(left), is_in_order(right)
  claim is_in_order(result) and result.size == min(limit, left.size + right.size)
  claim every path in result { left.has(path) or right.has(path) }
  claim if are_different(left) and are_different(right) and are_apart(left, right) {
    are_different(result)
  }

  claim every rival: Candidate {
    if covers(left, rival, limit) or covers(right, rival, limit) { covers(result, rival, limit) }
  }

  var best = List<Path>(), i: Size = 0, j: Size = 0
  while best.size < limit and (i < left.size or j < right.size) {
    decreases limit - best.size
    invariant i <= left.size and j <= right.size and best.size == i + j and best.size <= limit
    invariant every path in best { left[..i].has(path) or right[..j].has(path) }
    invariant every k in 0..i { best.has(left[k]) }
    invariant every k in 0..j { best.has(right[k]) }
    invariant every path in best {
      (i == left.size or not left[i].beats(path)) and (j == right.size or not right[j].beats(path))
    }

    if i == left.size or j < right.size and right[j].beats(left[i]) {
      best.push(right[j])
      j += 1
    } else {
      best.push(left[i])
      i += 1
    }
  }

  best
}

fn Path.beats(self, other: Path) -> Bool { (@cost, @word_count) < (other.cost, other.word_count) }

fn Path.extended(self, ends_word: Bool, step_cost: Int) -> Path {
  proved require 0 <= @cost + step_cost <= Int.max_value()
  proved require @word_count <= @ends().size < max_letters
  claim result.ends() == @ends() + [ends_word]

  cost = @cost + step_cost
  if ends_word {
    Path { cost, word_count: @word_count + 1, unfinished: 0, earlier: Frozen.of(self) }
  } else {
    Path { ..self, cost, unfinished: @unfinished + 1 }
  }
}

fn Path.list_ends(self) -> List<Bool> {
  claim result == @ends()

  var backward = List<Bool>(), path = copy self
  loop {
    invariant path.ends() + backward.reversed() == @ends()
    decreases path.ends().size

    backward.grow_by(path.unfinished, false)
    earlier = path.earlier else return backward.reversed()
    backward.push(true)
    path = earlier.value
  }
}
