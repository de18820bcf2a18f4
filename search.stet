// Finds the cheapest divisions of a list of letters. This is Viterbi's algorithm, keeping the best
// few paths to each place. A path's choices decide its place, so no division is found twice.

import ./letters { Letter }
import ./pricing { Place, Prices, start }

// A division, which says for each letter whether a word ends there.
pub data Found { ends: List<Bool>, cost: Int, word_count: Int }

// A division of the letters so far. Paths share their finished words, which are freed once no path
// needs them.
data Path {
  cost: Int = 0,
  word_count: Int = 0,
  // The number of letters in the unfinished word.
  unfinished: Size = 0,
  // This path as it was just before the last letter of its last finished word.
  earlier: Frozen<Path>? = none,
}

// The best paths to each place, in order.
type Frontier = Map<Place, List<Path>>

// Returns the best divisions in order: `limit` of them, or all that there are if that's fewer.
pub fn cheapest(prices: Prices, letters: [Letter], limit: Size) -> List<Found> {
  var frontier = Frontier()
  frontier[start] = [Path {}]
  for letter in letters { frontier = advanced(prices, frontier, letter, limit) }

  paths = frontier.get(start) else panic("the last letter ends a word")
  paths.first_items(limit)
    .map(path => Found { ends: path.ends(), cost: path.cost, word_count: path.word_count })
}

fn advanced(prices: Prices, frontier: Frontier, letter: Letter, limit: Size) -> Frontier {
  var next = Frontier()
  for place, paths in frontier {
    for ends_word in [false, true] {
      if not letter.gap.allows(ends_word) { continue }
      step = prices.step(place, letter, ends_word)
      edit best = next.get_or_insert(step.place, [])
      best = merged(best, paths.map(path => path.extended(ends_word, step.cost)), limit)
    }
  }

  next
}

// Returns the best `limit` paths of two ordered lists.
fn merged(left: [Path], right: [Path], limit: Size) -> List<Path> {
  var best = List<Path>(), i: Size = 0, j: Size = 0
  while best.size < limit and (i < left.size or j < right.size) {
    if i == left.size or j < right.size and right[j].beats(left[i]) {
      best.push(right[j])
      j += 1
    } else {
      best.push(left[i])
      i += 1
    }
  }

  best
}

fn Path.beats(self, other: Path) -> Bool { (@cost, @word_count) < (other.cost, other.word_count) }

fn Path.extended(self, ends_word: Bool, step_cost: Int) -> Path {
  cost = @cost + step_cost
  if ends_word {
    Path { cost, word_count: @word_count + 1, unfinished: 0, earlier: Frozen.of(self) }
  } else {
    Path { ..self, cost, unfinished: @unfinished + 1 }
  }
}

fn Path.ends(self) -> List<Bool> {
  var backward = List<Bool>(), path = copy self
  loop {
    backward.grow_by(path.unfinished, false)
    earlier = path.earlier else return backward.reversed()
    backward.push(true)
    path = earlier.value
  }
}
