// Turns counts into whole-number costs, and keeps them in a trie. A cost is in hundredths of a bit,
// so a word that's half as common costs 100 more.

import ./letters { Letter, letters_of }

// A node of the trie, which stands for the letters that lead to it.
pub type Node = Size

pub const root: Node = 0

// Counts are added up in an i128, so no share of their total takes more than 127 bits.
pub const max_cost = 12_700

pub type Cost = Int where 0 <= it <= max_cost

pub type Lexicon {
  children: Map<(Node, Char), Node> = Map(),
  word_costs: Map<Node, Cost> = Map(),
  pair_costs: Map<(Node, Node), Cost> = Map(),
  pair_leaders: Set<Node> = Set(),
  spelled_hints: Map<Node, Size> = Map(),
  // The cost of the rarest counted word, or 0 if there are none.
  pub readonly rarest_cost: Cost = 0,
}
  claim every _, child in @children { child != root }
  claim every pair, _ in @pair_costs { @pair_leaders.has(pair.0) }

// A count was below zero. The entry is what it was given for.
pub data NegativeCount { entry: Text }

pub NegativeCount is Shown {
  fn text(self) -> Text { "the count of \"{@entry}\" is negative" }
}

pub fn Lexicon.new(words: [(Text, Int)], pairs: [(Text, Text, Int)] = []) -> Lexicon
    fails NegativeCount {
  var lexicon = Lexicon {}
  word_counts = lexicon.count_words(words)
  pair_counts = lexicon.count_pairs(pairs)
  lexicon.price_words(word_counts)
  lexicon.price_pairs(pair_counts, word_counts)
  lexicon
}

// Returns none if no word of the lexicon starts with those letters.
pub fn Lexicon.child(self, parent: Node, key: Char) -> Node? { @children.get((parent, key)) }

// The node that these letters lead to.
pub spec fn Lexicon.node_of(self, key: [Char]) -> Node? {
  claim (result == root) == (key.size == 0)

  if key.size == 0 { return root }
  @child(try @node_of(key[..key.size - 1]), key[key.size - 1])
}

// Returns none if the word wasn't counted.
pub fn Lexicon.word_cost(self, word: Node) -> Cost? { @word_costs.get(word) }

// Returns the cost of the second word right after the first, or none if that pair wasn't counted.
pub fn Lexicon.pair_cost(self, first: Node, second: Node) -> Cost? {
  @pair_costs.get((first, second))
}

pub fn Lexicon.leads_a_pair(self, word: Node) -> Bool { @pair_leaders.has(word) }

// Returns the most hints that an entry had inside this word. "iPhone" and "mp3" each have one.
pub fn Lexicon.own_hints(self, word: Node) -> Size { @spelled_hints.get(word) else 0 }

fn Lexicon.count_words(edit self, words: [(Text, Int)]) -> Map<Node, i128> {
  var counts = Map<Node, i128>()
  for (entry, count) in words {
    if count < 0 { fail NegativeCount { entry } }
    if count == 0 { continue }
    for word in @add_words(letters_of(entry)) { counts.get_or_insert(word, 0) += count }
  }

  counts
}

fn Lexicon.count_pairs(edit self, pairs: [(Text, Text, Int)]) -> Map<(Node, Node), i128> {
  var counts = Map<(Node, Node), i128>()
  for (left, right, count) in pairs {
    if count < 0 { fail NegativeCount { entry: "{left} {right}" } }
    if count == 0 { continue }
    (left_letters, right_letters) = (letters_of(left), letters_of(right))
    if left_letters.is_empty() or right_letters.is_empty() { continue }
    firsts = @add_words(left_letters)
    seconds = @add_words(right_letters)
    counts.get_or_insert((firsts[firsts.size - 1], seconds[0]), 0) += count
  }

  counts
}

fn Lexicon.price_words(edit self, counts: Map<Node, i128>) {
  total = counts.values().sum()
  for word, count in counts { @word_costs[word] = cost_of_share(count, total) }
  @rarest_cost = @word_costs.values().max() else 0
}

// A pair is priced as a share of the times that its first word occurs. The two lists may come from
// different sources, so if a word's pairs add up to more than its count, their sum is used instead.
fn Lexicon.price_pairs(edit self, counts: Map<(Node, Node), i128>, word_counts: Map<Node, i128>) {
  var totals = Map<Node, i128>()
  for (first, _), count in counts { totals.get_or_insert(first, 0) += count }
  for (first, second), count in counts {
    occurrences = max(totals[first], word_counts.get(first) else 0)
    @pair_costs[(first, second)] = cost_of_share(count, occurrences)
    @pair_leaders.add(first)
  }
}

// Adds each word of an entry to the trie. An entry is read just as a text is, so "well-known" has
// two words. Kept whole, it could never match.
fn Lexicon.add_words(edit self, entry: [Letter]) -> List<Node> {
  var words = List<Node>(), node = root, hints = 0
  for letter in entry {
    unused = @children.size + 1
    node = @children.get_or_insert((node, letter.key), unused)
    if letter.gap is :hint { hints += 1 }
    if not letter.gap.may_go_on {
      words.push(node)
      if hints > @own_hints(node) { @spelled_hints[node] = hints }
      (node, hints) = (root, 0)
    }
  }

  words
}

fn cost_of_share(count: i128, total: i128) -> Cost {
  require 0 < count <= total

  bits = (F64(total) / F64(count)).log2()
  (100.0 * bits).round().to_int(0, max_cost) else panic("a count is a share of its total")
}
