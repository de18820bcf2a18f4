// The terms and lemmas that the lexicon's proofs use.

part of lexicon

spec fn Lexicon.is_unpriced(self) -> Bool { @word_costs.size == 0 and @pair_costs.size == 0 }

spec fn Lexicon.are_nodes_of(self, nodes: [Node], spellings: [entries.Spelling]) -> Bool {
  nodes.size == spellings.size
    and every at, node in nodes { @trie.node_of(spellings[at].key) == node }
}

// Each node that has a count stands for some word.
spec fn are_words(index: Trie, words: Tally<Node>) -> Bool {
  every node, _ in words.counts {
    index.has(node) and any key: List<Char> { index.node_of(key) == node }
  }
}

spec fn tallied(index: Trie, counts: Tally<Node>, key: [Char]) -> Int {
  if index.node_of(key) is some(node) { counts.count(node) } else { 0 }
}

spec fn tallied_pair(index: Trie, counts: PairCounts, first: [Char], second: [Char]) -> Int {
  if index.node_of(first) is some(a) and index.node_of(second) is some(b) {
    counts.pairs.count((a, b))
  } else {
    0
  }
}

// The counts are just those that the entries give.
spec fn tallies_words(index: Trie, counts: Tally<Node>, words: [(Text, Int)]) -> Bool {
  are_words(index, counts)
    and counts.total == total_count(words)
    and every key: List<Char> { tallied(index, counts, key) == word_count(words, key) }
}

spec fn PairCounts.are_shares(self) -> Bool {
  every pair, count in @pairs.counts { count <= @led.count(pair.0) }
}

spec fn tallies_pairs(index: Trie, counts: PairCounts, pairs: [(Text, Text, Int)]) -> Bool {
  counts.are_shares()
    and (every pair, _ in counts.pairs.counts { index.has(pair.0) and index.has(pair.1) })
    and (every node, _ in counts.led.counts { index.has(node) })
    and (every first: List<Char> { tallied(index, counts.led, first) == led_count(pairs, first) })
    and every first: List<Char> {
      every second: List<Char> {
        tallied_pair(index, counts, first, second) == pair_count(pairs, first, second)
      }
    }
}

proof fn pairs_outlast_growth(
  before: Trie,
  after: Trie,
  counts: PairCounts,
  pairs: [(Text, Text, Int)],
) {
  require after.extends(before), tallies_pairs(before, counts, pairs)
  claim tallies_pairs(after, counts, pairs)
}

proof fn one_more_pair(
  index: Trie,
  before: PairCounts,
  after: PairCounts,
  pairs: [(Text, Text, Int)],
  first: Node,
  second: Node,
) {
  require pairs.size > 0, tallies_pairs(index, before, pairs[..pairs.size - 1])

  spec last = pairs[pairs.size - 1]

  require letters_of(last.0) returns _, letters_of(last.1) returns _
  require entries.sides_of(last) is some(sides)
    and index.node_of(sides.first()) == first
    and index.node_of(sides.second()) == second
  require every node: Node {
    after.led.count(node) == before.led.count(node) + if node == first { last.2 } else { 0 }
  }

  require every pair: (Node, Node) {
    after.pairs.count(pair)
      == before.pairs.count(pair) + if pair == (first, second) { last.2 } else { 0 }
  }

  claim tallies_pairs(index, after, pairs)

  if entries.sides_of(last) is some(sides) {
    prove every key: List<Char> {
      (index.node_of(key) == first) == (key == sides.first())
        and (index.node_of(key) == second) == (key == sides.second())
    } by {
      no_two_keys_share_a_node(index, key, sides.first())
      no_two_keys_share_a_node(index, key, sides.second())
    }

    prove every pair, count in after.pairs.counts { after.pairs.count(pair) == count > 0 }
    prove every node, count in after.led.counts { after.led.count(node) == count > 0 }
    prove after.are_shares()
    prove every node, _ in after.led.counts { index.has(node) }
    prove every key: List<Char> { tallied(index, after.led, key) == led_count(pairs, key) }
  }
}
