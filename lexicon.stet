// Turns counts into whole-number costs, and keeps them in a trie. A cost is in hundredths of a bit,
// so a word that's half as common costs 100 more.

part proofs/lexicon

import ./entries {
  hints_in_pairs, hints_in_words, led_count, most_hints, pair_count, run_start, spellings_in,
  total_count, word_count,
}
import ./letters { Letter, key_of, letters_of }
import ./limits { max_total }
import ./tally { Tally }
import ./trie { Node, Trie, no_two_keys_share_a_node, root }

// Counts are added up in an i128, so no share of their total takes more than 127 bits.
pub const max_cost = 12_700

pub type Cost = Int where 0 <= it <= max_cost

pub type Lexicon {
  pub readonly trie: Trie = Trie.new(),
  word_costs: Map<Node, Cost> = Map(),
  pair_costs: Map<(Node, Node), Cost> = Map(),
  pair_leaders: Set<Node> = Set(),
  spelled_hints: Map<Node, Size> = Map(),
  // The cost of the rarest counted word, or 0 if there are none.
  pub readonly rarest_cost: Cost = 0,
}
  claim every word, _ in @spelled_hints { @trie.has(word) }
  claim every pair, _ in @pair_costs { @pair_leaders.has(pair.0) }

// A count was below zero. The entry is what it was given for.
pub data NegativeCount { entry: Text }

pub NegativeCount is Shown {
  fn text(self) -> Text { "the count of \"{@entry}\" is negative" }
}

pub fn Lexicon.new(words: [(Text, Int)], pairs: [(Text, Text, Int)] = []) -> Lexicon
    fails NegativeCount {
  claim fails == (words.any(entry => entry.1 < 0) or pairs.any(pair => pair.2 < 0))
  claim if succeeds { result.is_made_from(words, pairs) }

  var lexicon = Lexicon {}
  word_counts = lexicon.count_words(words)
  pair_counts = lexicon.count_pairs(pairs)
  prove tallies_words(lexicon.trie, word_counts, words)
  lexicon.price_words(word_counts)
  lexicon.price_pairs(pair_counts, word_counts)
  lexicon
}

// Every word and pair has the cost that README.md gives it, and no other has one.
pub spec fn Lexicon.is_made_from(self, words: [(Text, Int)], pairs: [(Text, Text, Int)]) -> Bool {
  (every word: List<Char> {
    is_cost_of(@cost_alone(word), word_count(words, word), total_count(words))
      and (@cost_alone(word) else 0) <= @rarest_cost
      and @hints_spelled(word) == max(hints_in_words(words, word), hints_in_pairs(pairs, word))
  })
    and (@rarest_cost == 0 or any word: List<Char> { @cost_alone(word) == @rarest_cost })
    and every first: List<Char> {
      every second: List<Char> {
        is_cost_of(
          @cost_paired(first, second),
          pair_count(pairs, first, second),
          max(word_count(words, first), led_count(pairs, first)),
        )
      }
    }
}

spec fn is_cost_of(cost: Cost?, count: Int, total: Int) -> Bool {
  if count == 0 { return cost is none }
  0 < count <= total <= max_total and cost == cost_of_share(i128(count), i128(total))
}

// Returns none if the word wasn't counted.
pub fn Lexicon.word_cost(self, word: Node) -> Cost? { @word_costs.get(word) }

// Returns the cost of the second word right after the first, or none if that pair wasn't counted.
pub fn Lexicon.pair_cost(self, first: Node, second: Node) -> Cost? {
  @pair_costs.get((first, second))
}

pub fn Lexicon.leads_a_pair(self, word: Node) -> Bool { @pair_leaders.has(word) }

// Returns the most hints that an entry had inside this word. "iPhone" and "mp3" each have one.
pub fn Lexicon.own_hints(self, word: Node) -> Size { @spelled_hints.get(word) else 0 }

// Claims look costs and hints up by the words' letters.
pub spec fn Lexicon.cost_alone(self, key: [Char]) -> Cost? { @word_cost(try @trie.node_of(key)) }

pub spec fn Lexicon.cost_paired(self, first: [Char], second: [Char]) -> Cost? {
  @pair_cost(try @trie.node_of(first), try @trie.node_of(second))
}

pub spec fn Lexicon.hints_spelled(self, key: [Char]) -> Int {
  if @trie.node_of(key) is some(word) { @own_hints(word) } else { 0 }
}

fn Lexicon.count_words(edit self, words: [(Text, Int)]) -> Tally<Node> {
  proved require @is_unpriced()
  claim @is_unpriced()
  claim fails == words.any(entry => entry.1 < 0)
  claim if succeeds { tallies_words(@trie, result, words) }
  claim if succeeds {
    every key: List<Char> {
      @hints_spelled(key) == max((old self).hints_spelled(key), hints_in_words(words, key))
    }
  }

  var counts = Tally<Node>.new()
  for (entry, count) in words {
    if count < 0 { fail NegativeCount { entry } }
    if count > 0 { @count_entry(edit counts, letters_of(entry), count) }
  }

  counts
}

fn Lexicon.count_entry(edit self, edit counts: Tally<Node>, entry: [Letter], count: Int) {
  spec spellings = spellings_in(entry)

  proved require count > 0, @is_unpriced(), are_words(@trie, counts)
  claim @is_unpriced() and are_words(@trie, counts)
  claim counts.total == old counts.total + count * spellings.size
  claim every key: List<Char> {
    tallied(@trie, counts, key)
      == tallied(old @trie, old counts, key) + count * spellings.count(word => word.key == key)
  }

  claim every key: List<Char> {
    @hints_spelled(key) == max((old self).hints_spelled(key), most_hints(spellings, key))
  }

  nodes = @add_words(entry)
  for at, node in nodes {
    invariant are_words(@trie, counts) and counts.total == old counts.total + count * at
    invariant every key: List<Char> {
      tallied(@trie, counts, key)
        == tallied(old @trie, old counts, key)
          + count * spellings[..at].count(word => word.key == key)
    }

    spec before = counts
    counts.add(node, count)
    prove every key: List<Char> {
      tallied(@trie, counts, key)
        == tallied(@trie, before, key) + if key == spellings[at].key { count } else { 0 }
    } by {
      no_two_keys_share_a_node(@trie, key, spellings[at].key)
    }
  }
}

// How often each pair occurs, and the sum of the pairs that each word leads.
data PairCounts { pairs: Tally<(Node, Node)> = Tally.new(), led: Tally<Node> = Tally.new() }

fn Lexicon.count_pairs(edit self, pairs: [(Text, Text, Int)]) -> PairCounts {
  proved require @is_unpriced()
  claim @is_unpriced() and @trie.extends(old @trie)
  claim fails == pairs.any(pair => pair.2 < 0)
  claim if succeeds { tallies_pairs(@trie, result, pairs) }
  claim if succeeds {
    every key: List<Char> {
      @hints_spelled(key) == max((old self).hints_spelled(key), hints_in_pairs(pairs, key))
    }
  }

  var counts = PairCounts {}
  for at, (left, right, count) in pairs {
    invariant @is_unpriced() and @trie.extends(old @trie)
    invariant tallies_pairs(@trie, counts, pairs[..at])
    invariant every key: List<Char> {
      @hints_spelled(key) == max((old self).hints_spelled(key), hints_in_pairs(pairs[..at], key))
    }

    if count < 0 { fail NegativeCount { entry: "{left} {right}" } }
    prove pairs[..at + 1][..at] == pairs[..at]
    if count == 0 { continue }
    (left_letters, right_letters) = (letters_of(left), letters_of(right))
    if left_letters.is_empty() or right_letters.is_empty() { continue }
    spec trie_before = @trie
    spec before = counts
    firsts = @add_words(left_letters)
    seconds = @add_words(right_letters)
    (first, second) = (firsts[firsts.size - 1], seconds[0])
    counts.pairs.add((first, second), count)
    counts.led.add(first, count)
    proof pairs_outlast_growth(trie_before, @trie, before, pairs[..at])
    proof one_more_pair(@trie, before, counts, pairs[..at + 1], first, second)
  }

  counts
}

fn Lexicon.price_words(edit self, words: Tally<Node>) {
  proved require @word_costs.size == 0, are_words(@trie, words)
  claim identical(self, Lexicon { ..old self, word_costs: @word_costs, rarest_cost: @rarest_cost })
  claim every word: Node { is_cost_of(@word_cost(word), words.count(word), words.total) }
  claim every _, cost in @word_costs { cost <= @rarest_cost }
  claim @rarest_cost == 0 or any word: List<Char> { @cost_alone(word) == @rarest_cost }

  for word, count in words.counts { @word_costs[word] = cost_of_share(count, words.total) }
  @rarest_cost = @word_costs.values().max() else 0
  prove @rarest_cost == 0 or any _, cost in @word_costs { cost == @rarest_cost }
  prove every node, cost in @word_costs {
    any word: List<Char> { @cost_alone(word) == cost }
  } by {
    prove is_cost_of(@word_cost(node), words.count(node), words.total)
    prove words.counts.has(node)
  }
}

// A pair is priced as a share of the times that its first word occurs. The two lists may come from
// different sources, so if a word's pairs add up to more than its count, their sum is used instead.
fn Lexicon.price_pairs(edit self, counts: PairCounts, words: Tally<Node>) {
  proved require @pair_costs.size == 0, counts.are_shares()
  claim identical(self, Lexicon {
    ..old self,
    pair_costs: @pair_costs,
    pair_leaders: @pair_leaders,
  })

  claim every pair: (Node, Node) {
    is_cost_of(
      @pair_costs.get(pair),
      counts.pairs.count(pair),
      max(counts.led.count(pair.0), words.count(pair.0)),
    )
  }

  for (first, second), count in counts.pairs.counts {
    occurrences = max(counts.led.count(first), words.count(first))
    @pair_costs[(first, second)] = cost_of_share(count, occurrences)
    @pair_leaders.add(first)
  }
}

// Adds each word of an entry to the trie. An entry is read just as a text is, so "well-known" has
// two words. Kept whole, it could never match.
fn Lexicon.add_words(edit self, entry: [Letter]) -> List<Node> {
  claim @trie.extends(old @trie) and @are_nodes_of(result, spellings_in(entry))
  claim identical(self, Lexicon { ..old self, trie: @trie, spelled_hints: @spelled_hints })
  claim every key: List<Char> {
    @hints_spelled(key) == max((old self).hints_spelled(key), most_hints(spellings_in(entry), key))
  }

  var words = List<Node>(), node = root, hints = 0
  for at, letter in entry {
    invariant @trie.extends(old @trie) and @are_nodes_of(words, spellings_in(entry[..at]))
    invariant @trie.node_of(key_of(entry[run_start(entry[..at])..at])) == node
    invariant hints == entry[run_start(entry[..at])..at].count(earlier => earlier.gap is :hint)
    invariant every key: List<Char> {
      @hints_spelled(key)
        == max((old self).hints_spelled(key), most_hints(spellings_in(entry[..at]), key))
    }

    spec begun = entry[run_start(entry[..at])..at]
    spec word = entry[run_start(entry[..at])..at + 1]
    prove entry[..at + 1][..at] == entry[..at] and word == entry[..at + 1][run_start(entry[..at])..]
    prove word[..word.size - 1] == begun and key_of(word)[..word.size - 1] == key_of(begun)
    node = @trie.add_child(node, letter.key)
    prove @trie.node_of(key_of(word)) == node
    if letter.gap is :hint { hints += 1 }
    if not letter.gap.may_go_on {
      words.push(node)
      @add_spelling(node, hints, proof_only(key_of(word)))
      (node, hints) = (root, 0)
    }
  }

  words
}

fn Lexicon.add_spelling(edit self, word: Node, hints: Size, key: ProofOnly<List<Char>>) {
  proved require @trie.node_of(key) == word
  claim identical(self, Lexicon { ..old self, spelled_hints: @spelled_hints })
  claim every other: List<Char> {
    @hints_spelled(other)
      == max((old self).hints_spelled(other), if other == key { hints } else { 0 })
  } by {
    no_two_keys_share_a_node(@trie, key, other)
  }

  if hints > @own_hints(word) { @spelled_hints[word] = hints }
}

fn cost_of_share(count: i128, total: i128) -> Cost {
  require 0 < count <= total

  bits = (F64(total) / F64(count)).log2()
  (100.0 * bits).round().to_int(0, max_cost) else logarithm_is_out_of_range()
}

// The prover can't follow `log2`, so lexicon.tests checks its results.
pub fn logarithm_is_out_of_range() -> never { panic("a share takes from 0 to 127 bits") }
