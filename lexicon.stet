// Turns counts into whole-number costs, and keeps them in a trie. A cost is in hundredths of a bit,
// so a word that's half as common costs 100 more.

import ./letters { letters_of }

// A node of the trie, which stands for the letters that lead to it.
pub type Node = Size

pub const root: Node = 0

pub type Lexicon {
  children: Map<(Node, Char), Node> = Map(),
  word_costs: Map<Node, Int> = Map(),
  // The cost of the rarest counted word, or 0 if there are none.
  pub readonly rarest_cost: Int = 0,
}

// A count was below zero. The entry is what it was given for.
pub data NegativeCount { entry: Text }

pub NegativeCount is Shown {
  fn text(self) -> Text { "the count of \"{@entry}\" is negative" }
}

pub fn Lexicon.new(words: [(Text, Int)]) -> Lexicon fails NegativeCount {
  var lexicon = Lexicon {}, counts = Map<Node, i128>()
  for (entry, count) in words {
    if count < 0 { fail NegativeCount { entry } }
    if count == 0 { continue }
    for word in lexicon.add_words(entry) { counts.get_or_insert(word, 0) += count }
  }

  total = counts.values().sum()
  for word, count in counts { lexicon.word_costs[word] = cost_of_share(count, total) }
  lexicon.rarest_cost = lexicon.word_costs.values().max() else 0
  lexicon
}

// Returns none if no word of the lexicon starts with those letters.
pub fn Lexicon.child(self, parent: Node, key: Char) -> Node? { @children.get((parent, key)) }

// Returns none if the word wasn't counted.
pub fn Lexicon.word_cost(self, word: Node) -> Int? { @word_costs.get(word) }

// Adds each word of an entry to the trie. An entry is read just as a text is, so "well-known" has
// two words. Kept whole, it could never match.
fn Lexicon.add_words(edit self, entry: Str) -> List<Node> {
  var words = List<Node>(), node = root
  for letter in letters_of(entry) {
    unused = @children.size + 1
    node = @children.get_or_insert((node, letter.key), unused)
    if not letter.gap.may_go_on {
      words.push(node)
      node = root
    }
  }

  words
}

fn cost_of_share(count: i128, total: i128) -> Int {
  require 0 < count <= total

  bits = (F64(total) / F64(count)).log2()
  (100.0 * bits).round().to_int() else panic("a share of an i128 takes at most 127 bits")
}
