// Gives a number to each word, and to each start of one, so that it can be looked up letter by
// letter.

// A node stands for the letters that lead to it.
pub type Node = Size

pub const root: Node = 0

pub type Trie { children: Map<(Node, Char), Node> = Map() }
  claim every edge, child in @children { edge.0 < child <= @children.size }
  claim every edge, child in @children {
    every other_edge, other_child in @children {
      if child == other_child { edge == other_edge }
    }
  }

pub fn Trie.new() -> Trie { Trie {} }

// Returns none if no word starts with those letters.
pub fn Trie.child(self, parent: Node, letter: Char) -> Node? { @children.get((parent, letter)) }

pub spec fn Trie.has(self, node: Node) -> Bool { node <= @children.size }

// The node that these letters lead to.
pub spec fn Trie.node_of(self, key: [Char]) -> Node? {
  claim (result == root) == (key.size == 0)
  claim if result is some(node) { @has(node) }

  if key.size == 0 { return root }
  @child(try @node_of(key[..key.size - 1]), key[key.size - 1])
}

// Every key of the earlier trie still has its node, and no other key has one of those nodes.
pub spec fn Trie.extends(self, earlier: Trie) -> Bool {
  @children.size >= earlier.children.size and every key: List<Char> {
    @node_of(key) == earlier.node_of(key)
      or earlier.node_of(key) is none and @node_of(key) is some(node) and not earlier.has(node)
  }
}

// Returns the child, after adding it if it's new.
//
// It's `internal` for the sake of callers' releases. If it were `pub`, each would have to prove its
// `proved require` again, and most of the package with it.
internal fn Trie.add_child(edit self, parent: Node, letter: Char) -> Node {
  proved require @has(parent)
  claim @child(parent, letter) == result
  claim @extends(old self)

  spec before = self
  unused = @children.size + 1
  child: Node = @children.get_or_insert((parent, letter), unused)
  prove every key: List<Char> {
    @node_of(key) == before.node_of(key) or before.node_of(key) is none and @node_of(key) == unused
  } by {
    one_more_edge(before, self, key)
  }

  child
}

pub proof fn no_two_keys_share_a_node(trie: Trie, a: [Char], b: [Char]) {
  decreases a.size
  claim if trie.node_of(a) is some(node) and trie.node_of(b) == node { a == b }

  if a.size > 0 and b.size > 0 {
    no_two_keys_share_a_node(trie, a[..a.size - 1], b[..b.size - 1])
  }
}

proof fn one_more_edge(before: Trie, after: Trie, key: [Char]) {
  spec unused = before.children.size + 1

  require after.children.size <= unused
  require every edge, child in before.children { after.children.get(edge) == child }
  require every edge, child in after.children { before.children.has(edge) or child == unused }
  decreases key.size

  claim after.node_of(key) == before.node_of(key)
    or before.node_of(key) is none and after.node_of(key) == unused

  if key.size > 0 { one_more_edge(before, after, key[..key.size - 1]) }
}
