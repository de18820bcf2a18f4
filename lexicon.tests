import big { Nat }

fn Lexicon.find(self, word: Str) -> Node? {
  var node = root
  for key in word.chars { node = try @trie.child(node, key) }
  node
}

fn Lexicon.cost(self, word: Str) -> Int? { @word_cost(try @find(word)) }

test cost_of_share {
  1, 1    => 0
  1, 2    => 100
  1, 3    => 158
  2, 3    => 58
  1, 1000 => 997
}

test "a word that's half as common costs 100 more" {
  lexicon = Lexicon.new([("the", 4), ("then", 2), ("a", 1), ("an", 1)])
  expect lexicon.cost("the") == 100 and lexicon.cost("then") == 200 and lexicon.cost("a") == 300
  expect lexicon.rarest_cost == 300
  expect lexicon.cost("th") is none and lexicon.cost("thee") is none
}

test "the counts of one word add up, whatever its case" {
  expect Lexicon.new([("The", 1), ("a", 4), ("the", 2), ("THE", 1)]).cost("the") == 100
}

test "an entry counts for each of its words" {
  lexicon = Lexicon.new([("well-known", 1), (" well\r", 2), ("", 50), ("?!", 50)])
  expect lexicon.cost("known") == 200 and lexicon.cost("well") == 42
}

test "a count of zero is no count, and a negative one is refused" {
  lexicon = Lexicon.new([("a", 0)])
  expect lexicon.cost("a") is none and lexicon.rarest_cost == 0
  expect Lexicon.new([("a", 1), ("b", -1)]) fails NegativeCount { entry: "b" }
  expect "{NegativeCount { entry: "b" }}" == `the count of "b" is negative`
}

test "counts may add up to more than an Int holds" {
  lexicon = Lexicon.new([("a", Int.max_value()), ("b", Int.max_value()), ("c", 1)])
  expect lexicon.cost("a") == 100 and lexicon.cost("c") == 6400
}

type Count = Int where it > 0

// A cost c is rightly rounded if (total / count)^200 is between 2^(2c - 1) and 2^(2c + 1).
test "a share's cost is right by exact arithmetic" (count: Count, others: u64, times: u32) {
  cost = cost_of_share(count, i128(count) + i128(others) * i128(times))
  part = Nat.from_u64(u64(count))
  whole = part.add(Nat.from_u64(others).mul(Nat.from_u64(times)))
  (low, high) = (part.pow(200).shl(2 * cost), whole.pow(200))
  expect low.compare(high.shl(1)) <= 0 and high.compare(low.shl(1)) <= 0
}

test "the smallest share that there can be has a cost" {
  expect cost_of_share(1, max_total) == 12_600
}

test "a commoner word never costs more, and no cost is negative" (a: Count, b: Count, c: Count) {
  lexicon = Lexicon.new([("common", max(a, b)), ("rare", min(a, b)), ("other", c)])
  expect lexicon.cost("common") is some(common)
    and lexicon.cost("rare") is some(rare)
    and 0 <= common <= rare <= lexicon.rarest_cost
}

fn Lexicon.cost_after(self, first: Str, second: Str) -> Int? {
  @pair_cost(try @find(first), try @find(second))
}

test "a pair is priced as a share of its first word" {
  lexicon = Lexicon.new([("new", 8), ("york", 8)], [("New", "York", 1), ("new", "york", 1)])
  expect lexicon.cost_after("new", "york") == 200 and lexicon.cost_after("york", "new") is none
}

test "pairs may outnumber their first word, or name words that weren't counted" {
  lexicon = Lexicon.new([("new", 1)], [("new", "york", 5), ("new", "age", 5), ("hong", "kong", 3)])
  expect lexicon.cost_after("new", "york") == 100 and lexicon.cost_after("hong", "kong") == 0
  expect lexicon.cost("new") == 0 and lexicon.cost("york") is none
}

test "a pair of entries joins the words that meet" {
  lexicon = Lexicon.new([], [("well-known", "by-law", 1), ("known", "", 9), ("known", "as", 0)])
  expect lexicon.cost_after("known", "by") == 0 and lexicon.cost_after("known", "as") is none
  expect Lexicon.new([], [("a", "b", -1)]) fails NegativeCount { entry: "a b" }
}
