import ./letters { letters_of }

// The words cost 100, 200, 300 and 300. So an unknown word costs 300 + 20, and 7 for each letter.
fn sample() -> Lexicon {
  Lexicon.new(
    [("the", 4), ("cat", 2), ("cats", 1), ("at", 1)],
    [("cat", "at", 1), ("at", "the", 1), ("at", "my", 7)],
  )
}

const weights = Weights { unknown_word: 20, unknown_letter: 7, weak_hint: 5, strong_hint: 1000 }

// Prices a text in which each | stands for the end of a word.
fn price(divided: Str, split_price: u16 = 0) -> Int {
  counted = sample()
  prices = Prices { lexicon: counted, weights, split_price }
  var ends = List<Bool>()
  for part in divided.split('|') {
    letters = letters_of(part)
    for at, letter in letters {
      ends.push(at == letters.size - 1 or not letter.gap.may_go_on)
    }
  }

  var ways: List<Step> = [Step { place: start, cost: 0 }]
  for at, letter in letters_of(divided.replace("|", "")) {
    var next = List<Step>()
    for way in ways {
      for move in Move.all {
        if move.ends_word != ends[at] or not way.place.allows(letter.gap, move) { continue }
        step = prices.step(way.place, letter, move)
        next.push(Step { ..step, cost: way.cost + step.cost })
      }
    }

    ways = next
  }

  expect ways.map(way => way.place) == [start]
  ways[0].cost
}

test "a division costs the sum of its words" {
  expect price("") == 0
  expect price("the|cats") == 400 and price("THE cat") == 300 and price("at.the|cat") == 600
}

test "an unknown word is charged by its length, however it starts" {
  expect price(each("dog", "cab", "ats")) == 320 + 3 * 7
  expect price("th") == 320 + 2 * 7
  expect price("catsup") == 320 + 6 * 7
  expect price("the|x|y") == 100 + 2 * (320 + 7)
}

test "a counted pair makes its second word cheaper, across a space but not across punctuation" {
  expect price(each("cat|at", "cat at")) == 200 + 100
  expect price("cat-at") == 200 + 300
  expect price("at|my") == 300 + 19
  expect price("cat|x|at") == 200 + 327 + 300
}

test "a counted pair never makes its second word dearer" { expect price("at|the") == 300 + 100 }

test "going against a hint costs a little in a counted word, and a lot elsewhere" {
  expect price("the|Cat") == 300 and price("caT") == 200 + 5
  expect price("doG") == 320 + 3 * 7 + 1000
  expect price("12") == 320 + 2 * 7 and price("1|2") == 2 * (320 + 7) + 1000
}

test "after an apostrophe, an unknown suffix is charged by its letters alone" {
  expect price("the'll") == 100 + 2 * 7
  expect price("dog's") == 320 + 4 * 7
  expect price("the'|cat") == 100 + 5 + 200
}

test "a word that overruns a contraction is unknown, whatever its earlier apostrophes saved" {
  for suffix in ["s", "t", "d", "m", "re", "ve", "ll"] {
    expect price("the'{suffix}") == 100 + suffix.size * 7
    expect price("the'{suffix}x") == 320 + (4 + suffix.size) * 7
    expect price("the'x'{suffix}x") == 320 + (5 + suffix.size) * 7
    expect price("the'{suffix}x'x") == 320 + (5 + suffix.size) * 7
  }
}

test "after a single s, a word ends at an apostrophe for nothing, or goes on as at any other" {
  expect price("cats'|cat") == 300 + 200
  expect price("cats'll") == 300 + 2 * 7
}

test "a word pays for splitting just where it could have gone on" {
  for split in ["the|cat", "cat|at", "the|Cat", "1|2", "the'|cat", "cats'|cat", "the\u{ad}|cat"] {
    expect price(split, split_price: 9) == price(split) + 9
  }

  for whole in ["", "the", "caT", "the'll", "ß", "the cat", "the,cat", "the-cat"] {
    expect price(whole, split_price: 9) == price(whole)
  }
}
