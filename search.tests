import ./letters { letters_of }
import ./lexicon { Lexicon }
import ./pricing { Weights }

// Shows each division as its letters with a | after each word, and then its cost.
fn search(words: [(Text, Int)], text: Str, limit: Size) -> List<Text> {
  weights = Weights { unknown_word: 1000, unknown_letter: 10 }
  letters = letters_of(text)
  cheapest(Prices { lexicon: Lexicon.new(words), weights }, letters, limit).map(found => {
    var shown = ""
    for at, letter in letters {
      shown.add("{letter.key}{if found.ends[at] { "|" } else { "" }}")
    }

    expect found.word_count == shown.count("|")
    "{shown} {found.cost}"
  })
}

const sample: List<(Text, Int)> = [("a", 4), ("b", 2), ("ab", 1), ("bc", 1)]

test "divisions come cheapest first, until there are no more" {
  expect search(sample, "abc", 9) == ["a|bc| 400", "abc| 1330", "ab|c| 1610", "a|b|c| 1610"]
  expect search(sample, "abc", 1) == ["a|bc| 400"]
  expect search(sample, "abc", 0).is_empty()
}

test "a tie goes to fewer words" { expect search(sample, "ab", 2) == ["ab| 300", "a|b| 300"] }

test "no word reaches across a space or ends inside a character" {
  expect search(sample, "a b", 9) == ["a|b| 300"]
  expect search([("s", 1)], "ß", 9) == ["ss| 1020"]
}

test "no letters have one division, with no words" { expect search(sample, "", 9) == [" 0"] }
