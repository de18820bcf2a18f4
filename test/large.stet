// Splits texts of a megabyte with a large vocabulary. A search that took more than linear time
// would never finish, and one that recursed over the words would run out of stack.

import respace { Restorer, Weights }

const vocabulary_size = 100_000

// Gives each number its own word of five letters. None of them has a z.
fn word(number: Int) -> Text {
  Text.from_chars(List.filled_by(5, place => Char(u8(97 + number * 97 / 25.pow(place) % 25))))
}

fn check(
  name: Str,
  restorer: Restorer,
  spaced: Str,
  space_punctuation: Bool = true,
  keep: [(Int, Int)] = [],
  keep_addresses: Bool = false,
) {
  started = Clock.monotonic()
  text = spaced.replace(" ", "")
  found = restorer.divisions(text, 5, space_punctuation, 0, keep, keep_addresses)
  if found.size != 5 or found[0].text != spaced { panic("{name}: wrong divisions") }
  Console.print("{name}: {spaced.size} bytes in {Clock.monotonic() - started}")
}

// The parts come last first, so that they have to be sorted.
fn check_kept_parts(restorer: Restorer) {
  words = List.filled_by(200_000, n => word(n * 7 % vocabulary_size))

  // Each of these is the first three of four words.
  short = List.filled_by(50_000, n => (n * 20, n * 20 + 15)).reversed()
  var spaced = ""
  for four in words.chunks(4) { spaced.add("{four[..3].join("")} {four[3]} ") }
  check("50,000 short parts", restorer, spaced.trim(), keep: short)

  // Together these are all but the last two words.
  long = List.filled_by(50_000, n => (n, 949_991 + n)).reversed()
  joined = words[..199_998].join("")
  check("50,000 long parts", restorer, "{joined} {words[199_998]} {words[199_999]}", keep: long)
}

// Each would take quadratic time if the search for an address went back over the same bytes.
fn check_addresses() {
  restorer = Restorer.new([("the", 1), ("team", 1)])
  for piece in ["www.", "http://", "ftp://", "z@", "z@z.z", "я'я@я.", "@", "."] {
    repeated = piece.repeat(1_000_000 / piece.size)
    check("a row of {piece}", restorer, "the team/{repeated}", keep_addresses: true)
  }

  long = "the team/{"z".repeat(500_000)}@{"team.".repeat(100_000)}"
  check("one long mail address", restorer, long, keep_addresses: true)
}

// Each would take quadratic time if a gap went back over its line, or over all the quotations.
fn check_quotes() {
  restorer = Restorer.new([("the", 1), ("team", 1)])
  check("one line of quotations", restorer, `the "team" `.repeat(110_000).trim())
  check("a quotation on each line", restorer, "the \"team\"\n".repeat(100_000))
  check("an odd quote at the end", restorer, `the"team"`.repeat(110_000) + `"`)
  check("a row of quotes", restorer, "the team{`"`.repeat(1_000_000)}the \"team\"")
  check("German quotations", restorer, "the „team“ ".repeat(75_000).trim())
  check("a row of opening quotes", restorer, "the team {"“".repeat(330_000)}the team")
  long = "-".repeat(500_000)
  check("long quote marks", restorer, "the \"{long}team{long}\" the")
}

// Each word saves its own amount at its apostrophe, and would lose it at the last one. A search
// that told those amounts apart would have thousands of places at each letter.
fn check_contractions() {
  words = List.filled_by(5000, number => (word(number), 1 + number * number))
  restorer = Restorer.new(words, weights: Weights { unknown_letter: 2000 })
  spaced = List.filled_by(140_000, n => "{word(n * 7 % 5000)}'z").join(" ")
  check("many apostrophes before a contraction", restorer, "{spaced}'s {word(1)}")
}

fn main() {
  words = List.filled_by(vocabulary_size, number => (word(number), 1 + number % 50))
  pairs = List.filled_by(vocabulary_size, number => (word(number), word(number / 2), 1))
  restorer = Restorer.new(words, pairs)
  check(
    "counted words",
    restorer,
    List.filled_by(200_000, n => word(n * 7 % vocabulary_size)).join(" "),
  )
  check("one unknown word", restorer, "z".repeat(1_000_000))
  check("long punctuation", restorer, "zzz{")".repeat(500_000)} {"(".repeat(500_000)}zzz")
  check("a row of flags", restorer, "zzz{"🇫🇷".repeat(125_000)}zzz")
  check("one long character", restorer, "zzzz{"\u{307}\u{323}".repeat(250_000)}")
  check(
    "possessives in an address",
    Restorer.new([("girls", 1), ("team", 1)]),
    "girls' team:".repeat(90_000),
    space_punctuation: false,
  )

  // At the default weights, a kept part would be an unknown word that takes in its neighbors.
  check_kept_parts(Restorer.new(words, pairs, Weights { unknown_letter: 2000 }))
  check_addresses()
  check_quotes()
  check_contractions()
}
