// Splits texts of a megabyte with a large vocabulary. A search that took more than linear time
// would never finish, and one that recursed over the words would run out of stack.

import respace { Restorer }

const vocabulary_size = 100_000

// Gives each number its own word of five letters. None of them has a z.
fn word(number: Int) -> Text {
  Text.from_chars(List.filled_by(5, place => Char(u8(97 + number * 97 / 25.pow(place) % 25))))
}

fn check(name: Str, restorer: Restorer, spaced: Str, space_punctuation: Bool = true) {
  started = Clock.monotonic()
  found = restorer.divisions(spaced.replace(" ", ""), 5, space_punctuation)
  if found.size != 5 or found[0].text != spaced { panic("{name}: wrong divisions") }
  Console.print("{name}: {spaced.size} bytes in {Clock.monotonic() - started}")
}

fn main() {
  words = List.filled_by(vocabulary_size, number => (word(number), 1 + number % 50))
  pairs = List.filled_by(vocabulary_size, number => (word(number), word(number / 2), 1))
  restorer = Restorer.new(words, pairs)
  check(
    "counted words",
    restorer,
    List.filled_by(200_000, n => word(n * 7 % vocabulary_size)).join(" "),
  )
  check("one unknown word", restorer, "z".repeat(1_000_000))
  check("long punctuation", restorer, "zzz{")".repeat(500_000)} {"(".repeat(500_000)}zzz")
  check("a row of flags", restorer, "zzz{"🇫🇷".repeat(125_000)}zzz")
  check("one long character", restorer, "zzzz{"\u{307}\u{323}".repeat(250_000)}")
  check(
    "possessives in an address",
    Restorer.new([("girls", 1), ("team", 1)]),
    "girls' team:".repeat(90_000),
    space_punctuation: false,
  )
}
