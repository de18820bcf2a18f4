#!/bin/sh
# Releases programs that only call the package.
set -eu
. test/caller.sh

# Prints README.md's first block in this language.
first_block() {
  awk -v fence="\`\`\`$1" '$0 == fence { found = 1; next } found && /^```/ { exit } found' README.md
}

first_block stet | release_caller "$(first_block text)"

# This one uses all three calls, and every choice.
release_caller 'the cat,thecat:a@thecat.org
the cat, thecat: a@thecat.org 6 [3, 7, 14]
the count of "cat" is negative' <<'END'
import local/respace { Division, Restorer, Weights }

fn show(division: Division) {
  Console.print("{division.text} {division.word_count} {division.inserted_at}")
}

fn main() {
  weights = Weights { unknown_word: 90, unknown_letter: 300, weak_hint: 700, strong_hint: 3000 }
  restorer = Restorer.new([("the", 9), ("cat", 1)], [("the", "cat", 1)], weights)
  text = "thecat,thecat:a@thecat.org"
  Console.print(restorer.restore(text, false, 10, [(7, 13)], true))
  for division in restorer.divisions(text, 1, true, 10, [(7, 13)], true) { show(division) }
  _ = Restorer.new([("cat", -1)]) catch negative { Console.print("{negative}") }
}
END
