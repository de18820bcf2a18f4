#!/bin/sh
# Releases a program whose own claims rest on the package's, so that its release has to prove those
# again. With nothing cached, that takes minutes. Run it from the package's folder.
set -eu
. test/caller.sh

release_caller 'the cat
3' <<'END'
must only panic explicitly

import local/respace { Division, Restorer }

fn restorer_of(count: Int) -> Restorer {
  claim terminates
  claim fails == (count < 0)

  Restorer.new([("the", count), ("cat", 1)])
}

fn tidied(restorer: Restorer, text: Str) -> Text {
  claim terminates
  claim result.bytes.filter(byte => byte != ' ') == text.bytes.filter(byte => byte != ' ')

  restorer.restore(text, keep_addresses: true)
}

fn ranked(restorer: Restorer, text: Str, kept: (Int, Int)) -> List<Division> {
  claim 1 <= result.size <= 3
  claim every at in 1..result.size {
    result[at - 1].cost <= result[at].cost and result[at - 1].text != result[at].text
  }

  claim every division in result {
    every offset in division.inserted_at { not kept.0 < offset < kept.1 }
  }

  restorer.divisions(text, 3, keep: [kept])
}

fn main() {
  restorer = restorer_of(9)
  Console.print(tidied(restorer, "thecat"))
  Console.print("{ranked(restorer, "thecat", (0, 3)).size}")
}
END
