// Splits run-together text, such as hashtags and domain names, into its likeliest words.
//
//     restorer = Restorer.new([("pen", 30), ("island", 20), ("is", 400), ("land", 50)])
//     restorer.restore("#penisland")  // "#pen island"

pub module

must only panic explicitly

import ./addresses { addresses_in, is_inside_address }
import ./glyphs { is_between_characters }
import ./kept { are_flagged, is_inside }
import ./letters { Letter, is_division, letters_of }
import ./lexicon { Lexicon }
import ./limits { too_large }
import ./pricing { Prices }
import ./search { outranks }
import ./spacing { are_rising, are_spaces_of, spaced }

pub type Weights = pricing.Weights
pub type NegativeCount = lexicon.NegativeCount

// Holds the costs that were worked out from your counts. Make one, and use it for many texts.
pub type Restorer { lexicon: Lexicon, weights: Weights }

// One way to divide a text into words.
pub data Division {
  // The text with its spaces put in, and nothing else changed.
  text: Text,
  // In hundredths of a bit, so a division that costs 100 more is half as likely.
  cost: Int,
  word_count: Int,
  // The byte offsets in the original text before which a space was put, in rising order.
  inserted_at: List<Size>,
}

// Takes each word with how often it occurs, and optionally each pair of words with how often the
// second comes right after the first. Case is ignored, and repeated entries add up.
pub fn Restorer.new(
  words: [(Text, Int)],
  pairs: [(Text, Text, Int)] = [],
  weights: Weights = Weights {},
) -> Restorer fails NegativeCount {
  claim terminates
  claim never panics except [too_large, letters.folds_to_nothing, lexicon.logarithm_is_out_of_range]
  claim fails == (words.any(entry => entry.1 < 0) or pairs.any(pair => pair.2 < 0))
  claim if succeeds {
    result.lexicon.is_made_from(words, pairs) and result.weights == weights
  }

  Restorer { lexicon: Lexicon.new(words, pairs), weights }
}

// Returns the text of the cheapest division. It takes the same choices as `divisions`.
pub fn Restorer.restore(
  self,
  text: Str,
  space_punctuation: Bool = true,
  split_price: u16 = 0,
  keep: [(Int, Int)] = [],
  keep_addresses: Bool = false,
) -> Text {
  spec flagged = flagged_letters(text, keep, keep_addresses)
  spec prices = @prices(split_price)

  claim terminates
  claim never panics except [too_large, letters.folds_to_nothing]
  claim result.bytes.filter(byte => byte != ' ') == text.bytes.filter(byte => byte != ' ')

  // It's the text with the spaces of one division. No other is cheaper, or as cheap in fewer words.
  claim any best: Division {
    result == spaced(text, best.inserted_at, 0)
      and (every offset in best.inserted_at { is_between_characters(text, offset) })
      and (every offset in best.inserted_at { not is_kept(text, keep, keep_addresses, offset) })
      and (any ends: List<Bool> {
        is_division(flagged, ends) and describes(prices, best, flagged, ends, space_punctuation)
      })
      and every ends: List<Bool> {
        if is_division(flagged, ends) { is_as_good(prices, best, flagged, ends) }
      }
  }

  @divisions(text, 1, space_punctuation, split_price, keep, keep_addresses)[0].text
}

// Returns the cheapest division, and then the next best alternatives: `limit` in all, or fewer if
// there are no more. They're in order of cost, and a tie goes to fewer words.
// - With `space_punctuation` off, punctuation gets no spaces. The words, costs and order stay.
// - A division pays `split_price` each time that a word ends where it could have gone on.
// - No space goes inside a part of `keep`. Each is a start and an end in bytes, and none is
//   refused.
// - With `keep_addresses` on, each web or mail address is kept as such a part.
pub fn Restorer.divisions(
  self,
  text: Str,
  limit: Size = 5,
  space_punctuation: Bool = true,
  split_price: u16 = 0,
  keep: [(Int, Int)] = [],
  keep_addresses: Bool = false,
) -> List<Division> {
  spec flagged = flagged_letters(text, keep, keep_addresses)
  spec prices = @prices(split_price)

  claim terminates
  claim never panics except [too_large, letters.folds_to_nothing]

  // Each division is the text with a space before each byte of `inserted_at`, and no other change.
  claim every division in result {
    are_rising(text, division.inserted_at)
      and division.text == spaced(text, division.inserted_at, 0)
  }

  claim every division in result {
    division.text.bytes.filter(byte => byte != ' ') == text.bytes.filter(byte => byte != ' ')
  }

  // No space goes inside a visible character, as between a letter and its accent.
  claim every division in result {
    every offset in division.inserted_at { is_between_characters(text, offset) }
  }

  // No space breaks a part that was listed, or an address that was to be kept.
  claim every division in result {
    every offset in division.inserted_at { not is_kept(text, keep, keep_addresses, offset) }
  }

  // There's always a first division, and no other costs less.
  claim result.is_empty() == (limit == 0)
  claim every ends: List<Bool> {
    if limit > 0 and is_division(flagged, ends) { result[0].cost <= prices.total(flagged, ends) }
  }

  // They all read differently, and come in order of cost, with ties going to fewer words.
  claim every j, later in result {
    every earlier in result[..j] {
      earlier.text != later.text
        and (earlier.cost, earlier.word_count) <= (later.cost, later.word_count)
    }
  }

  // Each is a real division, with its own number of words, and costs the sum of their prices.
  claim every division in result {
    any ends: List<Bool> {
      is_division(flagged, ends) and describes(prices, division, flagged, ends, space_punctuation)
    }
  }

  // A division is only left out if there are `limit` that are at least as good.
  claim result.size <= limit
  claim every ends: List<Bool> {
    if is_division(flagged, ends) {
      (any division in result {
        describes(prices, division, flagged, ends, space_punctuation)
      })
        or result.size == limit
          and every division in result { is_as_good(prices, division, flagged, ends) }
    }
  }

  // They're the search's divisions in the search's order, and it isn't told about the spacing.
  spec searched = search.cheapest(prices, flagged, limit)
  claim result.size == searched.size and every at, division in result {
    is_division(flagged, searched[at].ends)
      and describes(prices, division, flagged, searched[at].ends, space_punctuation)
  }

  all_letters = flagged_letters(text, keep, keep_addresses)
  best = search.cheapest(@prices(split_price), all_letters, limit)
  prove is_division(flagged, flagged.map(letter => letter.may_end()))
  prove every ends: List<Bool> {
    if is_division(flagged, ends) {
      prices.walk(flagged, ends).cost == prices.total(flagged, ends)
    }
  } by {
    pricing.walk_is_total(prices, flagged, ends)
  }

  var written = List<Division>()
  for at, found in best {
    invariant written.size == at
    invariant every i, division in written {
      describes(prices, division, flagged, best[i].ends, space_punctuation)
        and are_rising(text, division.inserted_at)
        and division.text == spaced(text, division.inserted_at, 0)
    }

    inserted_at = spacing.space_offsets(all_letters, found.ends, space_punctuation)
    written.push(Division {
      text: spacing.with_spaces(text, inserted_at),
      cost: found.cost,
      word_count: found.word_count,
      inserted_at,
    })
  }

  prove every division in written {
    division.text.bytes.filter(byte => byte != ' ') == text.bytes.filter(byte => byte != ' ')
  } by {
    spacing.only_adds_spaces(text, division.inserted_at, 0)
  }

  prove every j in 0..written.size {
    every i in 0..j { written[i].text != written[j].text }
  } by {
    spacing.ends_show(
      text,
      flagged,
      best[i].ends,
      written[i].inserted_at,
      best[j].ends,
      written[j].inserted_at,
      space_punctuation,
    )
  }

  written
}

// Reads the text, and flags each letter whose space would break a kept part.
fn flagged_letters(text: Str, keep: [(Int, Int)], keep_addresses: Bool) -> List<Letter> {
  claim are_flagged(result, letters_of(text), at => is_kept(text, keep, keep_addresses, at))

  var parts = copy keep, flagged = letters_of(text)
  if keep_addresses { parts += addresses_in(text) }
  kept.flag(edit flagged, parts)
  flagged
}

fn Restorer.prices(self, split_price: u16) -> Prices {
  Prices { lexicon: @lexicon, weights: @weights, split_price }
}

// Turning off the spacing of punctuation only takes away the spaces of that rule. Each rank has the
// same words at the same cost, even in a tie.
pub proof fn spacing_changes_no_division(
  restorer: Restorer,
  text: Str,
  limit: Size,
  split_price: u16,
  keep: [(Int, Int)],
  keep_addresses: Bool,
) {
  spec flagged = flagged_letters(text, keep, keep_addresses)
  spec prices = restorer.prices(split_price)

  claim if restorer.divisions(text, limit, true, split_price, keep, keep_addresses) returns on {
    if restorer.divisions(text, limit, false, split_price, keep, keep_addresses) returns off {
      on.size == off.size and every at in 0..on.size {
        any ends: List<Bool> {
          is_division(flagged, ends)
            and describes(prices, on[at], flagged, ends, true)
            and describes(prices, off[at], flagged, ends, false)
        }
      }
    }
  }
}

// The claims on both calls are about flagged letters. This says what that means for the text as
// it's read with nothing kept: just the divisions that would break a part are lost, and no cost
// changes.
pub proof fn keeping_only_takes_divisions_away(
  restorer: Restorer,
  text: Str,
  split_price: u16,
  keep: [(Int, Int)],
  keep_addresses: Bool,
  ends: [Bool],
) {
  require flagged_letters(text, keep, keep_addresses) returns _

  spec unflagged = letters_of(text)
  spec flagged = flagged_letters(text, keep, keep_addresses)
  spec prices = restorer.prices(split_price)
  spec breaks_a_part = any at, letter in unflagged {
    ends.get(at) == true
      and letter.gap.may_go_on
      and letter.space_at is some(offset)
      and is_kept(text, keep, keep_addresses, offset)
  }

  claim is_division(flagged, ends) == (is_division(unflagged, ends) and not breaks_a_part)
  claim if is_division(flagged, ends) {
    prices.total(flagged, ends) == prices.total(unflagged, ends)
  }

  if is_division(flagged, ends) {
    pricing.keeping_changes_no_total(prices, flagged, unflagged, ends)
  }
}

// Whether a space before this byte would break a kept part.
spec fn is_kept(text: Str, keep: [(Int, Int)], keep_addresses: Bool, offset: Int) -> Bool {
  is_inside(keep, offset) or keep_addresses and is_inside_address(text, offset)
}

// Whether the division has the spaces, the cost and the words that these ends give.
spec fn describes(
  prices: Prices,
  division: Division,
  flagged: [Letter],
  ends: [Bool],
  space_punctuation: Bool,
) -> Bool {
  are_spaces_of(division.inserted_at, flagged, ends, space_punctuation)
    and division.cost == prices.total(flagged, ends)
    and division.word_count == ends.count_of(true)
}

// Whether the division is cheaper than the one with these ends, or as cheap with no more words.
spec fn is_as_good(prices: Prices, division: Division, flagged: [Letter], ends: [Bool]) -> Bool {
  not outranks(prices.total(flagged, ends), ends.count_of(true), division.cost, division.word_count)
}
