// Splits run-together text, such as hashtags and domain names, into its likeliest words.
//
//     restorer = Restorer.new([("pen", 30), ("island", 20), ("is", 400), ("land", 50)])
//     restorer.restore("#penisland")  // "#pen island"

pub module

import ./letters { letters_of }
import ./lexicon { Lexicon }
import ./pricing { Prices }
import ./search
import ./spacing

pub type Weights = pricing.Weights
pub type NegativeCount = lexicon.NegativeCount

// Holds the costs that were worked out from your counts. Make one, and use it for many texts.
pub type Restorer { prices: Prices }

// One way to divide a text into words.
pub data Division {
  // The text with its spaces put in, and nothing else changed.
  text: Text,
  // In hundredths of a bit, so a division that costs 100 more is half as likely.
  cost: Int,
  word_count: Int,
  // The byte offsets in the original text before which a space was put, in rising order.
  inserted_at: List<Size>,
}

// Takes each word with how often it occurs, and optionally each pair of words with how often the
// second comes right after the first. Case is ignored, and repeated entries add up.
pub fn Restorer.new(
  words: [(Text, Int)],
  pairs: [(Text, Text, Int)] = [],
  weights: Weights = Weights {},
) -> Restorer fails NegativeCount {
  Restorer { prices: Prices { lexicon: Lexicon.new(words, pairs), weights } }
}

// Returns the text of the cheapest division.
pub fn Restorer.restore(self, text: Str) -> Text { @divisions(text, 1)[0].text }

// Returns the cheapest division, and then the next best alternatives: `limit` in all, or fewer if
// there are no more. They're in order of cost, and a tie goes to fewer words.
pub fn Restorer.divisions(self, text: Str, limit: Size = 5) -> List<Division> {
  all_letters = letters_of(text)
  search.cheapest(@prices, all_letters, limit).map(found => {
    inserted_at = spacing.space_offsets(all_letters, found.ends)
    Division {
      text: spacing.with_spaces(text, inserted_at),
      cost: found.cost,
      word_count: found.word_count,
      inserted_at,
    }
  })
}
