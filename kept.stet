// Marks the letters whose spaces would break a part of the text that the caller wants kept.

import ./letters { Letter }

// A start and an end in bytes. They may be any two numbers.
pub type Part = (Int, Int)

// Goes through the letters and the parts together, so long parts that overlap take no more time.
pub fn mark(edit letters: List<Letter>, parts: [Part]) {
  by_start = parts.sorted()
  var begun: Size = 0, furthest_end = 0
  for edit letter in letters {
    offset = letter.space_at else continue
    while begun < by_start.size and by_start[begun].0 < offset {
      furthest_end = max(furthest_end, by_start[begun].1)
      begun += 1
    }

    letter.is_kept = offset < furthest_end
  }
}
