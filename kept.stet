// Flags the letters whose spaces would break a part of the text that the caller wants kept.

import ./letters { Letter, spaces_rise }

// A start and an end in bytes. They may be any two numbers.
pub type Part = (Int, Int)

// Whether a space before this byte would break one of the parts.
pub spec fn is_inside(parts: [Part], offset: Int) -> Bool {
  any part in parts { part.0 < offset < part.1 }
}

// Whether these are the same letters, and each that has a space is flagged just if that would break
// a part.
pub spec fn are_flagged(flagged: [Letter], letters: [Letter], breaks: fn(Int) -> Bool) -> Bool {
  flagged.size == letters.size and every at, letter in letters {
    flagged[at].is_like(letter)
      and if letter.space_at is some(offset) { flagged[at].is_kept == breaks(offset) }
  }
}

// Goes through the letters and the parts together, so long parts that overlap take no more time.
//
// It's `internal` for the sake of callers' releases. If it were `pub`, each would have to prove its
// `proved require` again, and most of the package with it.
internal fn flag(edit letters: List<Letter>, parts: [Part]) {
  proved require spaces_rise(letters)
  claim are_flagged(letters, old letters, offset => is_inside(parts, offset))

  by_start = parts.sorted()
  var begun: Size = 0, furthest_end = 0
  for at in 0..letters.size {
    invariant is_furthest_end(furthest_end, by_start, begun)
    invariant every i in at..letters.size {
      if letters[i].space_at is some(later) { begun == 0 or by_start[begun - 1].0 < later }
    }

    offset = letters[at].space_at else continue
    while begun < by_start.size and by_start[begun].0 < offset {
      decreases by_start.size - begun
      invariant begun == 0 or by_start[begun - 1].0 < offset

      furthest_end = max(furthest_end, by_start[begun].1)
      begun += 1
    }

    letters[at].is_kept = offset < furthest_end
  }
}

// Whether this is the highest end of the first `count` parts, or 0 if that's higher.
spec fn is_furthest_end(end: Int, parts: [Part], count: Int) -> Bool {
  0 <= count <= parts.size
    and (every i in 0..count { parts[i].1 <= end })
    and (end == 0 or any i in 0..count { parts[i].1 == end })
}
