// The one way in which input can be too large. No machine has the memory to get there, but the
// proofs that no sum overflows have to say where they stop.

// With this many letters at the highest weights, a division's cost still fits in an Int.
pub const max_letters = 1 << 44

// It takes 2^63 words, each with the largest count, to add up to this.
pub const max_total: i128 = 1 << 126

pub fn too_large() -> never { panic("the text or the counts are too large to add up") }

// This is true of every text that a program can hold, so it's no limit on the user's. A text in a
// proof may be longer, though, and can't then be passed to code. This package's own proofs work
// that out unaided, but the release of a caller with claims doesn't, and fails without these tests.
// Only slow/release_with_claims.sh shows if one is missing.
pub spec fn fits_in_memory(text: [u8]) -> Bool { text.size <= Size.max_items() }
