// The one way in which input can be too large. No machine has the memory to get there, but the
// proofs that no sum overflows have to say where they stop.

// With this many letters at the highest weights, a division's cost still fits in an Int.
pub const max_letters = 1 << 44

// It takes 2^63 words, each with the largest count, to add up to this.
pub const max_total: i128 = 1 << 126

pub fn too_large() -> never { panic("the text or the counts are too large to add up") }
