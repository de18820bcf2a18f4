// Adds up counts by key, and keeps their total.

import ./limits { max_total, too_large }

pub type Tally<K: Key + Plain> { pub readonly counts: Map<K, i128>, pub readonly total: i128 }
  claim 0 <= @total <= max_total and every _, count in @counts { 0 < count <= @total }

pub fn Tally.new() -> Tally<K> { Tally { counts: Map(), total: 0 } }

pub fn Tally.count(self, key: K) -> i128 { @counts.get(key) else 0 }

// It's `internal` for the sake of callers' releases. If it were `pub`, each would have to prove its
// `proved require` again, and most of the package with it.
internal fn Tally.add(edit self, key: K, count: Int) {
  proved require count > 0
  claim @total == old @total + count
  claim every other: K {
    @count(other) == (old self).count(other) + if other == key { count } else { 0 }
  }

  if count > max_total - @total { too_large() }
  @total += count
  @counts.get_or_insert(key, 0) += count
}
