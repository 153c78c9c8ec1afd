// Counts the rows in a bit set, in a way that a proof can follow.

import bitset { BitSet }

// `BitSet.count` has no claim, so no proof can say what it returns. This visits only the rows in
// the set, so that a call that leaves few waiting doesn't have to look at each asset.
pub fn count_below(rows: BitSet, end: Size) -> Size {
  claim result == number_below(rows, end)

  var count = 0, next = 0
  while rows.first_from(next) is some(row) and row < end {
    invariant 0 <= count <= next <= end and count == number_below(rows, next)

    proof skips_a_gap(rows, next, row)
    count += 1
    next = row + 1
  }

  count
}

pub spec fn number_below(rows: BitSet, end: Int) -> Int {
  range_list(0, end).count(row => rows.has(row))
}

proof fn skips_a_gap(rows: BitSet, start: Int, end: Int) {
  require 0 <= start <= end <= Size.largest(), every row in start..end { not rows.has(row) }
  claim number_below(rows, end) == number_below(rows, start)
  decreases end - start

  if start < end { skips_a_gap(rows, start, end - 1) }
}
