// Adding, merging and lowering never bring crowded registers back to a quarter set or fewer.

import ../registers { Registers }
import ../update { Precision }
import ./lowered_ranks { is_lowered, lowered_rank }

// `after` is `before` with its precision lowered, some of its ranks raised, or both.
pub proof fn stays_crowded(before: Registers, after: Registers) {
  spec steps = before.precision - after.precision

  require after.precision <= before.precision
  require every index in 0..after.count() {
    after.rank(index) >= lowered_rank(before.ranks(), steps, index)
  }

  claim if before.is_crowded() { after.is_crowded() }

  if before.is_crowded() {
    set_below_counts(before.ranks(), before.ranks(), 0)
    a_quarter_stays_set(before.ranks(), before.precision, after.precision)

    // This ties the last lemma's count to the claim's.
    set_below_counts(after.ranks(), before.ranks(), steps)
  }
}

// How many of the registers before `end` are set after some steps.
spec fn set_below(ranks: [u8], steps: Int, end: Int) -> Int {
  if end <= 0 { return 0 }
  set_below(ranks, steps, end - 1) + Int(lowered_rank(ranks, steps, end - 1) > 0)
}

proof fn set_below_counts(lowered: [u8], ranks: [u8], steps: Int) {
  spec count = lowered.count(rank => rank > 0)

  require every index, rank in lowered { rank >= lowered_rank(ranks, steps, index) }

  claim count >= set_below(ranks, steps, lowered.size)
  claim if is_lowered(lowered, ranks, steps) { count == set_below(ranks, steps, lowered.size) }

  if lowered.size > 0 { set_below_counts(lowered[..lowered.size - 1], ranks, steps) }
}

proof fn a_quarter_stays_set(ranks: [u8], from: Precision, to: Precision) {
  require to <= from, 4 * set_below(ranks, 0, 1 << from) > 1 << from
  claim 4 * set_below(ranks, from - to, 1 << to) > 1 << to
  decreases from - to

  if to < from {
    a_quarter_stays_set(ranks, from, to + 1)
    half_stay_set(ranks, from - to, 1 << to)
  }
}

proof fn half_stay_set(ranks: [u8], steps: Int, end: Int) {
  require steps > 0, end >= 0
  claim 2 * set_below(ranks, steps, end) >= set_below(ranks, steps - 1, 2 * end)

  if end > 0 { half_stay_set(ranks, steps, end - 1) }
}
