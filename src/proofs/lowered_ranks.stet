// What lowering a precision does to registers, one step at a time. Only claims and proofs use this.

import ../update { Precision, Update, index_of, rank_in, rank_of }

// A register's rank once the precision has dropped by some steps. Each step pairs two neighbors.
pub spec fn lowered_rank(ranks: [u8], steps: Int, index: Int) -> Int {
  claim result >= 0

  if steps <= 0 {
    return if 0 <= index < ranks.size { Int(ranks[index]) } else { 0 }
  }

  plain_paired_rank(
    lowered_rank(ranks, steps - 1, 2 * index),
    lowered_rank(ranks, steps - 1, 2 * index + 1),
  )
}

// The definition that `update.paired_rank` is proved against, so it must not call that.
pub spec fn plain_paired_rank(even: Int, odd: Int) -> Int {
  if even > 0 { even + 1 } else if odd > 0 { 1 } else { 0 }
}

// Whether `lowered` is all that `ranks` become in some steps.
pub spec fn is_lowered(lowered: [u8], ranks: [u8], steps: Int) -> Bool {
  every index in 0..lowered.size { lowered[index] == lowered_rank(ranks, steps, index) }
}

// Where one update goes in some steps, and the rank that it has there.
pub spec fn index_after(update: Update, steps: Int) -> Int {
  claim result >= 0

  if steps <= 0 { update.index() } else { index_after(update, steps - 1) / 2 }
}

pub spec fn rank_after(update: Update, steps: Int) -> Int {
  claim if update.rank() > 0 { result > 0 }

  if steps <= 0 { return Int(update.rank()) }
  if index_after(update, steps - 1) % 2 == 0 { rank_after(update, steps - 1) + 1 } else { 1 }
}

// The rank that some updates leave in a register, if each is lowered first.
pub spec fn lowered_rank_in(updates: [Update], steps: Int, index: Int) -> Int {
  claim result >= 0

  last = updates.last() else return 0
  earlier = lowered_rank_in(updates[..updates.size - 1], steps, index)
  if index_after(last, steps) == index { max(earlier, rank_after(last, steps)) } else { earlier }
}

// `Update.lowered` takes all of its steps at once.
pub proof fn an_update_is_lowered_in_steps(update: Update, from: Precision, to: Precision) {
  require to <= from, update.fits(from)
  claim update.lowered(from, to).index() == index_after(update, from - to)
  claim update.lowered(from, to).rank() == rank_after(update, from - to)
  decreases from - to

  if to < from {
    an_update_is_lowered_in_steps(update, from, to + 1)
    one_more_step(update, from, to)
  }
}

proof fn one_more_step(update: Update, from: Precision, to: Precision) {
  require to < from, update.fits(from)
  claim update.lowered(from, to).index() == update.lowered(from, to + 1).index() / 2 by bits
  claim update.lowered(from, to).rank()
    == if update.lowered(from, to + 1).index() % 2 == 0 {
      update.lowered(from, to + 1).rank() + 1
    } else {
      1
    } by bits
}

pub proof fn lowering_keeps_order(a: Update, b: Update, steps: Int) {
  require a.index() < b.index(), a.rank() > 0, b.rank() > 0
  claim index_after(a, steps) <= index_after(b, steps)
  claim if index_after(a, steps) == index_after(b, steps) {
    rank_after(a, steps) >= rank_after(b, steps)
  }

  if steps > 0 { lowering_keeps_order(a, b, steps - 1) }
}

// Lowering each update of a sparse list is the same as lowering the registers that it stands for.
pub proof fn updates_lower_like_registers(updates: [Update], ranks: [u8], steps: Int, index: Int) {
  require every update in updates { update.index() < ranks.size and update.rank() > 0 }
  require every at, rank in ranks { rank == rank_in(updates, at) }
  claim lowered_rank_in(updates, steps, index) == lowered_rank(ranks, steps, index)
  decreases max(steps, 0)

  if steps > 0 {
    updates_lower_like_registers(updates, ranks, steps - 1, 2 * index)
    updates_lower_like_registers(updates, ranks, steps - 1, 2 * index + 1)
    a_step_pairs_neighbors(updates, steps, index)
  } else {
    no_steps_change_nothing(updates, steps, index)
  }
}

proof fn a_step_pairs_neighbors(updates: [Update], steps: Int, index: Int) {
  require steps > 0, every update in updates { update.rank() > 0 }
  claim lowered_rank_in(updates, steps, index) == plain_paired_rank(
    lowered_rank_in(updates, steps - 1, 2 * index),
    lowered_rank_in(updates, steps - 1, 2 * index + 1),
  )

  if updates.size > 0 {
    a_step_pairs_neighbors(updates[..updates.size - 1], steps, index)
  }
}

proof fn no_steps_change_nothing(updates: [Update], steps: Int, index: Int) {
  require steps <= 0
  claim lowered_rank_in(updates, steps, index) == rank_in(updates, index)

  if updates.size > 0 {
    no_steps_change_nothing(updates[..updates.size - 1], steps, index)
  }
}

pub proof fn steps_add_up(
  part_way: [u8],
  ranks: [u8],
  from: Precision,
  middle: Precision,
  to: Precision,
  index: Int,
) {
  require to <= middle <= from, 0 <= index < 1 << to
  require part_way.size == 1 << middle, is_lowered(part_way, ranks, from - middle)
  claim lowered_rank(part_way, middle - to, index) == lowered_rank(ranks, from - to, index)
  decreases middle - to

  if to < middle {
    steps_add_up(part_way, ranks, from, middle, to + 1, 2 * index)
    steps_add_up(part_way, ranks, from, middle, to + 1, 2 * index + 1)
  }
}

// A hash's index loses its last bit to the front of the bits that its rank is read from.
pub proof fn a_hash_moves_one_step(hash: u64, precision: Precision) {
  require precision > 4
  claim index_of(hash, precision - 1) == index_of(hash, precision) / 2 by bits
  claim rank_of(hash, precision) > 0 by bits
  claim rank_of(hash, precision - 1)
    == if index_of(hash, precision) % 2 == 0 { rank_of(hash, precision) + 1 } else { 1 } by bits
}
