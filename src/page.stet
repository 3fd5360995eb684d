// One page of the sparse list. It has an update for each register that's set, sorted by index.

must not panic

import ./update { Index, Rank, Update }

// A page grows by this many updates at a time. If it doubled, as a List does by itself, the sparse
// list could take twice the memory of the dense registers.
const growth = 8

// The rank that some updates leave in a register: the highest that names it, or else 0.
pub spec fn rank_in(updates: [Update], index: Int) -> Int {
  claim 0 <= result < 64
  claim every update in updates {
    if update.index() == index { update.rank() <= result }
  }

  claim result == 0 or any update in updates { update.index() == index and update.rank() == result }

  last = updates.last() else return 0
  last.applied_to(index, rank_in(updates[..updates.size - 1], index))
}

pub spec fn is_ordered(updates: [Update]) -> Bool {
  every j in 0..updates.size {
    every i in 0..j { updates[i].index() < updates[j].index() }
  }
}

pub fn rank(updates: [Update], index: Index) -> Rank {
  proved require is_ordered(updates)
  claim result == rank_in(updates, index)

  at = position(updates, index)
  if at < updates.size and updates[at].index() == index { updates[at].rank() } else { 0 }
}

// Raises one register to the update's rank, unless it's that high already.
pub fn raise(edit updates: List<Update>, update: Update) {
  proved require is_ordered(updates)
  claim is_ordered(updates), old updates.size <= updates.size <= old updates.size + 1
  claim every each in updates { each == update or (old updates).has(each) }
  claim every index: Int {
    rank_in(updates, index) == update.applied_to(index, rank_in(old updates, index))
  }

  at = position(updates, update.index())
  if at == updates.size or updates[at].index() != update.index() {
    updates.reserve_exact(growth - updates.size % growth)
    updates.insert(at, update)
  } else if updates[at].rank() < update.rank() {
    updates[at] = update
  }
}

// Raises each register to the other page's.
pub fn merge(edit updates: List<Update>, others: [Update]) {
  proved require is_ordered(updates), is_ordered(others)
  claim is_ordered(updates)
  claim every update in updates { (old updates).has(update) or others.has(update) }
  claim every index: Int {
    rank_in(updates, index) == max(rank_in(old updates, index), rank_in(others, index))
  }

  // A search takes about as long as passing over 16 updates, so a few are quicker one at a time.
  if 16 * others.size > updates.size {
    updates = merged(updates, others)
    return
  }

  for other in others { raise(edit updates, other) }
}

fn merged(left: [Update], right: [Update]) -> List<Update> {
  proved require is_ordered(left), is_ordered(right)
  claim is_ordered(result), result.size <= left.size + right.size
  claim every update in result { left.has(update) or right.has(update) }
  claim every index: Int {
    rank_in(result, index) == max(rank_in(left, index), rank_in(right, index))
  }

  var out = List<Update>(), i: Size = 0, j: Size = 0
  out.reserve_exact(left.size + right.size)
  while i < left.size and j < right.size {
    // All that's unread comes after `out`.
    invariant precedes(out, left[i..]), precedes(out, right[j..])

    // `out` is the merge of what has been read.
    invariant every index: Int {
      rank_in(out, index) == max(rank_in(left[..i], index), rank_in(right[..j], index))
    }

    (a, b) = (left[i], right[j])
    takes_left = if a.index() == b.index() { a.rank() >= b.rank() } else { a.index() < b.index() }
    out.push(if takes_left { a } else { b })
    i += Int(a.index() <= b.index())
    j += Int(b.index() <= a.index())
  }

  out.extend(left[i..])
  out.extend(right[j..])
  out.shrink_to_fit()  // A register that both pages have took only one of its two places.
  out
}

spec fn precedes(earlier: [Update], later: [Update]) -> Bool {
  every a in earlier {
    every b in later { a.index() < b.index() }
  }
}

// Returns where a register's update is, or where it would go.
fn position(updates: [Update], index: Index) -> Size {
  proved require is_ordered(updates)
  claim result <= updates.size
  claim every at, update in updates { (at < result) == (update.index() < index) }

  updates.partition_point(update => update.index() < index)
}
