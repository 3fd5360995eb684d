// One page of the sparse list. It has an update for each register that's set, sorted by index.

must not panic

import ./update { Index, Rank, Update, is_ordered, rank_in }

// A page grows by this many updates at a time. If it doubled, as a List does by itself, the sparse
// list could take twice the memory of the dense registers.
const growth = 8

const blank = Update(0, 0)

// The room to grow is kept as blank slots, and not as the list's spare capacity. A copy of the list
// would lose that, and in JavaScript the next insert would double it, even after `reserve_exact`.
pub type Page { slots: List<Update>, pub readonly size: Size }
  claim @size <= @slots.size < @size + growth, @slots.size % growth == 0
  claim every at in @size..@slots.size { @slots[at] == blank }
  claim is_ordered(@slots[..@size])

pub fn Page.new(updates: [Update] = []) -> Page {
  proved require is_ordered(updates)
  claim result.updates() == updates

  Page { slots: padded(updates, updates.size.round_up(growth)), size: updates.size }
}

// Returns the updates and then blanks. A new list gets just the room it asks for, in every build.
fn padded(updates: [Update], slot_count: Size) -> List<Update> {
  require updates.size <= slot_count
  claim result.size == slot_count, result[..updates.size] == updates
  claim every at in updates.size..slot_count { result[at] == blank }

  var slots = List<Update>()
  slots.reserve_exact(slot_count)
  slots.extend(updates)
  slots.grow_to(slot_count, blank)
  slots
}

pub fn Page.updates(self) -> [Update] {
  claim result.size == @size, is_ordered(result)

  @slots[..@size]
}

pub fn Page.rank(self, index: Index) -> Rank {
  claim result == rank_in(@updates(), index)

  at = position(@updates(), index)
  if at < @size and @slots[at].index() == index { @slots[at].rank() } else { 0 }
}

// Raises one register to the update's rank, unless it's that high already.
pub fn Page.raise(edit self, update: Update) {
  claim old @size <= @size <= old @size + 1
  claim every each in @updates() { each == update or (old self).updates().has(each) }
  claim every index: Int {
    rank_in(@updates(), index) == update.applied_to(index, rank_in((old self).updates(), index))
  }

  at = position(@updates(), update.index())
  if at == @size or @slots[at].index() != update.index() {
    if @size == @slots.size { @slots = padded(@slots, @size + growth) }
    @slots.copy_items(at, at + 1, @size - at)
    @slots[at] = update
    @size += 1
  } else if @slots[at].rank() < update.rank() {
    @slots[at] = update
  }
}

// Raises each register to the other page's.
pub fn Page.merge(edit self, other: Page) {
  claim @size <= old @size + other.size
  claim every update in @updates() {
    (old self).updates().has(update) or other.updates().has(update)
  }

  claim every index: Int {
    rank_in(@updates(), index)
      == max(rank_in((old self).updates(), index), rank_in(other.updates(), index))
  }

  // A search takes about as long as passing over 16 updates, so a few are quicker one at a time.
  if 16 * other.size > @size {
    self = Page(merged(@updates(), other.updates()))
    return
  }

  for at, update in other.updates() {
    invariant every index: Int {
      rank_in(@updates(), index)
        == max(rank_in((old self).updates(), index), rank_in(other.updates()[..at], index))
    }

    @raise(update)
  }
}

fn merged(left: [Update], right: [Update]) -> List<Update> {
  proved require is_ordered(left), is_ordered(right)
  claim is_ordered(result), result.size <= left.size + right.size
  claim every update in result { left.has(update) or right.has(update) }
  claim every index: Int {
    rank_in(result, index) == max(rank_in(left, index), rank_in(right, index))
  }

  var out = List<Update>(), i: Size = 0, j: Size = 0
  out.reserve_exact(left.size + right.size)
  while i < left.size and j < right.size {
    // All that's unread comes after `out`.
    invariant precedes(out, left[i..]), precedes(out, right[j..])

    // `out` is the merge of what has been read.
    invariant every index: Int {
      rank_in(out, index) == max(rank_in(left[..i], index), rank_in(right[..j], index))
    }

    (a, b) = (left[i], right[j])
    takes_left = if a.index() == b.index() { a.rank() >= b.rank() } else { a.index() < b.index() }
    out.push(if takes_left { a } else { b })
    i += Int(a.index() <= b.index())
    j += Int(b.index() <= a.index())
  }

  out.extend(left[i..])
  out.extend(right[j..])
  out
}

spec fn precedes(earlier: [Update], later: [Update]) -> Bool {
  every a in earlier {
    every b in later { a.index() < b.index() }
  }
}

// Returns where a register's update is, or where it would go.
fn position(updates: [Update], index: Index) -> Size {
  proved require is_ordered(updates)
  claim result <= updates.size
  claim every at, update in updates { (at < result) == (update.index() < index) }

  updates.partition_point(update => update.index() < index)
}
