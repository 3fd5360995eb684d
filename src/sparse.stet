// Sparse registers: a sorted list with one update for each register that's set.
//
// The list is cut into pages by index, so that an insert only moves the rest of its page. In one
// piece, filling it at the highest precision takes over ten times as long.

part proofs/sparse

must not panic

import ./dense
import ./estimator { Histogram, is_histogram }
import ./lowering { index_after, lowered_rank, lowered_rank_in, rank_after }
import ./page { is_ordered, rank_in }
import ./update { Index, Precision, Rank, Update, register_count }

const registers_per_page = 4096

pub type Sparse {
  pub readonly precision: Precision,
  pub readonly pages: List<List<Update>>,
  pub readonly size: Size,
}
  claim @pages.size == page_count(@precision)
  claim every number, updates in @pages { is_page(updates, number, @precision) }
  claim @size == @pages.sum(updates => updates.size)

spec fn is_page(updates: [Update], number: Int, precision: Precision) -> Bool {
  is_ordered(updates)
    and every update in updates { update.fits(precision) and page_of(update.index()) == number }
}

// The whole list, as if it weren't cut into pages.
pub spec fn Sparse.updates(self) -> [Update] { joined(@pages) }

pub spec fn joined(pages: [List<Update>]) -> [Update] {
  last = pages.last() else return []
  joined(pages[..pages.size - 1]) + last
}

// The dense registers that the list stands for.
pub spec fn Sparse.ranks(self) -> [u8] {
  claim result.size == register_count(@precision)
  claim every index, rank in result { rank == @rank(index) } by { lists_its_registers(self) }

  range_list(0, register_count(@precision)).map(index => u8(rank_in(@updates(), index)))
}

fn page_count(precision: Precision) -> Size {
  register_count(precision).ceil_div(registers_per_page)
}

fn page_of(index: Index) -> Size { index / registers_per_page }

pub fn Sparse.new(precision: Precision) -> Sparse {
  claim result.precision == precision, result.size == 0
  claim every index in 0..register_count(precision) { result.rank(index) == 0 }

  Sparse { precision, pages: List.filled(page_count(precision), List<Update>()), size: 0 }
}

// Whether the updates fit the precision, and their indexes rise.
pub spec fn are_sparse(updates: [Update], precision: Precision) -> Bool {
  is_ordered(updates) and every update in updates { update.fits(precision) }
}

pub fn Sparse.from_updates(precision: Precision, updates: [Update]) -> Sparse? {
  claim if result is some(list) { list.precision == precision and list.size == updates.size }
  claim if result is some(list) { list.updates() == updates }
  claim (result is not none) == are_sparse(updates, precision)

  var pages = List.filled(page_count(precision), List<Update>()), previous = -1
  proof empty_pages_join_to_nothing(pages)
  for at, update in updates {
    invariant every each in pages {
      every earlier in each { earlier.index() <= previous }
    }

    invariant joined(pages) == updates[..at], are_sparse(updates[..at], precision)
    invariant previous == if at == 0 { -1 } else { updates[at - 1].index() }

    if not update.fits(precision) or update.index() <= previous { return none }
    proof pushing_on_last_used_page(pages, page_of(update.index()), update)
    pages[page_of(update.index())].push(update)
    previous = update.index()
  }

  for edit filled in pages { filled.shrink_to_fit() }
  Sparse { precision, pages, size: updates.size }
}

pub fn Sparse.rank(self, index: Index) -> Rank {
  require index < register_count(@precision)
  claim result == rank_in(@pages[page_of(index)], index)
  claim result <= 65 - @precision

  page.rank(@pages[page_of(index)], index)
}

// Raises one register to the update's rank, unless it's that high already.
pub fn Sparse.raise(edit self, update: Update) {
  require update.fits(@precision)
  claim @precision == old @precision
  claim every index in 0..register_count(@precision) {
    @rank(index) == update.applied_to(index, (old self).rank(index))
  }

  edit updates = @pages[page_of(update.index())]
  size_before = updates.size
  page.raise(edit updates, update)
  @size += updates.size - size_before
}

// Raises each register to the other's.
pub fn Sparse.merge(edit self, other: Sparse) {
  require other.precision == @precision
  claim @precision == old @precision
  claim every index in 0..register_count(@precision) {
    @rank(index) == max((old self).rank(index), other.rank(index))
  }

  for number, others in other.pages {
    invariant every later in number..@pages.size { @pages[later] == (old @pages)[later] }
    invariant every index in 0..register_count(@precision) {
      if page_of(index) < number {
        rank_in(@pages[page_of(index)], index) == max((old self).rank(index), other.rank(index))
      }
    }

    edit updates = @pages[number]
    size_before = updates.size
    page.merge(edit updates, others)
    @size += updates.size - size_before
  }
}

// Raises each of the dense registers to this one's.
pub fn Sparse.merge_into(self, edit ranks: [u8]) {
  require ranks.size == register_count(@precision)
  claim every index in 0..ranks.size { ranks[index] == max((old ranks)[index], @rank(index)) }

  for number, updates in @pages {
    invariant every index in 0..ranks.size {
      ranks[index]
        == if page_of(index) < number {
          max((old ranks)[index], @rank(index))
        } else {
          (old ranks)[index]
        }
    }

    dense.raise_all(edit ranks, updates)
  }
}

// Returns the list that the same hashes would have made at a lower precision.
pub fn Sparse.lowered(self, precision: Precision) -> Sparse {
  require precision <= @precision
  spec steps = @precision - precision

  claim result.precision == precision
  claim every index in 0..register_count(precision) {
    result.rank(index) == lowered_rank(@ranks(), steps, index)
  } by {
    lists_its_registers(result)
    lowering.updates_lower_like_registers(@updates(), @ranks(), steps, index)
  }

  var kept = List<Update>(), previous = -1
  kept.reserve_exact(@size)
  proof lists_its_registers(self)
  spec var done: [Update] = []
  for number, updates in @pages {
    invariant done == joined(@pages[..number])
    invariant are_lowered(kept, previous, done, steps, precision)

    proof pages_join_up(@pages[..number + 1], @precision)
    for update in updates {
      // `kept` is what the updates that have been read become.
      invariant are_lowered(kept, previous, done, steps, precision)

      // Of the updates that now share a register, the first has the highest rank.
      lowered = update.lowered(@precision, precision)
      proof lowering.an_update_is_lowered_in_steps(update, @precision, precision)
      proof lowering_one_more(kept, previous, done, update, lowered, steps, precision)
      if lowered.index() > previous { kept.push(lowered) }
      previous = lowered.index()
      spec done = done + [update]
    }
  }

  Sparse.from_updates(precision, kept) else panic("lowering keeps updates in order")
}

pub fn Sparse.histogram(self) -> Histogram {
  claim is_histogram(result, @ranks())

  var counts = [0; 64]
  for number, updates in @pages {
    invariant every rank in 0..64 {
      counts[rank] == joined(@pages[..number]).count(each => each.rank() == rank)
    }

    for at, update in updates {
      invariant every count in counts {
        count <= @pages[..number].sum(earlier => earlier.size) + at
      }

      invariant every rank in 0..64 {
        counts[rank]
          == (joined(@pages[..number]) + updates[..at]).count(each => each.rank() == rank)
      }

      counts[update.rank()] += 1
    }
  }

  proof lists_its_registers(self)
  proof updates_count_registers(@updates(), @ranks())
  counts[0] = register_count(@precision) - @size
  counts
}
