// Sparse registers: a sorted list with one update for each register that's set.
//
// The list is cut into pages by index, so that an insert only moves the rest of its page. In one
// piece, filling it at the highest precision takes over ten times as long.

part proofs/sparse

must not panic

import ./dense
import ./estimator { Histogram, is_histogram }
import ./proofs/lowered_ranks { index_after, lowered_rank, lowered_rank_in, rank_after }
import ./page { Page }
import ./update { Index, Precision, Rank, Update, is_ordered, rank_in, register_count }

const registers_per_page = 4096

pub type Sparse {
  pub readonly precision: Precision,
  pub readonly pages: List<Page>,
  pub readonly size: Size,
}
  claim @pages.size == page_count(@precision)
  claim every number, page in @pages { is_page(page, number, @precision) }
  claim @size == @pages.sum(page => page.size)

spec fn is_page(page: Page, number: Int, precision: Precision) -> Bool {
  every update in page.updates() { update.fits(precision) and page_of(update.index()) == number }
}

// The whole list, as if it weren't cut into pages.
pub spec fn Sparse.updates(self) -> [Update] { updates_of(@pages) }

// The pages' updates, end to end.
pub spec fn updates_of(pages: [Page]) -> [Update] {
  last = pages.last() else return []
  updates_of(pages[..pages.size - 1]) + last.updates()
}

// The dense registers that the list stands for.
pub spec fn Sparse.ranks(self) -> [u8] {
  claim result.size == register_count(@precision)
  claim every index, rank in result { rank == @rank(index) } by { lists_its_registers(self) }

  range_list(0, register_count(@precision)).map(index => u8(rank_in(@updates(), index)))
}

fn page_count(precision: Precision) -> Size {
  register_count(precision).ceil_div(registers_per_page)
}

fn page_of(index: Index) -> Size { index / registers_per_page }

pub fn Sparse.new(precision: Precision) -> Sparse {
  claim result.precision == precision, result.size == 0
  claim every index in 0..register_count(precision) { result.rank(index) == 0 }

  // In JavaScript, a copy of an empty page would take three times the memory of a new one.
  Sparse { precision, pages: List.filled_by(page_count(precision), _ => Page()), size: 0 }
}

// Whether the updates fit the precision, and their indexes rise.
pub spec fn are_sparse(updates: [Update], precision: Precision) -> Bool {
  is_ordered(updates) and every update in updates { update.fits(precision) }
}

pub fn Sparse.from_updates(precision: Precision, updates: [Update]) -> Sparse? {
  claim if result is some(list) { list.precision == precision and list.size == updates.size }
  claim if result is some(list) { list.updates() == updates }
  claim (result is not none) == are_sparse(updates, precision)

  var previous = -1
  for at, update in updates {
    invariant are_sparse(updates[..at], precision)
    invariant previous == if at == 0 { -1 } else { updates[at - 1].index() }

    if not update.fits(precision) or update.index() <= previous { return none }
    previous = update.index()
  }

  var pages = List<Page>(), start: Size = 0
  pages.reserve_exact(page_count(precision))
  for number in 0..page_count(precision) {
    // The pages so far hold the updates before `start`, and the rest belong on later ones.
    invariant pages.size == number, start <= updates.size
    invariant updates_of(pages) == updates[..start], pages.sum(page => page.size) == start
    invariant every at, update in updates { (at < start) == (page_of(update.index()) < number) }

    end = updates.partition_point(update => page_of(update.index()) <= number)
    pages.push(Page(updates[start..end]))
    start = end
  }

  Sparse { precision, pages, size: updates.size }
}

pub fn Sparse.rank(self, index: Index) -> Rank {
  require index < register_count(@precision)
  claim result == rank_in(@pages[page_of(index)].updates(), index)
  claim result <= 65 - @precision

  @pages[page_of(index)].rank(index)
}

// Raises one register to the update's rank, unless it's that high already.
pub fn Sparse.raise(edit self, update: Update) {
  require update.fits(@precision)
  claim @precision == old @precision
  claim every index in 0..register_count(@precision) {
    @rank(index) == update.applied_to(index, (old self).rank(index))
  }

  // The size is at most the number of registers, so adding to it can't overflow.
  proof size_counts_set_registers(self)
  edit page = @pages[page_of(update.index())]
  size_before = page.size
  page.raise(update)
  @size += page.size - size_before
}

// Raises each register to the other's.
pub fn Sparse.merge(edit self, other: Sparse) {
  require other.precision == @precision
  claim @precision == old @precision
  claim every index in 0..register_count(@precision) {
    @rank(index) == max((old self).rank(index), other.rank(index))
  }

  // Each size is at most the number of registers, so their sum can't overflow.
  proof size_counts_set_registers(self)
  proof size_counts_set_registers(other)
  for number, other_page in other.pages {
    invariant @size <= old @size + other.pages[..number].sum(page => page.size)
    invariant every later in number..@pages.size { @pages[later] == (old @pages)[later] }
    invariant every index in 0..register_count(@precision) {
      if page_of(index) < number {
        rank_in(@pages[page_of(index)].updates(), index)
          == max((old self).rank(index), other.rank(index))
      }
    }

    edit page = @pages[number]
    size_before = page.size
    page.merge(other_page)
    @size += page.size - size_before
  }
}

// Raises each of the dense registers to this one's.
pub fn Sparse.merge_into(self, edit ranks: [u8]) {
  require ranks.size == register_count(@precision)
  claim every index in 0..ranks.size { ranks[index] == max((old ranks)[index], @rank(index)) }

  for number, page in @pages {
    invariant every index in 0..ranks.size {
      ranks[index]
        == if page_of(index) < number {
          max((old ranks)[index], @rank(index))
        } else {
          (old ranks)[index]
        }
    }

    dense.raise_all(edit ranks, page.updates())
  }
}

// Returns the list that the same hashes would have made at a lower precision.
pub fn Sparse.lowered(self, precision: Precision) -> Sparse {
  require precision <= @precision
  spec steps = @precision - precision

  claim result.precision == precision
  claim every index in 0..register_count(precision) {
    result.rank(index) == lowered_rank(@ranks(), steps, index)
  } by {
    lists_its_registers(result)
    lowered_ranks.updates_lower_like_registers(@updates(), @ranks(), steps, index)
  }

  var kept = List<Update>(), previous = -1
  kept.reserve_exact(@size)
  proof lists_its_registers(self)
  spec var done: [Update] = []
  for number, page in @pages {
    invariant done == updates_of(@pages[..number])

    proof pages_make_one_list(@pages[..number + 1], @precision)
    for update in page.updates() {
      // `kept` is what the updates that have been read become.
      invariant are_lowered(kept, previous, done, steps, precision)

      // Of the updates that now share a register, the first has the highest rank.
      lowered = update.lowered(@precision, precision)
      proof lowered_ranks.an_update_is_lowered_in_steps(update, @precision, precision)
      proof lowering_one_more(kept, previous, done, update, lowered, steps, precision)
      if lowered.index() > previous { kept.push(lowered) }
      previous = lowered.index()
      spec done = done + [update]
    }
  }

  Sparse.from_updates(precision, kept) else panic("lowering keeps updates in order")
}

pub fn Sparse.histogram(self) -> Histogram {
  claim is_histogram(result, @ranks())

  var counts = [0; 64]
  for number, page in @pages {
    invariant every rank in 0..64 {
      counts[rank] == updates_of(@pages[..number]).count(each => each.rank() == rank)
    }

    for at, update in page.updates() {
      invariant every count in counts {
        count <= @pages[..number].sum(earlier => earlier.size) + at
      }

      invariant every rank in 0..64 {
        counts[rank] == (updates_of(@pages[..number]) + page.updates()[..at]).count(
          each => each.rank() == rank
        )
      }

      counts[update.rank()] += 1
    }
  }

  proof lists_its_registers(self)
  proof updates_count_registers(@updates(), @ranks())
  counts[0] = register_count(@precision) - @size
  counts
}
