// Lemmas that relate the pages of a sparse list to the registers that it stands for.

part of sparse

// The pages make one sorted list, with an update for each register that's set.
pub proof fn lists_its_registers(list: Sparse) {
  claim list.updates().size == list.size, is_ordered(list.updates())
  claim every update in list.updates() { update.fits(list.precision) }
  claim every index in 0..register_count(list.precision) {
    list.rank(index) == rank_in(list.updates(), index)
  }

  pages_make_one_list(list.pages, list.precision)
}

proof fn pages_make_one_list(pages: [Page], precision: Precision) {
  require every number, page in pages { is_page(page, number, precision) }
  claim updates_of(pages).size == pages.sum(page => page.size), is_ordered(updates_of(pages))
  claim every update in updates_of(pages) {
    update.fits(precision) and page_of(update.index()) < pages.size
  }

  claim every index: Index {
    rank_in(updates_of(pages), index)
      == if page_of(index) < pages.size {
        rank_in(pages[page_of(index)].updates(), index)
      } else {
        0
      }
  }

  if pages.size > 0 { pages_make_one_list(pages[..pages.size - 1], precision) }
}

pub proof fn size_counts_set_registers(list: Sparse) {
  claim list.size == list.ranks().count(rank => rank > 0)

  lists_its_registers(list)
  updates_count_registers(list.updates(), list.ranks())
}

proof fn updates_count_registers(updates: [Update], ranks: [u8]) {
  require is_ordered(updates)
  require every update in updates { update.index() < ranks.size and update.rank() > 0 }
  require every index, rank in ranks { rank == rank_in(updates, index) }
  claim ranks.count(rank => rank > 0) == updates.size
  claim every rank in 0..64 {
    ranks.count(each => each == rank)
      == if rank == 0 {
        ranks.size - updates.size
      } else {
        updates.count(each => each.rank() == rank)
      }
  }

  if updates.last() is some(last) {
    updates_count_registers(updates[..updates.size - 1], ranks.with_item_at(last.index(), 0))
  }
}

pub proof fn same_ranks_same_list(a: Sparse, b: Sparse) {
  require a.precision == b.precision, a.ranks() == b.ranks()
  claim identical(a, b)

  prove every number in 0..a.pages.size { identical(a.pages[number], b.pages[number]) } by {
    spec left = a.pages[number].updates()
    spec right = b.pages[number].updates()
    prove every update in left { right.has(update) } by {
      prove a.rank(update.index()) == b.rank(update.index())
    }

    prove every update in right { left.has(update) } by {
      prove a.rank(update.index()) == b.rank(update.index())
    }

    same_members_sorted(left, right, (x, y) => x.index() < y.index())
  }
}

// Whether `kept` is a sparse list of what `done` becomes in some steps, and ends at `previous`.
spec fn are_lowered(
  kept: [Update],
  previous: Int,
  done: [Update],
  steps: Int,
  precision: Precision,
) -> Bool {
  are_sparse(kept, precision)
    and previous == (if done.last() is some(last) { index_after(last, steps) } else { -1 })
    and (every update in kept { update.index() <= previous })
    and every index: Int { rank_in(kept, index) == lowered_rank_in(done, steps, index) }
}

proof fn lowering_one_more(
  kept: [Update],
  previous: Int,
  done: [Update],
  update: Update,
  lowered: Update,
  steps: Int,
  precision: Precision,
) {
  require are_lowered(kept, previous, done, steps, precision)
  require if done.last() is some(last) { last.index() < update.index() and last.rank() > 0 }
  require update.rank() > 0, lowered.fits(precision)
  require lowered.index() == index_after(update, steps), lowered.rank() == rank_after(update, steps)
  claim if lowered.index() > previous {
    are_lowered(kept + [lowered], lowered.index(), done + [update], steps, precision)
  } else {
    are_lowered(kept, lowered.index(), done + [update], steps, precision)
  }

  if done.last() is some(last) { lowered_ranks.lowering_keeps_order(last, update, steps) }
}
