// A sketch's registers, which start sparse and turn dense when that takes less room.

must not panic

import ./dense
import ./estimator { Histogram, is_histogram }
import ./proofs/lowered_ranks { is_lowered }
import ./sparse { Sparse }
import ./update { Index, Precision, Rank, Update, max_rank, register_count }

pub type Layout = sparse(Sparse) | dense(List<u8>)

pub type Registers { pub readonly precision: Precision, pub readonly layout: Layout }
  claim match @layout {
    :sparse(list) => list.precision == @precision and list.size <= sparse_limit(@precision)
    :dense(ranks) => ranks.size == register_count(@precision)
      and every rank in ranks { rank <= 65 - @precision }
  }

// The longest list that's no larger than the dense array. An update takes the room of four dense
// registers, both in memory (32 bits to 8) and when it's saved (24 bits to 6).
pub fn sparse_limit(precision: Precision) -> Size { register_count(precision) / 4 }

pub fn Registers.new(precision: Precision) -> Registers {
  claim result.precision == precision, not result.is_dense()
  claim every index in 0..result.count() { result.rank(index) == 0 }

  Registers { precision, layout: :sparse(Sparse(precision)) }
}

// Returns none unless sparse registers could have just these updates, in this order.
pub fn Registers.from_updates(precision: Precision, updates: [Update]) -> Registers? {
  claim (result is not none)
    == (updates.size <= sparse_limit(precision) and sparse.are_sparse(updates, precision))
  claim if result is some(made) {
    made.precision == precision
      and made.layout is :sparse(list)
      and list.updates() == updates
      and list.size == updates.size
  }

  if updates.size > sparse_limit(precision) { return none }
  Registers { precision, layout: :sparse(try Sparse.from_updates(precision, updates)) }
}

// Returns none if a rank is higher than any hash could give.
pub fn Registers.from_ranks(precision: Precision, take ranks: List<u8>) -> Registers? {
  require ranks.size == register_count(precision)
  claim (result is not none) == every rank in old ranks { rank <= 65 - precision }
  claim if result is some(made) {
    made.precision == precision and made.layout is :dense(kept) and kept == old ranks
  }

  if dense.highest(ranks) > max_rank(precision) { return none }
  Registers { precision, layout: :dense(ranks) }
}

pub fn Registers.count(self) -> Size { register_count(@precision) }

// Every register's rank, however they're stored.
pub spec fn Registers.ranks(self) -> [u8] {
  claim result.size == @count()
  claim every index, rank in result { rank == @rank(index) }

  match @layout {
    :sparse(list) => list.ranks()
    :dense(ranks) => ranks
  }
}

// Whether more than a quarter of the registers are set.
pub spec fn Registers.is_crowded(self) -> Bool { 4 * @ranks().count(rank => rank > 0) > @count() }

pub fn Registers.is_dense(self) -> Bool { @layout is :dense(_) }

pub fn Registers.rank(self, index: Index) -> Rank {
  require index < @count()
  claim result <= 65 - @precision

  match @layout {
    :sparse(list) => list.rank(index)
    :dense(ranks) => ranks[index]
  }
}

pub fn Registers.histogram(self) -> Histogram {
  claim is_histogram(result, @ranks())

  match @layout {
    :sparse(list) => list.histogram()
    :dense(ranks) => dense.histogram(ranks)
  }
}

// Raises one register to the update's rank, unless it's that high already.
pub fn Registers.raise(edit self, update: Update) {
  require update.fits(@precision)
  claim @precision == old @precision
  claim @is_dense() == ((old self).is_dense() or @is_crowded())
  claim every index in 0..@count() {
    @rank(index) == update.applied_to(index, (old self).rank(index))
  }

  match edit @layout {
    :dense(ranks) => dense.raise(edit ranks, update)
    :sparse(list) => {
      list.raise(update)
      if dense_if_crowded(list) is some(ranks) { @layout = :dense(ranks) }
    }
  }
}

// Raises each register to the other's.
pub fn Registers.merge(edit self, other: Registers) {
  require other.precision == @precision
  claim @precision == old @precision
  claim @is_dense() == ((old self).is_dense() or other.is_dense() or @is_crowded())
  claim every index in 0..@count() {
    @rank(index) == max((old self).rank(index), other.rank(index))
  }

  match edit @layout {
    :dense(ranks) => other.merge_into(edit ranks)
    :sparse(list) => match other.layout {
      :sparse(other_list) => {
        list.merge(other_list)
        if dense_if_crowded(list) is some(ranks) { @layout = :dense(ranks) }
      }
      :dense(other_ranks) => {
        var ranks = copy other_ranks
        list.merge_into(edit ranks)
        @layout = :dense(ranks)
      }
    }
  }
}

fn Registers.merge_into(self, edit ranks: [u8]) {
  require ranks.size == @count()
  proved require every rank in ranks { rank < 64 }
  claim every index in 0..ranks.size { ranks[index] == max((old ranks)[index], @rank(index)) }

  match @layout {
    :sparse(list) => list.merge_into(edit ranks)
    :dense(own_ranks) => dense.merge(edit ranks, own_ranks)
  }
}

// Returns the registers that the same hashes would have set at a lower precision.
pub fn Registers.lowered(self, precision: Precision) -> Registers {
  proved require precision <= @precision
  claim result.precision == precision
  claim result.is_dense() == (@is_dense() or result.is_crowded())
  claim is_lowered(result.ranks(), @ranks(), @precision - precision)

  // A copy keeps its layout, which is right because a sparse list is never crowded.
  proof sparse_is_not_crowded(self)
  if precision == @precision { return self }

  match @layout {
    :sparse(list) => {
      lowered = list.lowered(precision)
      ranks = dense_if_crowded(lowered)
        else return Registers { precision, layout: :sparse(lowered) }
      Registers { precision, layout: :dense(ranks) }
    }
    :dense(ranks) => {
      var lowered = dense.halved(ranks)
      for steps in 1..@precision - precision {
        invariant lowered.size == 1 << (@precision - steps), is_lowered(lowered, ranks, steps)
        invariant every rank in lowered { rank <= 65 - @precision + steps }

        lowered = dense.halved(lowered)
      }

      Registers { precision, layout: :dense(lowered) }
    }
  }
}

pub fn Registers.make_dense(edit self) {
  claim @precision == old @precision, @is_dense()
  claim every index in 0..@count() { @rank(index) == (old self).rank(index) }

  if @layout is :sparse(list) { @layout = :dense(to_dense(list)) }
}

// Decides when a list turns dense. Returns the registers that replace it, or none if it's still
// short enough to keep.
inline fn dense_if_crowded(list: Sparse) -> List<u8>? {
  // A claim's `is_crowded` counts the registers that are set, and so does the list's size.
  proof sparse.size_counts_set_registers(list)
  if list.size > sparse_limit(list.precision) { to_dense(list) } else { none }
}

fn to_dense(list: Sparse) -> List<u8> {
  claim result.size == register_count(list.precision)
  claim result == list.ranks()
  claim every index, rank in result { rank == list.rank(index) }

  var ranks = List.filled(register_count(list.precision), u8(0))
  list.merge_into(edit ranks)
  ranks
}

// There's only one way to store some ranks in each layout.
pub proof fn same_ranks_same_registers(a: Registers, b: Registers) {
  require a.precision == b.precision, a.is_dense() == b.is_dense(), a.ranks() == b.ranks()
  claim identical(a, b)

  if a.layout is :sparse(first) and b.layout is :sparse(second) {
    sparse.same_ranks_same_list(first, second)
  }
}

pub proof fn sparse_is_not_crowded(registers: Registers) {
  claim if registers.is_crowded() { registers.is_dense() }

  if registers.layout is :sparse(list) { sparse.size_counts_set_registers(list) }
}
