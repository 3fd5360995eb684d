// Turns a hash into an update, which says that one register is at least some rank.

must not panic

// A sketch has 2^precision registers. The most is what fits in 24 bits beside a rank, which is how
// an update is saved.
pub type Precision = Int where 4 <= it <= 18

pub type Index = Int where 0 <= it < 1 << 18
pub type Rank = u8 where it < 64

// The index is above the rank's six bits, so updates sort by index, and then by rank. It's a
// number because JavaScript packs a list of those, but makes each record an object of its own.
pub type Update = distinct u32 where it < 1 << 24

pub fn register_count(precision: Precision) -> Size {
  claim 16 <= result <= 1 << 18, result % 16 == 0

  1 << precision
}

pub fn max_rank(precision: Precision) -> Rank { u8(65 - precision) }

pub fn Update.new(index: Index, rank: Rank) -> Update {
  claim result.index() == index, result.rank() == rank

  Update(u32(index * 64 + rank))
}

pub fn Update.index(self) -> Index { Int(self) / 64 }

pub fn Update.rank(self) -> Rank { u8(u32(self) % 64) }

// Whether some hash gives this update at this precision.
pub fn Update.fits(self, precision: Precision) -> Bool {
  @index() < register_count(precision) and 1 <= @rank() <= max_rank(precision)
}

// What this update leaves in a register that had the given rank.
pub spec fn Update.applied_to(self, index: Int, rank: Int) -> Int {
  if index == @index() { max(rank, Int(@rank())) } else { rank }
}

// The rank that some updates leave in a register: the highest that names it, or else 0.
pub spec fn rank_in(updates: [Update], index: Int) -> Int {
  claim 0 <= result < 64
  claim every update in updates {
    if update.index() == index { update.rank() <= result }
  }

  claim result == 0 or any update in updates { update.index() == index and update.rank() == result }

  last = updates.last() else return 0
  last.applied_to(index, rank_in(updates[..updates.size - 1], index))
}

// Whether the indexes rise, so that no register has two updates.
pub spec fn is_ordered(updates: [Update]) -> Bool {
  every j in 0..updates.size {
    every i in 0..j { updates[i].index() < updates[j].index() }
  }
}

// A hash's top bits choose its register.
pub spec fn index_of(hash: u64, precision: Precision) -> Int { Int(hash >> (64 - precision)) }

// A hash's rank is the position of the first 1 among the rest of its bits, counting from 1, or one
// past their end if they're all 0.
pub spec fn rank_of(hash: u64, precision: Precision) -> Int {
  rest = hash & (u64.max_value() >> precision)
  65 - precision - rest.bit_width()
}

pub fn Update.from_hash(hash: u64, precision: Precision) -> Update {
  claim result.index() < 1 << precision
  claim 1 <= result.rank() <= 65 - precision
  claim result.fits(precision)
  claim result.index() == index_of(hash, precision)
  claim result.rank() == rank_of(hash, precision)

  // The extra 1 just past the hash's last bit stops the count of zeros there.
  rest = (hash <<% precision) | (u64(1) << (precision - 1))
  Update(Int(hash >> (64 - precision)), u8(rest.leading_zeros() + 1))
}

// Returns the update that the same hash gives at a lower precision. The bits that the index loses
// become the first of those that the rank is read from, so the old rank only counts if they're 0.
pub fn Update.lowered(self, from: Precision, to: Precision) -> Update {
  require to <= from, @fits(from)
  claim result.fits(to)

  steps = from - to
  lost = u32(@index()) & ((u32(1) << steps) - 1)
  rank = if lost == 0 { steps + @rank() } else { steps + 1 - lost.bit_width() }
  Update(@index() >> steps, u8(rank))
}

// The rank of the register that two neighbors become when the precision drops by one. The bit that
// told them apart comes first in the rank, and is 0 for the even one and 1 for the odd one.
pub fn paired_rank(even: u8, odd: u8) -> u8 {
  require even < 64

  if even > 0 { even + 1 } else { min(odd, 1) }
}
