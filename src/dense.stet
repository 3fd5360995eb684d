// Dense registers: one byte for each, holding its rank, or 0 if it has never been set.

must not panic

import ./estimator { Histogram, is_histogram }
import ./proofs/lowered_ranks { plain_paired_rank }
import ./update { Update, paired_rank, rank_in }

const high_bits: u64 = 0x8080_8080_8080_8080

// Raises one register to the update's rank, unless it's that high already.
pub inline fn raise(edit ranks: [u8], update: Update) {
  require update.index() < ranks.size
  claim every index in 0..ranks.size {
    ranks[index] == update.applied_to(index, (old ranks)[index])
  }

  ranks[update.index()] = max(ranks[update.index()], update.rank())
}

pub fn raise_all(edit ranks: [u8], updates: [Update]) {
  proved require every update in updates { update.index() < ranks.size }
  claim every index in 0..ranks.size {
    ranks[index] == max(Int((old ranks)[index]), rank_in(updates, index))
  }

  for update in updates { raise(edit ranks, update) }
}

// Merges one register at a time. It's the definition that `merge` is proved against.
pub fn plain_merge(edit ranks: [u8], others: [u8]) {
  require others.size == ranks.size
  claim every i in 0..ranks.size { ranks[i] == max((old ranks)[i], others[i]) }

  for i in 0..ranks.size { ranks[i] = max(ranks[i], others[i]) }
}

// Raises each register to the other's, eight at a time.
pub simd fn merge(edit ranks: [u8], others: [u8]) {
  require others.size == ranks.size
  proved require ranks.size % 8 == 0, are_ranks(ranks), are_ranks(others)
  claim same as plain_merge

  for word in 0..ranks.size / 8 {
    invariant ranks == plain_merge.after(8 * word).ranks

    at = 8 * word
    spec start = ranks
    merge_word(edit ranks, others, at)

    // Each of the plain version's next eight passes sets one of this word's registers.
    prove every n in at..at + 9 { plain_merge.after(n).ranks == ranks[..n] + start[n..] }
  }
}

inline fn merge_word(edit ranks: [u8], others: [u8], at: Size) {
  require at + 8 <= ranks.size, others.size == ranks.size
  proved require every i in at..at + 8 { ranks[i] < 64 and others[i] < 64 }
  claim every i in 0..ranks.size {
    ranks[i] == if at <= i < at + 8 { max((old ranks)[i], others[i]) } else { (old ranks)[i] }
  }

  proof loaded_word_has_bytes(ranks, at)
  proof loaded_word_has_bytes(others, at)
  ranks.store_le64(at, max_bytes(ranks.load_le64(at), others.load_le64(at)))
  proof loaded_word_has_bytes(ranks, at)
}

// Returns the larger of each pair of bytes, if none of them has its high bit set.
inline fn max_bytes(a: u64, b: u64) -> u64 {
  claim if every k in 0..8 { byte_of(a, k) < 128 and byte_of(b, k) < 128 } {
    every k in 0..8 { byte_of(result, k) == max(byte_of(a, k), byte_of(b, k)) }
  } by bits

  // A byte can only borrow from its own high bit, so that stays set where a's byte is at least b's.
  a_wins = ((a | high_bits) -% b) & high_bits
  mask = a_wins -% (a_wins >> 7)
  b ^ ((a ^ b) & mask)
}

// Returns the registers for a precision that's lower by one.
pub simd fn halved(ranks: [u8]) -> List<u8> {
  proved require are_ranks(ranks)
  claim result.size == ranks.size / 2
  claim every index in 0..result.size {
    result[index] == plain_paired_rank(ranks[2 * index], ranks[2 * index + 1])
  }

  var halves = List.filled(ranks.size / 2, u8(0))
  for index in 0..halves.size {
    halves[index] = paired_rank(ranks[2 * index], ranks[2 * index + 1])
  }

  halves
}

pub simd fn highest(ranks: [u8]) -> u8 {
  claim every rank in ranks { rank <= result }
  claim result == 0 or ranks.has(result)

  var found = u8(0)
  for rank in ranks { found = max(found, rank) }
  found
}

pub fn histogram(ranks: [u8]) -> Histogram {
  proved require ranks.size % 4 == 0, are_ranks(ranks)
  claim is_histogram(result, ranks)

  // Neighbors often have the same rank, so with one table each count would wait for the last.
  var tables = [[0; 64]; 4]
  for group in 0..ranks.size / 4 {
    // Between them, the tables have counted every register so far.
    invariant every rank in 0..64 {
      tables[0][rank] + tables[1][rank] + tables[2][rank] + tables[3][rank]
        == ranks[..4 * group].count(each => each == rank)
    }

    for k in 0..4 { tables[k][ranks[4 * group + k]] += 1 }
  }

  var counts = [0; 64]
  for rank in 0..64 {
    counts[rank] = tables[0][rank] + tables[1][rank] + tables[2][rank] + tables[3][rank]
  }

  counts
}

pub spec fn are_ranks(ranks: [u8]) -> Bool {
  every rank in ranks { rank < 64 }
}
