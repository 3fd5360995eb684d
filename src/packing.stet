// Packs dense registers into six bits each, lowest bit first, a word at a time.

must not panic

import ./dense { are_ranks }

// Eight registers pack into six bytes, which are read and written as part of a whole word.
pub const slack = 2

pub fn packed_size(count: Size) -> Size { count / 8 * 6 }

// Whether the bytes from `start` on hold these registers.
pub spec fn holds(bytes: [u8], start: Int, ranks: [u8]) -> Bool {
  every group in 0..ranks.size / 4 { holds_four(bytes, start + 3 * group, ranks, 4 * group) }
}

// Three bytes in base 256 spell the same number as four ranks in base 64.
pub spec fn holds_four(bytes: [u8], at: Int, ranks: [u8], index: Int) -> Bool {
  0 <= at <= bytes.size - 3
    and 0 <= index <= ranks.size - 4
    and bytes[at] + 256 * bytes[at + 1] + 65_536 * bytes[at + 2]
      == ranks[index] + 64 * ranks[index + 1] + 4096 * ranks[index + 2] + 262_144 * ranks[index + 3]
}

pub fn pack(ranks: [u8], edit out: List<u8>) {
  proved require ranks.size % 8 == 0, are_ranks(ranks)
  claim out.size == old out.size + packed_size(ranks.size)
  claim out[..old out.size] == old out, holds(out, old out.size, ranks)

  start = out.size
  out.grow_by(packed_size(ranks.size) + slack, 0)
  for word in 0..ranks.size / 8 {
    invariant every group in 0..2 * word { holds_four(out, start + 3 * group, ranks, 4 * group) }

    pack_word(ranks, 8 * word, edit out, start + 6 * word)
  }

  out.truncate(out.size - slack)
}

// The packed registers have to be followed by `slack` more bytes, whose values are ignored.
pub fn unpack(packed: [u8], count: Size) -> List<u8> {
  require count % 8 == 0, packed.size >= packed_size(count) + slack
  claim result.size == count, are_ranks(result), holds(packed, 0, result)

  var ranks = List.filled(count, u8(0))
  for word in 0..count / 8 { unpack_word(packed, 6 * word, edit ranks, 8 * word) }

  ranks
}

inline fn pack_word(ranks: [u8], index: Size, edit out: [u8], at: Size) {
  require index + 8 <= ranks.size, at + 8 <= out.size
  proved require are_ranks(ranks)
  claim every i in 0..at { out[i] == (old out)[i] }
  claim holds_four(out, at, ranks, index), holds_four(out, at + 3, ranks, index + 4)

  proof loaded_word_has_bytes(ranks, index)
  out.store_le64(at, squeeze(ranks.load_le64(index)))
}

inline fn unpack_word(packed: [u8], at: Size, edit ranks: [u8], index: Size) {
  require at + 8 <= packed.size, index + 8 <= ranks.size
  claim every i in 0..ranks.size {
    if index <= i < index + 8 { ranks[i] < 64 } else { ranks[i] == (old ranks)[i] }
  }

  claim holds_four(packed, at, ranks, index), holds_four(packed, at + 3, ranks, index + 4)

  ranks.store_le64(index, spread(packed.load_le64(at)))
}

// Whether the low six bytes of `bits` hold the ranks in the eight bytes of `word`.
spec fn holds_eight(bits: u64, word: u64) -> Bool {
  every half in 0..2 {
    byte_of(bits, 3 * half)
        + 256 * byte_of(bits, 3 * half + 1)
        + 65_536 * byte_of(bits, 3 * half + 2)
      == byte_of(word, 4 * half)
        + 64 * byte_of(word, 4 * half + 1)
        + 4096 * byte_of(word, 4 * half + 2)
        + 262_144 * byte_of(word, 4 * half + 3)
  }
}

// Moves the low six bits of each byte together, in pairs, then fours, and then all eight.
inline fn squeeze(word: u64) -> u64 {
  claim spread(result) == word & 0x3f3f_3f3f_3f3f_3f3f by bits
  claim if every k in 0..8 { byte_of(word, k) < 64 } { holds_eight(result, word) } by bits

  pairs = (word & 0x003f_003f_003f_003f) | ((word >> 2) & 0x0fc0_0fc0_0fc0_0fc0)
  fours = (pairs & 0x0000_0fff_0000_0fff) | ((pairs >> 4) & 0x00ff_f000_00ff_f000)
  (fours & 0xff_ffff) | ((fours >> 8) & 0xffff_ff00_0000)
}

inline fn spread(bits: u64) -> u64 {
  claim every k in 0..8 { byte_of(result, k) < 64 } by bits
  claim holds_eight(bits, result) by bits

  fours = (bits & 0xff_ffff) | ((bits & 0xffff_ff00_0000) << 8)
  pairs = (fours & 0x0000_0fff_0000_0fff) | ((fours & 0x00ff_f000_00ff_f000) << 4)
  (pairs & 0x003f_003f_003f_003f) | ((pairs & 0x0fc0_0fc0_0fc0_0fc0) << 2)
}

pub proof fn bytes_hold_one_array(bytes: [u8], a: [u8], b: [u8]) {
  require a.size == b.size, a.size % 4 == 0, are_ranks(a), are_ranks(b)
  require holds(bytes, 0, a), holds(bytes, 0, b)
  claim a == b
}
