// Packs dense registers into six bits each, lowest bit first, a word at a time.

must not panic

import ./dense { are_ranks }

// Eight registers pack into six bytes, which are read and written as part of a whole word.
pub const slack = 2

pub fn packed_size(count: Size) -> Size { count / 8 * 6 }

pub fn pack(ranks: [u8], edit out: List<u8>) {
  proved require ranks.size % 8 == 0, are_ranks(ranks)
  claim out.size == old out.size + packed_size(ranks.size)

  start = out.size
  out.grow_by(packed_size(ranks.size) + slack, 0)
  for word in 0..ranks.size / 8 {
    out.store_le64(start + 6 * word, squeeze(ranks.load_le64(8 * word)))
  }

  out.truncate(out.size - slack)
}

// The packed registers have to be followed by `slack` more bytes, whose values are ignored.
pub fn unpack(packed: [u8], count: Size) -> List<u8> {
  require count % 8 == 0, packed.size >= packed_size(count) + slack
  claim result.size == count

  var ranks = List.filled(count, u8(0))
  for word in 0..count / 8 {
    ranks.store_le64(8 * word, spread(packed.load_le64(6 * word)))
  }

  ranks
}

// Moves the low six bits of each byte together, in pairs, then fours, and then all eight.
inline fn squeeze(word: u64) -> u64 {
  claim spread(result) == word & 0x3f3f_3f3f_3f3f_3f3f by bits

  pairs = (word & 0x003f_003f_003f_003f) | ((word >> 2) & 0x0fc0_0fc0_0fc0_0fc0)
  fours = (pairs & 0x0000_0fff_0000_0fff) | ((pairs >> 4) & 0x00ff_f000_00ff_f000)
  (fours & 0xff_ffff) | ((fours >> 8) & 0xffff_ff00_0000)
}

inline fn spread(bits: u64) -> u64 {
  fours = (bits & 0xff_ffff) | ((bits & 0xffff_ff00_0000) << 8)
  pairs = (fours & 0x0000_0fff_0000_0fff) | ((fours & 0x00ff_f000_00ff_f000) << 4)
  (pairs & 0x003f_003f_003f_003f) | ((pairs & 0x0fc0_0fc0_0fc0_0fc0) << 2)
}
