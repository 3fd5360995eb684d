import ./update { Rank }

// A round trip would still pass if both directions shared a mistake, so this goes a bit at a time.
fn plain_pack(ranks: [u8]) -> List<u8> {
  var packed = List.filled(ranks.size * 6 / 8, u8(0))
  for bit in 0..ranks.size * 6 {
    packed[bit / 8] |= ((ranks[bit / 6] >> (bit % 6)) & 1) << (bit % 8)
  }

  packed
}

test "both directions match a plain version" (
  words: List<[Rank; 8]>,
  before: List<u8>,
  after: [u8; 2],
) {
  ranks = words.flat_map(word => word.map(rank => u8(rank)))
  var out = copy before
  pack(ranks, edit out)

  expect out == before + plain_pack(ranks)
  expect unpack(concat([plain_pack(ranks), after]), ranks.size) == ranks
}
