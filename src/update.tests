fn split(hash: u64, precision: Precision) -> (Int, Int) {
  update = Update.from_hash(hash, precision)
  (update.index(), Int(update.rank()))
}

test split {
  0, 4                      => (0, 61)
  0, 18                     => (0, 47)
  1, 4                      => (0, 60)
  0xffff_ffff_ffff_ffff, 4  => (15, 1)
  0xffff_ffff_ffff_ffff, 18 => (262_143, 1)
  0xa100_0000_0000_0000, 4  => (10, 4)
  0xfffc_0000_0000_0000, 14 => (16_383, 51)
}

// Reads the hash one bit at a time, from the top.
fn plain_split(hash: u64, precision: Precision) -> (Int, Int) {
  bits = List.filled_by(64, at => Int((hash >> (63 - at)) & 1))
  var index = 0
  for bit in bits[..precision] { index = 2 * index + bit }
  (index, 1 + (bits[precision..].find(1) else (64 - precision)))
}

test "any hash is split as a plain version splits it" (hash: u64, precision: Precision) {
  expect split(hash, precision) == plain_split(hash, precision)
}

test "every rank is reached, at every precision" {
  for precision in 4..=18 {
    for rank in 1..=65 - precision {
      rest = u64.max_value() >> precision >> (rank - 1)
      expect split((u64(5) << (64 - precision)) | rest, precision) == (5, rank)
    }
  }
}

// Real hashes seldom have a long run of zeros, so this clears each run that could follow the index.
test "a lowered update is the one that its hash gives at the lower precision" (bits: u64) {
  for from in 4..=18 {
    for to in 4..=from {
      for zeros in 0..=64 - to {
        hash = (bits & ~(u64.max_value() >> to)) | (bits >> to >> zeros)
        expect Update.from_hash(hash, from).lowered(from, to) == Update.from_hash(hash, to)
      }
    }
  }
}
