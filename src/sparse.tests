test "registers on both sides of a page's edge are kept" {
  var sparse = Sparse(14)
  for index in [16_383, 4096, 0, 4095, 4096] { sparse.raise(Update(index, u8(1 + index % 50))) }

  expect sparse.size == 4
  expect [0, 1, 4095, 4096, 4097, 16_383].map(index => sparse.rank(index)) == [1, 0, 46, 47, 0, 34]
}

test "its size is the number of registers that are set" (hashes: List<u64>, precision: Precision) {
  var sparse = Sparse(precision)
  updates = hashes.map(hash => Update.from_hash(hash, precision))
  for update in updates { sparse.raise(update) }

  expect sparse.size == Set.of(updates.map(update => update.index())).size
}
