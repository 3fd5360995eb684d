test "they turn dense on the first update that the list has no room for" {
  precision = each(4, 5, 12, 13, 18)
  limit = (1 << precision) / 4
  var registers = Registers(precision)
  for n in 0..limit { registers.raise(Update(4 * n, 2)) }

  // A register that's set already takes no more room.
  registers.raise(Update(0, 3))
  registers.raise(Update(4, 1))
  expect not registers.is_dense()

  registers.raise(Update(1, 7))
  expect registers.is_dense()
  expect [0, 1, 2, 4, 4 * limit - 4].map(index => registers.rank(index)) == [3, 7, 0, 2, 2]
}

test "a merge turns them dense only if the merged list has no room" {
  precision = each(4, 13)
  limit = (1 << precision) / 4
  extra = each(0, 1)
  var first = Registers(precision), second = Registers(precision)
  for n in 0..limit - 1 { first.raise(Update(3 * n, 1)) }
  for n in 1 + extra..limit + extra { second.raise(Update(3 * n, 2)) }

  first.merge(second)
  expect first.is_dense() == (extra == 1)
}

test "the histogram counts the registers of each rank" (hashes: List<u64>, is_dense: Bool) {
  var registers = Registers(6)
  if is_dense { registers.make_dense() }
  for hash in hashes { registers.raise(Update.from_hash(hash, 6)) }

  var expected = [0; 64]
  for index in 0..64 { expected[registers.rank(index)] += 1 }
  expect registers.histogram() == expected
}

fn registers_of(hashes: [u64], precision: Precision, is_dense: Bool) -> Registers {
  var registers = Registers(precision)
  if is_dense { registers.make_dense() }
  for hash in hashes { registers.raise(Update.from_hash(hash, precision)) }
  registers
}

test "lowered registers are those that the same hashes set at that precision" (
  hashes: List<u64>,
  from: Precision,
  is_dense: Bool,
) {
  // Each hash gets a neighbor, so that registers are paired at every step down.
  all = hashes + hashes.map(hash => hash ^ (u64(1) << (46 + hash % 14)))
  registers = registers_of(all, from, is_dense)
  for to in 4..=from {
    expect registers.lowered(to) == registers_of(all, to, is_dense)
  }
}

test "the highest rank becomes the new precision's highest" {
  lowered = registers_of([0, u64.max_value()], 18, each(false, true)).lowered(4)
  expect lowered.rank(0) == 61 and lowered.rank(15) == 1
}
