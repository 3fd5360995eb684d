import siphash

import ./helpers { ranks_of, secret, sketch_of, test_key }

// Small sketches, so that generated values often turn them dense.
type LowPrecision = Int where 4 <= it <= 7

// The textbook sketch: a plain array, and a hash that's read one bit at a time.
fn model_add(edit ranks: [u8], precision: Int, seed: u64, value: [u8]) {
  var key = [u8(0); 16]
  key.copy_from(secret(seed))
  bits = siphash.siphash(key, value).to_radix(2, 64)
  index = bits[..precision].parse_digits(2) else panic("they're binary digits")
  ranks[index] = max(ranks[index], u8(bits[precision..].find_or_end('1') + 1))
}

test "a sketch has the textbook's registers" (
  seed: u64,
  precision: LowPrecision,
  values: List<List<u8>>,
) {
  var sketch = Sketch(test_key(seed), precision), model = List.filled(1 << precision, u8(0))
  for value in values {
    sketch.add(value)
    model_add(edit model, precision, seed, value)
    expect ranks_of(sketch) == model
    expect sketch.is_dense() == (4 * model.count(rank => rank > 0) > model.size)
  }
}

test "sparse and dense sketches of the same values agree" {
  precision = each(4, 12, 13, 18)
  count = each(0, 3, 1000, 3000)
  var dense = Sketch(test_key(), precision)
  dense.make_dense()
  for n in 0..count { dense.add(u64(n).le_bytes()) }

  expect dense.is_dense()
  expect ranks_of(sketch_of(0, count, precision)) == ranks_of(dense)
}

test "another key puts the same values in other registers" {
  expect ranks_of(sketch_of(0, 20, 10, test_key(1))) != ranks_of(sketch_of(0, 20, 10, test_key(2)))
}
