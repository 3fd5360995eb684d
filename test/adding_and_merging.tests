// Adding values and merging shards, whether the sketches are sparse or dense.
import siphash

import ../hll { Sketch }
import ./helpers {
  LowPrecision, low_and_high, ranks_of, secret, set_count_of, sketch_of, test_key, visitor_key,
}

type Shard = Int where 0 <= it < 3
type Step = add(Shard, u8, u8) | merge(Shard, Shard) | reload(Shard) | make_dense(Shard)

// The textbook sketch: a plain array, and a hash that's read one bit at a time.
fn model_add(edit ranks: [u8], precision: Int, seed: u64, value: [u8]) {
  var key = [u8(0); 16]
  key.copy_from(secret(seed))
  bits = siphash.siphash(key, value).to_radix(2, 64)
  index = bits[..precision].parse_digits(2) else panic("they're binary digits")
  ranks[index] = max(ranks[index], u8(bits[precision..].find_or_end('1') + 1))
}

test "a sketch has the textbook's registers" (
  seed: u64,
  precision: LowPrecision,
  values: List<List<u8>>,
) {
  var sketch = Sketch(test_key(seed), precision), model = List.filled(1 << precision, u8(0))
  for value in values {
    sketch.add(value)
    model_add(edit model, precision, seed, value)
    expect ranks_of(sketch) == model
    expect sketch.is_dense() == (4 * model.count(rank => rank > 0) > model.size)
  }
}

test "shards agree with plain arrays through any adds, merges and saves" (
  precision: LowPrecision,
  steps: List<Step>,
) {
  key = test_key()
  var shards = List.filled(3, Sketch(key, precision))
  var models = List.filled(3, List.filled(1 << precision, u8(0))), was_made_dense = [false; 3]
  for step in steps {
    match step {
      :add(to, first, count) => for n in 0..count % 8 {
        shards[to].add([first +% u8(n)])
        model_add(edit models[to], precision, 0, [first +% u8(n)])
      }
      :merge(to, from) => {
        shards[to].merge(shards[from])
        models[to] = List.filled_by(1 << precision, i => max(models[to][i], models[from][i]))
        was_made_dense[to] = was_made_dense[to] or was_made_dense[from]
      }
      :reload(at) => shards[at] = Sketch.from_bytes(key, shards[at].to_bytes())
      :make_dense(at) => {
        shards[at].make_dense()
        was_made_dense[at] = true
      }
    }

    for at, model in models {
      is_crowded = 4 * model.count(rank => rank > 0) > model.size
      expect ranks_of(shards[at]) == model
      expect shards[at].is_dense() == (was_made_dense[at] or is_crowded)
    }
  }
}

test "sparse and dense sketches of the same values agree" {
  precision = each(4, 12, 13, 18)
  count = each(0, 3, 1000, 3000)
  var dense = Sketch(test_key(), precision)
  dense.make_dense()
  for n in 0..count { dense.add(u64(n).le_bytes()) }

  expect dense.is_dense()
  sparse = sketch_of(0, count, precision)
  expect ranks_of(sparse) == ranks_of(dense)
  expect sparse.estimate() == dense.estimate()
  expect sparse.estimate_range() == dense.estimate_range()
}

test "values are compared as bytes" {
  var sketch = Sketch(visitor_key())
  for text in ["Ann", "ann", "ann ", "", "\u{e9}", "e\u{301}"] { sketch.add(text) }

  // These are U+00E9 in UTF-8, which was added as text.
  sketch.add([0xc3, 0xa9])
  expect set_count_of(sketch) == 6 and sketch.to_bytes().size == 36
  expect low_and_high(sketch) == (6.0, 7.0)
}

test "long values are told apart by their last byte, and by their length" {
  million = "a".repeat(1_000_000)
  var sketch = Sketch(visitor_key())
  sketch.add(million)
  sketch.add(concat([million[..999_999], "b"]))
  sketch.add(concat([million, [0]]))
  expect set_count_of(sketch) == 3
  expect low_and_high(sketch) == (3.0, 4.0)
}

test "another key puts the same values in other registers" {
  expect ranks_of(sketch_of(0, 20, 10, test_key(1))) != ranks_of(sketch_of(0, 20, 10, test_key(2)))
}

// The counts give each pair of layouts, and two sparse sketches whose union is dense.
test "merging shards gives the sketch of all their values" {
  precision = each(4, 8, 13)
  sixteenth = (1 << precision) / 16
  first_end = each(0, 2, 4, 16) * sixteenth
  second_end = first_end + each(0, 1, 3, 16) * sixteenth
  first = sketch_of(0, first_end, precision)
  second = sketch_of(first_end * 3 / 4, second_end, precision)
  whole = sketch_of(0, second_end, precision)

  var forward = copy first, backward = copy second
  forward.merge(second)
  backward.merge(first)
  expect forward == whole and backward == whole

  forward.merge(whole)
  expect forward == whole
}

test "a merge with a dense sketch is dense, however few registers are set" {
  sparse = sketch_of(0, 2, 8)
  var dense = sketch_of(2, each(2, 3), 8)
  dense.make_dense()

  var forward = copy sparse, backward = copy dense
  forward.merge(dense)
  backward.merge(sparse)
  expect forward.is_dense() and forward == backward
}

test "sketches that don't match are refused, and nothing changes" {
  var sketch = sketch_of(0, 10, 8)
  expect sketch.merge(sketch_of(10, 20, 8, test_key(1))) fails :different_key
  expect sketch.merge(sketch_of(10, 20, 9, test_key(1))) fails :different_key
  expect sketch.merge(sketch_of(10, 20, 9)) fails :different_precision
  expect sketch.merge(sketch_of(0, 0, 7)) fails :different_precision
  expect sketch == sketch_of(0, 10, 8)
}

test "the same values save as the same bytes, in any order and from any shards" (
  precision: LowPrecision,
  sent: List<(Shard, u8)>,
) {
  var whole = Sketch(test_key(), precision), shards = List.filled(3, Sketch(test_key(), precision))
  for (_, value) in sent { whole.add([value]) }
  for (to, value) in sent.reversed() { shards[to].add([value]) }

  var merged = Sketch(test_key(), precision)
  for shard in shards { merged.merge(shard) }
  expect merged.to_bytes() == whole.to_bytes()
}
