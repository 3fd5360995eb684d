import codec
import runtime
import sim
import tasks

import ./test/helpers {
  from_hex, low_and_high, secret, set_count_of, sketch_of, test_key, visitor_key, visitors,
}

test "a saved sketch loads as it was, and goes on counting" {
  precision = each(4, 12, 14)
  count = each(0, 3, 1000, 6000)
  sketch = sketch_of(0, count, precision)
  var loaded = Sketch.from_bytes(test_key(), sketch.to_bytes())
  expect loaded == sketch

  for n in count..count + 500 { loaded.add(u64(n).le_bytes()) }
  expect loaded == sketch_of(0, count + 500, precision)
}

test "a sparse sketch never saves larger than a dense one" {
  var sketch = Sketch(test_key(), 8)
  for n in 0..100 {
    expect sketch.to_bytes().size == 18 + min(3 * set_count_of(sketch), 192)
    sketch.add("{n}")
  }

  expect sketch.is_dense()
}

// Returns what `make` returns, and the bytes of heap that it holds, used or not.
fn with_memory<T: Owned + Copy, E: Copy>(make: fn() -> T fails E) -> (T, Int) {
  tasks.isolated(limits: tasks.Limits { memory: 64 << 20 }, () => {
    before = memory_left()
    made = make()
    (made, before - memory_left())
  })
}

fn memory_left() -> Int { runtime.read(:memory_left) else panic("there's a limit") }

// What a sketch may hold beyond its registers or updates, as README.md gives it. A page of 4,096
// registers has a header of 32 bytes, and its blanks and the allocator's rounding add less
// than 128.
fn overhead(sketch: Sketch) -> Int { sketch.register_count() / 25 + 128 }

// Whether the sketch that `make` returns holds no more than README.md allows for its precision.
fn holds_only_its_registers<E: Copy>(make: fn() -> Sketch fails E) -> Bool {
  (sketch, held) = with_memory(make)
  dense_size = sketch.register_count()
  needed = if sketch.is_dense() { dense_size } else { 4 * set_count_of(sketch) }
  needed <= held <= min(needed, dense_size) + overhead(sketch)
}

test "a sparse sketch stays within a dense one's memory when a shard has the same visitors" {
  (sketch, held) = with_memory(() => {
    var monday = sketch_of(0, 4500, 14)
    monday.merge(sketch_of(0, 4500, 14))
    monday
  })

  expect not sketch.is_dense()
  expect held <= 16_384 + overhead(sketch)
}

// Values come in blocks of one for every 32 registers. So they often overlap, and it takes nearly
// all ten blocks to turn a sketch dense.
type Block = Int where 0 <= it <= 10
type Change = add(Block, Block) | merge(Block, Block) | reload | make_dense

test "a sketch holds only the memory that its registers need, however it was made" (
  precision: Precision,
  changes: [Change; 4],
) {
  count = 1 << precision
  for end in 0..=changes.size {
    expect holds_only_its_registers(() => {
      var made = Sketch(test_key(), precision)
      for change in changes[..end] {
        match change {
          :add(from, to) => for n in from * count / 32..to * count / 32 {
            made.add(u64(n).le_bytes())
          }
          :merge(from, to) => made.merge(sketch_of(from * count / 32, to * count / 32, precision))
          :reload => made = Sketch.from_bytes(test_key(), made.to_bytes())
          :make_dense => made.make_dense()
        }
      }

      made
    })
  }
}

test "a lowered sketch holds only the memory that its new precision needs" {
  sketch = sketch_of(0, each(0, 3, 1000, 4500, 30_000), each(16, 18))
  for precision in 4..=sketch.precision() {
    expect holds_only_its_registers(() => sketch.lowered(precision))
  }
}

test "a combined sketch holds only the memory that its precision needs" {
  count = each(3, 1000, 4500, 30_000)
  shards = [sketch_of(0, count, 18), sketch_of(0, count, 16), sketch_of(0, 3, each(10, 14, 18))]
  expect holds_only_its_registers(() => Sketch.combine(shards))
}

test "a fitted sketch holds only the memory that its new precision needs" {
  sketch = sketch_of(0, each(3, 1000, 4500, 100_000), 18)
  for room in [30, 1000, 2900, 13_000, 200_000] {
    expect holds_only_its_registers(() => sketch.fitted(room))
  }
}

test "saved bytes hold little more memory than their length" {
  (count, precision, size) = each((6000, 14, 12_306), (4500, 14, 11_703), (100_000, 18, 196_626))
  sketch = visitors(0, count, precision)
  (bytes, held) = with_memory(() => sketch.to_bytes())
  expect bytes.size == size
  expect size <= held <= size + 128
}

// How many values a sketch has for each thousand registers. It turns dense at about 290.
type Fullness = Int where 0 <= it <= 400

test "any sketch's saved bytes hold at most 128 more than their length" (
  precision: Precision,
  fullness: Fullness,
) {
  sketch = sketch_of(0, (fullness << precision) / 1000, precision)
  (bytes, held) = with_memory(() => sketch.to_bytes())
  expect bytes.size <= held <= bytes.size + 128
}

// Whether the work ever holds a quarter of what dense registers take at precision 17.
fn needs_much_memory<E: Copy>(work: fn() -> Sketch fails E) -> Bool {
  limits = tasks.Limits { memory: 32 << 10 }
  _ = tasks.isolated(limits: limits, () => work()) catch tasks.StopReport(_) { return true }
  false
}

test "small sparse sketches are never spread into dense registers, even for a moment" {
  small = sketch_of(0, 100, 18)
  shards = [small, sketch_of(50, 150, 17)]
  expect not needs_much_memory(() => small.lowered(17))
  expect not needs_much_memory(() => small.fitted(30))
  expect not needs_much_memory(() => Sketch.combine(shards))

  // A dense one is stopped, which shows that the limit is enforced.
  sim.allow_panics(1)
  var dense = copy small
  dense.make_dense()
  expect needs_much_memory(() => dense.lowered(17))
}

test "a saved sketch needs its key, and doesn't hold it" {
  bytes = sketch_of(0, 10, 8, test_key(1)).to_bytes()
  expect Sketch.from_bytes(test_key(2), bytes) fails :different_key
  expect not bytes.contains(secret(1)[..8]) and not bytes.contains(secret(1)[8..])
}

fn load_error(key: Key, bytes: [u8]) -> LoadError? {
  _ = Sketch.from_bytes(key, bytes) catch e { return e }
  none
}

test "bytes that are cut short, added to or changed in any bit are refused" {
  key = test_key()
  bytes = sketch_of(0, each(0, 6, 100), 6).to_bytes()
  for size in 0..3 {
    expect Sketch.from_bytes(key, bytes[..size]) fails :not_a_sketch
  }

  for size in 3..bytes.size { expect Sketch.from_bytes(key, bytes[..size]) fails :damaged }
  expect Sketch.from_bytes(key, bytes + [0, 0, 0]) fails :damaged

  for bit in 0..8 * bytes.size {
    var changed = copy bytes
    changed[bit / 8] ^= u8(1) << (bit % 8)

    // Damage to the key's id mustn't send someone looking for another key.
    expected: LoadError = match bit / 8 {
      0..=2 => :not_a_sketch
      3 => :unknown_version(changed[3])
      else => :damaged
    }

    expect load_error(key, changed) == expected
  }
}

test "a store has to keep a sketch's length, since zeros can't be added or trimmed" {
  key = visitor_key()
  fitted = visitors(0, 100_000, 14).fitted(4096).to_bytes()
  expect fitted.size == 3090
  expect low_and_high(Sketch.from_bytes(key, fitted)) == (98_939.0, 105_587.0)
  expect Sketch.from_bytes(key, fitted + List.filled(4096 - 3090, u8(0))) fails :damaged

  sketch = visitors(0, 481, 14)
  saved = sketch.to_bytes()
  expect saved.size == 1449 and saved[1448] == 0
  expect Sketch.from_bytes(key, saved) == sketch
  expect Sketch.from_bytes(key, saved[..1448]) fails :damaged
}

// These bytes came from a separate implementation, in Python. If they change, the sketches that
// people have saved won't load, or won't merge with new ones.
test "version 1's bytes stay the same" {
  expect codec.hex(sketch_of(0, 3, 14).to_bytes())
    == "484c4c010e001bd1c631aa5417b4c4a10243a30a01eb0edd6174ea"
  expect codec.hex(sketch_of(0, 1000, 5).to_bytes())
    == "484c4c0105011bd1c631aa5417b4859114859124854218c7711cc5411c06421c4661280671287a1be9ad"
}

// The same Python implementation as in src/estimator.tests read these from the bytes above.
test "version 1's sketches give the same estimates" {
  expect (sketch_of(0, 3, 14).estimate() - 3.0001879532642).abs() < 1e-11
  expect (sketch_of(0, 1000, 5).estimate() - 1148.68944503973).abs() < 1e-9
}

test "a default sketch merges with one that version 1 saved by default" {
  var sketch = Sketch(test_key())
  sketch.merge(from_hex("484c4c010e001bd1c631aa5417b4c4a10243a30a01eb0edd6174ea", test_key()))
  expect sketch == sketch_of(0, 3, 14)
}

test "each failure has its own message" {
  expect "{MergeError.different_key}" == "the sketches have different keys"
  expect "{MergeError.different_precision}" == "the sketches have different precisions"
  expect "{LoadError.not_a_sketch}" == "this isn't a saved sketch"
  expect "{LoadError.unknown_version(2)}" == "the sketch has format version 2, but only 1 is known"
  expect "{LoadError.damaged}" == "the saved sketch is damaged or incomplete"
  expect "{LoadError.different_key}" == "the sketch was saved under a different key"
  expect "{WrongKeySize { size: 3 }}" == "a key needs 16 bytes, but this one has 3"
  expect "{HigherPrecision { requested: 17, current: 16 }}"
    == "a sketch of precision 16 can't be raised to 17"
  expect "{CombineError.no_sketches}" == "there are no sketches to combine"
  expect "{CombineError.different_key(4)}"
    == "the sketch at position 4 has a different key from the first"
  expect "{CombineError.precision_too_low(3)}"
    == "the sketch at position 3 has a precision below the least allowed"
  expect "{TooFewBytes { needed: 30 }}" == "the sketch needs 30 bytes, even at the lowest precision"
}
