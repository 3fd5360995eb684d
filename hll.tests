import codec
import runtime
import sim
import tasks

import ./test/helpers {
  Source, from_hex, low_and_high, secret, set_count_of, shape, sketch_of, test_key, visitor_key,
  visitors,
}

test "a few values are counted exactly, however often each is added" {
  var sketch = Sketch(test_key())
  expect sketch.estimate() == 0.0
  for n in 1..=20 {
    for earlier in 1..=n { sketch.add("visitor {earlier}") }
    expect sketch.estimate().round() == F64(n)
  }
}

test "the estimate stays within four standard errors as a sketch fills" {
  precision = each(8, 11, 14, 18)
  tolerance = 4.0 * 1.04 / F64(1 << precision).sqrt()
  var sketch = Sketch(test_key(), precision)
  for n in 1..=1 << 17 {
    sketch.add("device-{n}")
    if n >= 16 and n.is_power_of_two() {
      expect (sketch.estimate() / F64(n) - 1.0).abs() < tolerance
    }
  }
}

// A bound on each estimate would miss errors that are a little too large on the whole.
test "over many keys, the estimate is unbiased and has the stated standard error" {
  count = each(100, 2000)
  errors = List.filled_by(200, seed => {
    sketch_of(0, count, 8, test_key(u64(seed))).estimate() / F64(count) - 1.0
  })

  var total = 0.0, squares = 0.0
  for error in errors {
    total += error
    squares += error * error
  }

  // Each tolerance is three times the sampling error of 200 keys.
  standard_error = 1.04 / 16.0
  expect (total / 200.0).abs() < 0.21 * standard_error
  expect (squares / 200.0).sqrt() < 1.15 * standard_error
}

// The estimator's own tests don't go through a Sketch, and real values only reach small counts.
test "at every precision, a sketch's estimate follows its registers up to the highest counts" {
  precision = each(4..=18)
  count = 1 << precision
  for rank in 1..65 - precision {
    registers = Registers.from_ranks(precision, List.filled(count, u8(rank))) else panic("it fits")
    sketch = Sketch { key: test_key(), registers }

    // This is the original HyperLogLog formula (Flajolet and others, 2007), which Ertl's agrees
    // with when no register is unset or at the highest rank.
    alpha = 0.7213 / (1.0 + 1.079 / F64(count))
    expected = alpha * F64(count) * F64(2).powi(rank)
    expect (sketch.estimate() / expected - 1.0).abs() < 1e-4
  }
}

test "the low estimate is never less than the number of registers that are set" {
  expect low_and_high(Sketch(visitor_key(), 14)) == (0.0, 0.0)
  expect low_and_high(visitors(0, 1, 14)) == (1.0, 2.0)
  expect low_and_high(visitors(0, 3, 14)) == (3.0, 4.0)

  hundred = visitors(0, 100, 14)
  expect set_count_of(hundred) == 100
  expect low_and_high(hundred) == (100.0, 102.0)

  thousand = visitors(0, 1000, 18)
  expect set_count_of(thousand) == 999
  expect low_and_high(thousand) == (999.0, 1004.0)
}

test "a sparse sketch has the narrower margin, even if it's made dense early" {
  var sketch = visitors(0, 1000, 14)
  expect not sketch.is_dense() and sketch.estimate().to_fixed(2) == "998.79"
  expect low_and_high(sketch) == (987.0, 1011.0)

  sketch.make_dense()
  expect low_and_high(sketch) == (987.0, 1011.0)
}

test "the margin widens once over a quarter of the registers are set" {
  var sketch = visitors(0, 290, 10)
  expect set_count_of(sketch) == 256 and not sketch.is_dense()
  expect low_and_high(sketch) == (280.0, 309.0)

  sketch.add("v290")
  expect sketch.is_dense()
  expect low_and_high(sketch) == (277.0, 316.0)
}

test "a dense sketch's range survives saving, and widens when it's lowered" {
  sketch = visitors(0, 100_000, 16)
  expect sketch.is_dense()
  expect low_and_high(sketch) == (99_724.0, 101_359.0)
  expect low_and_high(Sketch.from_bytes(visitor_key(), sketch.to_bytes())) == (99_724.0, 101_359.0)
  expect low_and_high(sketch.lowered(12)) == (98_939.0, 105_587.0)
}

test "a combined or fitted sketch's range goes by its own precision" {
  combined = Sketch.combine([visitors(0, 60_000, 16), visitors(40_000, 100_000, 14)])
  expect low_and_high(combined) == (99_610.0, 102_901.0)

  sketch = visitors(0, 1000, 14)
  expect shape(sketch.fitted(2000)) == (11, true, 1554)
  expect low_and_high(sketch.fitted(2000)) == (975.0, 1070.0)
  expect sketch.fitted(30).precision() == 4
  expect low_and_high(sketch.fitted(30)) == (529.0, 1676.0)
}

test "under one key, the range can miss a growing total on every one of 100 days" {
  var sketch = Sketch(Key("sixteen key 0022"))
  for n in 0..100_000 { sketch.add("v{n}") }
  expect low_and_high(sketch) == (100_243.0, 103_556.0)

  for total in 100_100..=109_900 by 100 {
    for n in total - 100..total { sketch.add("v{n}") }
    expect F64(total) < sketch.estimate_range().low
  }

  expect low_and_high(sketch) == (110_412.0, 114_060.0)
}

test "the low and high estimates can be infinite, or too large for an Int" {
  full = from_hex("484c4c0104010d103af30ba11bd27ddff77ddff77ddff77ddff7c21afc6e")
  expect low_and_high(full) == (F64.infinity(), F64.infinity())

  (low, high) =
    low_and_high(from_hex("484c4c0104010d103af30ba11bd27ddff77ddff77ddff77ddff3dbde9169"))
  expect (low / 1e19).to_fixed(4) == "3.2007"
  expect (high / 1e20).to_fixed(4) == "1.0136"
}

test "the range is whole numbers around the estimate, and asking for it changes nothing" (
  source: Source,
) {
  sketch = source.sketch()
  (low, high) = low_and_high(sketch)
  expect low == low.round() and high == high.round()
  expect low <= sketch.estimate().round() <= high

  unasked = source.sketch()
  expect sketch.estimate() == unasked.estimate() and sketch.to_bytes() == unasked.to_bytes()
}

test "values that were crafted for one key don't inflate the count under another" {
  // The attacker keeps only the values that land with a high rank under the key that they guessed.
  guess = test_key(1)
  crafted = List
    .filled_by(60_000, n => "user-{n}")
    .filter(value => Update.from_hash(keying.hash(guess, value), 8).rank() > 6)

  var guessed = Sketch(guess, 8), unknown = Sketch(test_key(2), 8)
  for value in crafted {
    guessed.add(value)
    unknown.add(value)
  }

  expect guessed.estimate() > 5.0 * F64(crafted.size)
  expect (unknown.estimate() / F64(crafted.size) - 1.0).abs() < 0.2
}

test "a saved sketch loads as it was, and goes on counting" {
  precision = each(4, 12, 14)
  count = each(0, 3, 1000, 6000)
  sketch = sketch_of(0, count, precision)
  var loaded = Sketch.from_bytes(test_key(), sketch.to_bytes())
  expect loaded == sketch

  for n in count..count + 500 { loaded.add(u64(n).le_bytes()) }
  expect loaded == sketch_of(0, count + 500, precision)
}

test "a sparse sketch never saves larger than a dense one" {
  var sketch = Sketch(test_key(), 8)
  for n in 0..100 {
    expect sketch.to_bytes().size == 18 + min(3 * set_count_of(sketch), 192)
    sketch.add("{n}")
  }

  expect sketch.is_dense()
}

// Returns what `make` returns, and the bytes of heap that it holds, used or not.
fn with_memory<T: Owned + Copy, E: Copy>(make: fn() -> T fails E) -> (T, Int) {
  tasks.isolated(limits: tasks.Limits { memory: 64 << 20 }, () => {
    before = memory_left()
    made = make()
    (made, before - memory_left())
  })
}

fn memory_left() -> Int { runtime.read(:memory_left) else panic("there's a limit") }

// What a sketch may hold beyond its registers or updates, as README.md gives it. A page of 4,096
// registers has a header of 32 bytes, and its blanks and the allocator's rounding add less
// than 128.
fn overhead(sketch: Sketch) -> Int { sketch.register_count() / 25 + 128 }

// Whether the sketch that `make` returns holds no more than README.md allows for its precision.
fn holds_only_its_registers<E: Copy>(make: fn() -> Sketch fails E) -> Bool {
  (sketch, held) = with_memory(make)
  dense_size = sketch.register_count()
  needed = if sketch.is_dense() { dense_size } else { 4 * set_count_of(sketch) }
  needed <= held <= min(needed, dense_size) + overhead(sketch)
}

test "a sparse sketch stays within a dense one's memory when a shard has the same visitors" {
  (sketch, held) = with_memory(() => {
    var monday = sketch_of(0, 4500, 14)
    monday.merge(sketch_of(0, 4500, 14))
    monday
  })

  expect not sketch.is_dense()
  expect held <= 16_384 + overhead(sketch)
}

// Values come in blocks of one for every 32 registers. So they often overlap, and it takes nearly
// all ten blocks to turn a sketch dense.
type Block = Int where 0 <= it <= 10
type Change = add(Block, Block) | merge(Block, Block) | reload | make_dense

test "a sketch holds only the memory that its registers need, however it was made" (
  precision: Precision,
  changes: [Change; 4],
) {
  count = 1 << precision
  for end in 0..=changes.size {
    expect holds_only_its_registers(() => {
      var made = Sketch(test_key(), precision)
      for change in changes[..end] {
        match change {
          :add(from, to) => for n in from * count / 32..to * count / 32 {
            made.add(u64(n).le_bytes())
          }
          :merge(from, to) => made.merge(sketch_of(from * count / 32, to * count / 32, precision))
          :reload => made = Sketch.from_bytes(test_key(), made.to_bytes())
          :make_dense => made.make_dense()
        }
      }

      made
    })
  }
}

test "a lowered sketch holds only the memory that its new precision needs" {
  sketch = sketch_of(0, each(0, 3, 1000, 4500, 30_000), each(16, 18))
  for precision in 4..=sketch.precision() {
    expect holds_only_its_registers(() => sketch.lowered(precision))
  }
}

test "a combined sketch holds only the memory that its precision needs" {
  count = each(3, 1000, 4500, 30_000)
  shards = [sketch_of(0, count, 18), sketch_of(0, count, 16), sketch_of(0, 3, each(10, 14, 18))]
  expect holds_only_its_registers(() => Sketch.combine(shards))
}

test "a fitted sketch holds only the memory that its new precision needs" {
  sketch = sketch_of(0, each(3, 1000, 4500, 100_000), 18)
  for room in [30, 1000, 2900, 13_000, 200_000] {
    expect holds_only_its_registers(() => sketch.fitted(room))
  }
}

test "saved bytes hold little more memory than their length" {
  (count, precision, size) = each((6000, 14, 12_306), (4500, 14, 11_703), (100_000, 18, 196_626))
  sketch = visitors(0, count, precision)
  (bytes, held) = with_memory(() => sketch.to_bytes())
  expect bytes.size == size
  expect size <= held <= size + 128
}

// How many values a sketch has for each thousand registers. It turns dense at about 290.
type Fullness = Int where 0 <= it <= 400

test "any sketch's saved bytes hold at most 128 more than their length" (
  precision: Precision,
  fullness: Fullness,
) {
  sketch = sketch_of(0, (fullness << precision) / 1000, precision)
  (bytes, held) = with_memory(() => sketch.to_bytes())
  expect bytes.size <= held <= bytes.size + 128
}

// Whether the work ever holds a quarter of what dense registers take at precision 17.
fn needs_much_memory<E: Copy>(work: fn() -> Sketch fails E) -> Bool {
  limits = tasks.Limits { memory: 32 << 10 }
  _ = tasks.isolated(limits: limits, () => work()) catch tasks.StopReport(_) { return true }
  false
}

test "small sparse sketches are never spread into dense registers, even for a moment" {
  small = sketch_of(0, 100, 18)
  shards = [small, sketch_of(50, 150, 17)]
  expect not needs_much_memory(() => small.lowered(17))
  expect not needs_much_memory(() => small.fitted(30))
  expect not needs_much_memory(() => Sketch.combine(shards))

  // A dense one is stopped, which shows that the limit is enforced.
  sim.allow_panics(1)
  var dense = copy small
  dense.make_dense()
  expect needs_much_memory(() => dense.lowered(17))
}

test "a saved sketch needs its key, and doesn't hold it" {
  bytes = sketch_of(0, 10, 8, test_key(1)).to_bytes()
  expect Sketch.from_bytes(test_key(2), bytes) fails :different_key
  expect not bytes.contains(secret(1)[..8]) and not bytes.contains(secret(1)[8..])
}

fn load_error(key: Key, bytes: [u8]) -> LoadError? {
  _ = Sketch.from_bytes(key, bytes) catch e { return e }
  none
}

test "bytes that are cut short, added to or changed in any bit are refused" {
  key = test_key()
  bytes = sketch_of(0, each(0, 6, 100), 6).to_bytes()
  for size in 0..3 {
    expect Sketch.from_bytes(key, bytes[..size]) fails :not_a_sketch
  }

  for size in 3..bytes.size { expect Sketch.from_bytes(key, bytes[..size]) fails :damaged }
  expect Sketch.from_bytes(key, bytes + [0, 0, 0]) fails :damaged

  for bit in 0..8 * bytes.size {
    var changed = copy bytes
    changed[bit / 8] ^= u8(1) << (bit % 8)

    // Damage to the key's id mustn't send someone looking for another key.
    expected: LoadError = match bit / 8 {
      0..=2 => :not_a_sketch
      3 => :unknown_version(changed[3])
      else => :damaged
    }

    expect load_error(key, changed) == expected
  }
}

test "a store has to keep a sketch's length, since zeros can't be added or trimmed" {
  key = visitor_key()
  fitted = visitors(0, 100_000, 14).fitted(4096).to_bytes()
  expect fitted.size == 3090
  expect low_and_high(Sketch.from_bytes(key, fitted)) == (98_939.0, 105_587.0)
  expect Sketch.from_bytes(key, fitted + List.filled(4096 - 3090, u8(0))) fails :damaged

  sketch = visitors(0, 481, 14)
  saved = sketch.to_bytes()
  expect saved.size == 1449 and saved[1448] == 0
  expect Sketch.from_bytes(key, saved) == sketch
  expect Sketch.from_bytes(key, saved[..1448]) fails :damaged
}

// These bytes came from a separate implementation, in Python. If they change, the sketches that
// people have saved won't load, or won't merge with new ones.
test "version 1's bytes stay the same" {
  expect codec.hex(sketch_of(0, 3, 14).to_bytes())
    == "484c4c010e001bd1c631aa5417b4c4a10243a30a01eb0edd6174ea"
  expect codec.hex(sketch_of(0, 1000, 5).to_bytes())
    == "484c4c0105011bd1c631aa5417b4859114859124854218c7711cc5411c06421c4661280671287a1be9ad"
}

// The same Python implementation as in src/estimator.tests read these from the bytes above.
test "version 1's sketches give the same estimates" {
  expect (sketch_of(0, 3, 14).estimate() - 3.0001879532642).abs() < 1e-11
  expect (sketch_of(0, 1000, 5).estimate() - 1148.68944503973).abs() < 1e-9
}

test "a default sketch merges with one that version 1 saved by default" {
  var sketch = Sketch(test_key())
  sketch.merge(from_hex("484c4c010e001bd1c631aa5417b4c4a10243a30a01eb0edd6174ea", test_key()))
  expect sketch == sketch_of(0, 3, 14)
}

test "each failure has its own message" {
  expect "{MergeError.different_key}" == "the sketches have different keys"
  expect "{MergeError.different_precision}" == "the sketches have different precisions"
  expect "{LoadError.not_a_sketch}" == "this isn't a saved sketch"
  expect "{LoadError.unknown_version(2)}" == "the sketch has format version 2, but only 1 is known"
  expect "{LoadError.damaged}" == "the saved sketch is damaged or incomplete"
  expect "{LoadError.different_key}" == "the sketch was saved under a different key"
  expect "{WrongKeySize { size: 3 }}" == "a key needs 16 bytes, but this one has 3"
  expect "{HigherPrecision { requested: 17, current: 16 }}"
    == "a sketch of precision 16 can't be raised to 17"
  expect "{CombineError.no_sketches}" == "there are no sketches to combine"
  expect "{CombineError.different_key(4)}"
    == "the sketch at position 4 has a different key from the first"
  expect "{CombineError.precision_too_low(3)}"
    == "the sketch at position 3 has a precision below the least allowed"
  expect "{TooFewBytes { needed: 30 }}" == "the sketch needs 30 bytes, even at the lowest precision"
}
