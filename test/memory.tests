// How much memory a sketch and its saved bytes hold in native code.
//
// Two scripts check what these tests can't see, by building the programs in measured/. Those are
// outside test/ because stet takes any program under it for a script.
// - memory_of_process.py checks a whole native process, with the room that its allocator keeps. It
//   measures native_program.stet, and python_library.stet inside Python.
// - memory_in_node.sh checks a build for JavaScript. It runs the tests in memory_in_node.mjs, which
//   measure node_library.stet.
import runtime
import sim
import tasks

import ../hll { Precision, Sketch }
import ./helpers { set_count_of, sketch_of, test_key, visitors }

// Values come in blocks of one for every 32 registers. So they often overlap, and it takes nearly
// all ten blocks to turn a sketch dense.
type Block = Int where 0 <= it <= 10
type Change = add(Block, Block) | merge(Block, Block) | reload | make_dense

// How many values a sketch has for each thousand registers. It turns dense at about 290.
type Fullness = Int where 0 <= it <= 400

// Returns what `make` returns, and the bytes of heap that it holds, used or not.
fn with_memory<T: Owned + Copy, E: Copy>(make: fn() -> T fails E) -> (T, Int) {
  tasks.isolated(limits: tasks.Limits { memory: 64 << 20 }, () => {
    before = memory_left()
    made = make()
    (made, before - memory_left())
  })
}

fn memory_left() -> Int { runtime.read(:memory_left) else panic("there's a limit") }

// What a sketch may hold beyond its registers or updates, as README.md gives it. A page of 4,096
// registers has a header of 32 bytes, and its blanks and the allocator's rounding add less
// than 128.
fn overhead(sketch: Sketch) -> Int { sketch.register_count() / 25 + 128 }

// Whether the sketch that `make` returns holds no more than README.md allows for its precision.
fn holds_only_its_registers<E: Copy>(make: fn() -> Sketch fails E) -> Bool {
  (sketch, held) = with_memory(make)
  dense_size = sketch.register_count()
  needed = if sketch.is_dense() { dense_size } else { 4 * set_count_of(sketch) }
  needed <= held <= min(needed, dense_size) + overhead(sketch)
}

// Whether the work ever holds a quarter of what dense registers take at precision 17.
fn needs_much_memory<E: Copy>(work: fn() -> Sketch fails E) -> Bool {
  limits = tasks.Limits { memory: 32 << 10 }
  _ = tasks.isolated(limits: limits, () => work()) catch tasks.StopReport(_) { return true }
  false
}

test "a sparse sketch stays within a dense one's memory when a shard has the same visitors" {
  (sketch, held) = with_memory(() => {
    var monday = sketch_of(0, 4500, 14)
    monday.merge(sketch_of(0, 4500, 14))
    monday
  })

  expect not sketch.is_dense()
  expect held <= 16_384 + overhead(sketch)
}

test "a sketch holds only the memory that its registers need, however it was made" (
  precision: Precision,
  changes: [Change; 4],
) {
  count = 1 << precision
  for end in 0..=changes.size {
    expect holds_only_its_registers(() => {
      var made = Sketch(test_key(), precision)
      for change in changes[..end] {
        match change {
          :add(from, to) => for n in from * count / 32..to * count / 32 {
            made.add(u64(n).le_bytes())
          }
          :merge(from, to) => made.merge(sketch_of(from * count / 32, to * count / 32, precision))
          :reload => made = Sketch.from_bytes(test_key(), made.to_bytes())
          :make_dense => made.make_dense()
        }
      }

      made
    })
  }
}

test "a lowered sketch holds only the memory that its new precision needs" {
  sketch = sketch_of(0, each(0, 3, 1000, 4500, 30_000), each(16, 18))
  for precision in 4..=sketch.precision() {
    expect holds_only_its_registers(() => sketch.lowered(precision))
  }
}

test "a combined sketch holds only the memory that its precision needs" {
  count = each(3, 1000, 4500, 30_000)
  shards = [sketch_of(0, count, 18), sketch_of(0, count, 16), sketch_of(0, 3, each(10, 14, 18))]
  expect holds_only_its_registers(() => Sketch.combine(shards))
}

test "a fitted sketch holds only the memory that its new precision needs" {
  sketch = sketch_of(0, each(3, 1000, 4500, 100_000), 18)
  for room in [30, 1000, 2900, 13_000, 200_000] {
    expect holds_only_its_registers(() => sketch.fitted(room))
  }
}

test "small sparse sketches are never spread into dense registers, even for a moment" {
  small = sketch_of(0, 100, 18)
  shards = [small, sketch_of(50, 150, 17)]
  expect not needs_much_memory(() => small.lowered(17))
  expect not needs_much_memory(() => small.fitted(30))
  expect not needs_much_memory(() => Sketch.combine(shards))

  // A dense one is stopped, which shows that the limit is enforced.
  sim.allow_panics(1)
  var dense = copy small
  dense.make_dense()
  expect needs_much_memory(() => dense.lowered(17))
}

test "saved bytes hold little more memory than their length" {
  (count, precision, size) = each((6000, 14, 12_306), (4500, 14, 11_703), (100_000, 18, 196_626))
  sketch = visitors(0, count, precision)
  (bytes, held) = with_memory(() => sketch.to_bytes())
  expect bytes.size == size
  expect size <= held <= size + 128
}

test "any sketch's saved bytes hold at most 128 more than their length" (
  precision: Precision,
  fullness: Fullness,
) {
  sketch = sketch_of(0, (fullness << precision) / 1000, precision)
  (bytes, held) = with_memory(() => sketch.to_bytes())
  expect bytes.size <= held <= bytes.size + 128
}
