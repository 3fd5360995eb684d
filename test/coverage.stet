// Checks that over many keys, the true count is from the low estimate to the high one about 19
// times in 20 or more. The counts run from 1 to far more than there are registers.
import hll { Key, Precision, Sketch }

// The precision, the number of keys, and the count to stop at.
const trials: [(Precision, Int, Int); 5] = [
  (4, 10_000, 4000),
  (7, 4000, 10_000),
  (10, 2000, 40_000),
  (14, 500, 200_000),
  (18, 50, 1_000_000),
]

// Each count is a quarter more than the last.
fn counts_up_to(last: Int) -> List<Int> {
  var counts = List<Int>(), count = 1
  while count <= last {
    counts.push(count)
    count += 1 + count / 4
  }

  counts
}

// Returns, for each count, how many keys' ranges miss it.
fn count_misses(precision: Precision, key_count: Int, counts: [Int]) -> List<Int> {
  var misses = List.filled(counts.size, 0)
  for seed in 0..key_count {
    var sketch = Sketch(Key(concat([u64(seed).le_bytes(), "coverage"])), precision), added = 0
    for at, count in counts {
      for n in added..count { sketch.add(u64(n).le_bytes()) }
      added = count

      range = sketch.estimate_range()
      if not (range.low <= F64(count) <= range.high) { misses[at] += 1 }
    }
  }

  misses
}

fn main() -> u8 {
  for (precision, key_count, last) in trials {
    misses = count_misses(precision, key_count, counts_up_to(last))
    worst = F64(misses.max() else panic("there's a count")) / F64(key_count)
    Console.print("precision {precision}: the worst count is missed {(100.0 * worst).to_fixed(1)}%")

    // One in twenty, plus three times the sampling error of this many keys.
    if worst > 0.05 + 3.0 * (0.05 * 0.95 / F64(key_count)).sqrt() { return 1 }
  }

  0
}
