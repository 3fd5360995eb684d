// Counts ten million values across overlapping shards, at the lowest, default and highest
// precisions. Each shard is saved, loaded and merged, as a user's would be.
import hll { Key, Sketch }

const shard_count = 10
const shard_size = 1_000_000

fn main() -> u8 {
  key = Key("sixteen byte key")
  for precision in [4, 14, 18] {
    var merged = Sketch(key, precision), whole = Sketch(key, precision)
    for number in 0..shard_count {
      var shard = Sketch(key, precision)
      for n in max(number * shard_size - 1000, 0)..(number + 1) * shard_size {
        shard.add(u64(n).le_bytes())
        whole.add(u64(n).le_bytes())
      }

      merged.merge(Sketch.from_bytes(key, shard.to_bytes()))
    }

    error = merged.estimate() / F64(shard_count * shard_size) - 1.0
    standard_error = 1.04 / F64(merged.register_count()).sqrt()
    Console.print("precision {precision}: off by {(100.0 * error).to_fixed(2)}%")
    if merged.to_bytes() != whole.to_bytes() or not (error.abs() < 3.0 * standard_error) {
      return 1
    }
  }

  0
}
