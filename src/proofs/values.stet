// What it means for a sketch to be the sketch of some values.

part of hll

// Whether this is the sketch of just these values, and is dense only because it has to be.
pub spec fn Sketch.is_sketch_of(self, values: [List<u8>]) -> Bool {
  @is_dense() == @is_crowded() and @has_registers_of(values)
}

pub spec fn Sketch.has_registers_of(self, values: [List<u8>]) -> Bool {
  every index in 0..@register_count() {
    @register(index) == highest_rank(@key, @precision(), values, index)
  }
}

// The highest rank of the values that land in a register, or 0 if none does.
internal spec fn highest_rank(
  key: Key,
  precision: Precision,
  values: [List<u8>],
  index: Int,
) -> Int {
  claim result >= 0
  claim every value in values { rank_given(key, precision, value, index) <= result }
  claim result == 0 or any value in values { rank_given(key, precision, value, index) == result }

  last = values.last() else return 0
  max(
    highest_rank(key, precision, values[..values.size - 1], index),
    rank_given(key, precision, last, index),
  )
}

spec fn rank_given(key: Key, precision: Precision, value: [u8], index: Int) -> Int {
  hash = keying.hash(key, value)
  if index == index_of(hash, precision) { rank_of(hash, precision) } else { 0 }
}
