// A lowered sketch is the one that its precision would have given from the start.

part of hll

// This holds whatever made the sketch, so long as it was made of values.
pub proof fn lowering_keeps_the_values(sketch: Sketch, values: [List<u8>], precision: Precision) {
  require sketch.is_sketch_of(values), precision <= sketch.precision()
  claim sketch.lowered(precision).is_sketch_of(values)

  lowered_is_sketch_of(sketch.lowered(precision), sketch, values)
}

// Both sketches are made dense early, or neither is.
fn lowering_is_like_starting_lower(
  key: Key,
  high: Precision,
  low: Precision,
  is_made_dense: Bool,
  values: [List<u8>],
) -> ProofOnly<Bool> {
  claim if low <= high { succeeds and result }

  original = made_of(key, high, is_made_dense, values)
  lowered = original.lowered(low)
  direct = made_of(key, low, is_made_dense, values)
  proof lowered_is_sketch_of(lowered, original, values)
  prove lowered.registers.ranks() == direct.registers.ranks()
  proof agreeing_sketches_are_identical(lowered, direct)
  (lowered_bytes, direct_bytes) = (lowered.to_bytes(), direct.to_bytes())
  proof a_sketch_has_one_saved_form(direct, lowered_bytes, direct_bytes)
  proof_only(identical(lowered, direct) and lowered_bytes == direct_bytes)
}

fn made_of(key: Key, precision: Precision, is_made_dense: Bool, values: [List<u8>]) -> Sketch {
  claim result.key == key, result.precision() == precision, result.has_registers_of(values)
  claim result.is_dense() == (is_made_dense or result.is_crowded())

  var sketch = Sketch(key, precision)
  proof registers.sparse_is_not_crowded(sketch.registers)
  if is_made_dense { sketch.make_dense() }
  for at, value in values {
    invariant sketch.has_registers_of(values[..at])

    spec before = sketch
    sketch.add(value)
    proof crowding.stays_crowded(before.registers, sketch.registers)
  }

  sketch
}

proof fn lowered_is_sketch_of(lowered: Sketch, original: Sketch, values: [List<u8>]) {
  require lowered.is_lowered_from(original), original.has_registers_of(values)
  claim lowered.has_registers_of(values), if original.is_crowded() { lowered.is_crowded() }

  crowding.stays_crowded(original.registers, lowered.registers)
  prove every index in 0..lowered.register_count() {
    lowered.register(index) == highest_rank(lowered.key, lowered.precision(), values, index)
  } by {
    values_are_lowered(original, values, lowered.precision(), index)
  }
}

proof fn values_are_lowered(sketch: Sketch, values: [List<u8>], precision: Precision, index: Int) {
  require sketch.has_registers_of(values),
    precision <= sketch.precision(),
    0 <= index < 1 << precision
  claim sketch.register_at(precision, index) == highest_rank(sketch.key, precision, values, index)
  decreases sketch.precision() - precision

  if precision < sketch.precision() {
    values_are_lowered(sketch, values, precision + 1, 2 * index)
    values_are_lowered(sketch, values, precision + 1, 2 * index + 1)
    values_move_one_step(sketch.key, precision + 1, values, index)
  }
}

proof fn values_move_one_step(key: Key, precision: Precision, values: [List<u8>], index: Int) {
  require precision > 4
  claim highest_rank(key, precision - 1, values, index) == lowered_ranks.plain_paired_rank(
    highest_rank(key, precision, values, 2 * index),
    highest_rank(key, precision, values, 2 * index + 1),
  )

  if values.last() is some(last) {
    values_move_one_step(key, precision, values[..values.size - 1], index)
    lowered_ranks.a_hash_moves_one_step(keying.hash(key, last), precision)
  }
}
