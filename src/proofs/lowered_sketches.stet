// Lemmas about whole sketches that are lowered. lowered_ranks.stet has those about their ranks.

part of hll

internal proof fn a_sketch_is_lowered_from_itself(sketch: Sketch) {
  claim sketch.is_lowered_from(sketch)

  registers.sparse_is_not_crowded(sketch.registers)
}

internal proof fn lowering_goes_on(original: Sketch, middle: Sketch, low: Sketch) {
  require middle.is_lowered_from(original), low.is_lowered_from(middle)
  claim low.is_lowered_from(original)

  crowding.stays_crowded(middle.registers, low.registers)
  prove every index in 0..low.register_count() {
    low.register(index) == original.register_at(low.precision(), index)
  } by {
    lowered_ranks.steps_add_up(
      middle.registers.ranks(),
      original.registers.ranks(),
      original.precision(),
      middle.precision(),
      low.precision(),
      index,
    )
  }
}

internal proof fn only_one_is_lowered(original: Sketch, a: Sketch, b: Sketch) {
  require a.is_lowered_from(original), b.is_lowered_from(original), a.precision() == b.precision()
  claim identical(a, b)

  prove a.registers.ranks() == b.registers.ranks()

  agreeing_sketches_are_identical(a, b)
}

// `Sketch.fitted` starts at the original and goes down a step at a time. Each sketch on the way is
// lowered from the original, and is the only one of its precision that is.
proof fn each_step_down_is_lowered(original: Sketch) {
  claim original.is_lowered_from(original) by { a_sketch_is_lowered_from_itself(original) }
  claim every middle: Sketch {
    every low: Sketch {
      if middle.is_lowered_from(original) and low.is_lowered_from(middle) {
        low.is_lowered_from(original)
      }
    }
  } by {
    lowering_goes_on(original, middle, low)
  }

  claim every a: Sketch {
    every b: Sketch {
      if a.is_lowered_from(original)
          and b.is_lowered_from(original)
          and a.precision() == b.precision() {
        identical(a, b)
      }
    }
  } by {
    only_one_is_lowered(original, a, b)
  }
}

internal proof fn lowered_is_sketch_of(lowered: Sketch, original: Sketch, values: [List<u8>]) {
  require lowered.is_lowered_from(original), original.has_registers_of(values)
  claim lowered.has_registers_of(values), if original.is_crowded() { lowered.is_crowded() }

  crowding.stays_crowded(original.registers, lowered.registers)
  prove every index in 0..lowered.register_count() {
    lowered.register(index) == highest_rank(lowered.key, lowered.precision(), values, index)
  } by {
    values_are_lowered(original, values, lowered.precision(), index)
  }
}

internal proof fn values_are_lowered(
  sketch: Sketch,
  values: [List<u8>],
  precision: Precision,
  index: Int,
) {
  require sketch.has_registers_of(values),
    precision <= sketch.precision(),
    0 <= index < 1 << precision
  claim sketch.register_at(precision, index) == highest_rank(sketch.key, precision, values, index)
  decreases sketch.precision() - precision

  if precision < sketch.precision() {
    values_are_lowered(sketch, values, precision + 1, 2 * index)
    values_are_lowered(sketch, values, precision + 1, 2 * index + 1)
    values_move_one_step(sketch.key, precision + 1, values, index)
  }
}

proof fn values_move_one_step(key: Key, precision: Precision, values: [List<u8>], index: Int) {
  require precision > 4
  claim highest_rank(key, precision - 1, values, index) == lowered_ranks.plain_paired_rank(
    highest_rank(key, precision, values, 2 * index),
    highest_rank(key, precision, values, 2 * index + 1),
  )

  if values.last() is some(last) {
    values_move_one_step(key, precision, values[..values.size - 1], index)
    lowered_ranks.a_hash_moves_one_step(keying.hash(key, last), precision)
  }
}
