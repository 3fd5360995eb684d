// Sketches of the same values save as the same bytes, however they were added and merged.
//
// A new sketch `is_sketch_of` no values, each add and merge keeps that true of all the values so
// far, and only one sketch is the sketch of some set of values.

part of hll

// Whether this is the sketch of just these values, and is dense only because it has to be.
pub spec fn Sketch.is_sketch_of(self, values: [List<u8>]) -> Bool {
  @is_dense() == @is_crowded() and @has_registers_of(values)
}

pub spec fn Sketch.has_registers_of(self, values: [List<u8>]) -> Bool {
  every index in 0..@register_count() {
    @register(index) == highest_rank(@key, @precision(), values, index)
  }
}

// The highest rank of the values that land in a register, or 0 if none does.
spec fn highest_rank(key: Key, precision: Precision, values: [List<u8>], index: Int) -> Int {
  claim result >= 0
  claim every value in values { rank_given(key, precision, value, index) <= result }
  claim result == 0 or any value in values { rank_given(key, precision, value, index) == result }

  last = values.last() else return 0
  max(
    highest_rank(key, precision, values[..values.size - 1], index),
    rank_given(key, precision, last, index),
  )
}

spec fn rank_given(key: Key, precision: Precision, value: [u8], index: Int) -> Int {
  hash = keying.hash(key, value)
  if index == index_of(hash, precision) { rank_of(hash, precision) } else { 0 }
}

pub proof fn a_new_sketch_has_no_values(key: Key, precision: Precision) {
  claim Sketch(key, precision).is_sketch_of([])
}

fn adding_includes_the_value(
  take sketch: Sketch,
  values: [List<u8>],
  value: List<u8>,
) -> ProofOnly<Bool> {
  claim if (old sketch).is_sketch_of(values) { result }

  spec before = sketch
  sketch.add(value)
  proof crowding.stays_crowded(before.registers, sketch.registers)
  proof_only(sketch.is_sketch_of(values + [value]))
}

fn merging_includes_both(
  a: Sketch,
  a_values: [List<u8>],
  b: Sketch,
  b_values: [List<u8>],
) -> ProofOnly<Bool> {
  claim if a.matches(b) and a.is_sketch_of(a_values) and b.is_sketch_of(b_values) {
    succeeds and result
  }

  var merged = copy a
  merged.merge(b)
  proof crowding.stays_crowded(a.registers, merged.registers)
  proof crowding.stays_crowded(b.registers, merged.registers)
  proof_only(merged.is_sketch_of(a_values + b_values))
}

pub proof fn same_values_save_the_same(
  a: Sketch,
  a_values: [List<u8>],
  b: Sketch,
  b_values: [List<u8>],
) {
  require a.matches(b), a.is_sketch_of(a_values), b.is_sketch_of(b_values)
  require every value in a_values { b_values.has(value) }
  require every value in b_values { a_values.has(value) }
  claim identical(a, b), a.to_bytes() == b.to_bytes()

  prove a.agrees_with(b)
  prove a.registers.ranks() == b.registers.ranks()

  agreeing_sketches_are_identical(a, b)
}
