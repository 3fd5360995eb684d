// Lemmas on when two sketches, or their saved bytes, are equal.

part of hll

// Two sketches that agree, and are stored the same way, differ in nothing.
internal proof fn agreeing_sketches_are_identical(a: Sketch, b: Sketch) {
  require a.agrees_with(b), a.is_dense() == b.is_dense()
  claim identical(a, b)

  registers.same_ranks_same_registers(a.registers, b.registers)
}

internal proof fn a_sketch_has_one_saved_form(sketch: Sketch, a: [u8], b: [u8]) {
  require sketch.is_saved_as(a), sketch.is_saved_as(b)
  claim a == b

  format.saved_form_is_unique(a, b, sketch.registers, keying.id(sketch.key))
}
