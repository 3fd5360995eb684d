// Laws that compare sketches, and whose proofs have to look inside them.

part of hll

// The estimate is the same to the last bit, whether each sketch is sparse or dense.
pub proof fn estimate_ignores_storage(a: Sketch, b: Sketch) {
  require a.agrees_with(b)
  claim identical(a.estimate(), b.estimate())

  prove a.registers.ranks() == b.registers.ranks()
  prove a.registers.histogram() == b.registers.histogram()
}

// Two sketches that agree, and are stored the same way, differ in nothing.
proof fn agreeing_sketches_are_identical(a: Sketch, b: Sketch) {
  require a.agrees_with(b), a.is_dense() == b.is_dense()
  claim identical(a, b)

  prove a.registers.ranks() == b.registers.ranks()

  registers.same_ranks_same_registers(a.registers, b.registers)
}

pub proof fn a_saved_sketch_loads_as_it_was(sketch: Sketch) {
  claim identical(Sketch.from_bytes(sketch.key, sketch.to_bytes()), sketch)
}
