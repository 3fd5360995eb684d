// Laws that compare sketches, and whose proofs have to look inside them.

part of hll

// The estimate is the same to the last bit, whether each sketch is sparse or dense.
pub proof fn estimate_ignores_storage(a: Sketch, b: Sketch) {
  require a.agrees_with(b)
  claim identical(a.estimate(), b.estimate())

  prove a.registers.ranks() == b.registers.ranks()
  prove a.registers.histogram() == b.registers.histogram()
}
