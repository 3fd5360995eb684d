// Laws that compare sketches, and whose proofs have to look inside them.

part of hll

// The estimates are the same to the last bit, whether each sketch is sparse or dense.
pub proof fn estimate_ignores_storage(a: Sketch, b: Sketch) {
  require a.agrees_with(b)
  claim identical(a.estimate(), b.estimate())
  claim identical(a.estimate_range(), b.estimate_range())

  prove a.registers.ranks() == b.registers.ranks()
  prove a.registers.histogram() == b.registers.histogram()
}

pub proof fn an_empty_sketch_has_a_range_of_zero(sketch: Sketch) {
  require sketch.set_count() == 0
  claim sketch.estimate_range().low == 0.0, sketch.estimate_range().high == 0.0
}

// Two sketches that agree, and are stored the same way, differ in nothing.
proof fn agreeing_sketches_are_identical(a: Sketch, b: Sketch) {
  require a.agrees_with(b), a.is_dense() == b.is_dense()
  claim identical(a, b)

  registers.same_ranks_same_registers(a.registers, b.registers)
}

// A law that saves two equal sketches needs this to show that it got the same bytes twice.
proof fn a_sketch_has_one_saved_form(sketch: Sketch, a: [u8], b: [u8]) {
  require sketch.is_saved_as(a), sketch.is_saved_as(b)
  claim a == b

  format.saved_form_is_unique(a, b, sketch.registers, keying.id(sketch.key))
}

pub proof fn a_saved_sketch_loads_as_it_was(sketch: Sketch) {
  claim identical(Sketch.from_bytes(sketch.key, sketch.to_bytes()), sketch)
}

// `from_bytes` claims that what it loads `is_saved_as` the bytes, so saving could have written
// them.
pub proof fn only_what_saving_writes_loads(sketch: Sketch, bytes: [u8]) {
  require sketch.is_saved_as(bytes)
  claim sketch.to_bytes() == bytes

  a_sketch_has_one_saved_form(sketch, sketch.to_bytes(), bytes)
}

pub proof fn a_changed_byte_is_refused(sketch: Sketch, bytes: [u8], at: Int, byte: u8, key: Key) {
  require sketch.is_saved_as(bytes), 0 <= at < bytes.size, byte != bytes[at]
  claim Sketch.from_bytes(key, bytes.with_item_at(at, byte)) fails _

  format.a_changed_byte_shows(bytes, at, byte)
}

// Two keys have the same id by a chance of 1 in 2^64, so this can't be said of every other key.
pub proof fn another_key_is_refused(sketch: Sketch, key: Key) {
  require keying.id(key) != keying.id(sketch.key)
  claim Sketch.from_bytes(key, sketch.to_bytes()) fails :different_key
}
