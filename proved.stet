// The package's laws: its rules that take several calls to state. Each `pub` function here is one,
// under the same heading as in README.md's "What's proved". A rule about one call is claimed on
// that call, and the lemmas that the proofs cite are in src/proofs/.
//
// This file has no "pub module" line, so the package's users can't import it.

must not panic

import ./hll { Key, Precision, Sketch, TooFewBytes }
import ./src/format
import ./src/keying
import ./src/proofs/crowding
import ./src/registers

// ---- Adding and merging

// With any other default, new shards wouldn't merge with the sketches that people have saved.
pub proof fn default_precision_is_14(key: Key) { claim Sketch(key).precision() == 14 }

pub fn a_repeat_changes_nothing(take sketch: Sketch, value: [u8]) -> ProofOnly<Bool> {
  claim result

  sketch.add(value)
  spec before = sketch
  sketch.add(value)
  proof_only(sketch.agrees_with(before))
}

pub fn merging_is_commutative(a: Sketch, b: Sketch) -> ProofOnly<Bool> {
  claim if a.matches(b) { succeeds and result }

  var a_then_b = copy a, b_then_a = copy b
  a_then_b.merge(b)
  b_then_a.merge(a)
  proof_only(a_then_b.agrees_with(b_then_a))
}

pub fn merging_with_itself_changes_nothing(sketch: Sketch) -> ProofOnly<Bool> {
  claim succeeds and result

  var merged = copy sketch
  merged.merge(sketch)
  proof_only(merged.agrees_with(sketch))
}

// No value is lost or counted twice by being sent to another shard.
pub fn merging_is_like_adding(
  key: Key,
  precision: Precision,
  first: [List<u8>],
  second: [List<u8>],
) -> ProofOnly<Bool> {
  claim succeeds and result

  var first_shard = Sketch(key, precision), second_shard = Sketch(key, precision)
  for value in first { first_shard.add(value) }

  var whole = copy first_shard
  for value in second {
    // Merging the shards now would give the whole sketch so far.
    invariant every index in 0..whole.register_count() {
      whole.register(index) == max(first_shard.register(index), second_shard.register(index))
    }

    whole.add(value)
    second_shard.add(value)
  }

  first_shard.merge(second_shard)
  proof_only(first_shard.agrees_with(whole))
}

// ---- Sparse and dense

// One sketch starts sparse, and may turn dense on the way. The other is dense from the start.
pub fn sparse_and_dense_agree(
  key: Key,
  precision: Precision,
  values: [List<u8>],
) -> ProofOnly<Bool> {
  claim result

  var sparse = Sketch(key, precision), dense = Sketch(key, precision)
  dense.make_dense()
  for value in values {
    sparse.add(value)
    dense.add(value)
  }

  proof_only(sparse.agrees_with(dense))
}

// The estimates are the same to the last bit, whether each sketch is sparse or dense.
pub proof fn estimate_ignores_storage(a: Sketch, b: Sketch) {
  require a.agrees_with(b)
  claim identical(a.estimate(), b.estimate())
  claim identical(a.estimate_range(), b.estimate_range())

  prove a.registers.ranks() == b.registers.ranks()
  prove a.registers.histogram() == b.registers.histogram()
}

// ---- Lowering, combining and fitting

// A lowered sketch is the one that its precision would have given from the start. Both sketches are
// made dense early, or neither is.
pub fn lowering_is_like_starting_lower(
  key: Key,
  high: Precision,
  low: Precision,
  is_made_dense: Bool,
  values: [List<u8>],
) -> ProofOnly<Bool> {
  claim if low <= high { succeeds and result }

  original = made_of(key, high, is_made_dense, values)
  lowered = original.lowered(low)
  direct = made_of(key, low, is_made_dense, values)
  proof hll.lowered_is_sketch_of(lowered, original, values)
  prove lowered.registers.ranks() == direct.registers.ranks()
  proof hll.agreeing_sketches_are_identical(lowered, direct)
  has_same_bytes = save_alike(lowered, direct)
  proof_only(identical(lowered, direct) and has_same_bytes)
}

// This holds whatever made the sketch, so long as it was made of values.
pub proof fn lowering_keeps_the_values(sketch: Sketch, values: [List<u8>], precision: Precision) {
  require sketch.is_sketch_of(values), precision <= sketch.precision()
  claim sketch.lowered(precision).is_sketch_of(values)

  hll.lowered_is_sketch_of(sketch.lowered(precision), sketch, values)
}

pub proof fn the_same_precision_changes_nothing(sketch: Sketch) {
  claim identical(sketch.lowered(sketch.precision()), sketch)

  hll.a_sketch_is_lowered_from_itself(sketch)
  hll.only_one_is_lowered(sketch, sketch.lowered(sketch.precision()), sketch)
}

pub proof fn lowering_twice_is_lowering_once(sketch: Sketch, middle: Precision, low: Precision) {
  require low <= middle <= sketch.precision()
  claim identical(sketch.lowered(middle).lowered(low), sketch.lowered(low))

  hll.lowering_goes_on(sketch, sketch.lowered(middle), sketch.lowered(middle).lowered(low))
  hll.only_one_is_lowered(sketch, sketch.lowered(middle).lowered(low), sketch.lowered(low))
}

pub proof fn combining_ignores_order_and_repeats(a: [Sketch], b: [Sketch]) {
  require can_combine(a)
  require every sketch in a { b.has(sketch) }
  require every sketch in b { a.has(sketch) }
  claim identical(Sketch.combine(a), Sketch.combine(b))
  claim Sketch.combine(a).to_bytes() == Sketch.combine(b).to_bytes()

  hll.only_one_is_combined(Sketch.combine(a), a, Sketch.combine(b), b)
}

// Any grouping comes from doing this again and again.
pub fn combining_ignores_grouping(
  before: [Sketch],
  group: [Sketch],
  after: [Sketch],
) -> ProofOnly<Bool> {
  claim if group.size > 0 and can_combine(before + group + after) { succeeds and result }

  part_way = Sketch.combine(group)
  spec kept = part_way
  grouped = Sketch.combine(before + [part_way] + after)
  flat = Sketch.combine(before + group + after)
  proof hll.a_group_can_be_opened(grouped, before, kept, group, after)
  proof hll.only_one_is_combined(grouped, before + group + after, flat, before + group + after)
  has_same_bytes = save_alike(grouped, flat)
  proof_only(identical(grouped, flat) and has_same_bytes)
}

// Each sketch has a share of the values, and the shares may overlap.
pub proof fn combining_includes_every_value(
  sketches: [Sketch],
  shares: [List<List<u8>>],
  values: [List<u8>],
  combined: Sketch,
) {
  require combined.is_combined_from(sketches), shares.size == sketches.size
  require every at, sketch in sketches { sketch.is_sketch_of(shares[at]) }
  require every share in shares {
    every value in share { values.has(value) }
  }

  require every value in values {
    any share in shares { share.has(value) }
  }

  claim combined.is_sketch_of(values)

  prove every sketch in sketches {
    if sketch.is_crowded() { combined.is_crowded() }
  } by {
    crowding.stays_crowded(sketch.registers, combined.registers)
  }

  prove every index in 0..combined.register_count() {
    combined.register(index) == hll.highest_rank(combined.key, combined.precision(), values, index)
  } by {
    prove every at in 0..sketches.size {
      sketches[at].register_at(combined.precision(), index)
        == hll.highest_rank(combined.key, combined.precision(), shares[at], index)
    } by {
      hll.values_are_lowered(sketches[at], shares[at], combined.precision(), index)
    }
  }
}

// This puts what `fitted` claims in terms of the calls that a user could make.
pub fn fitting_picks_the_highest(
  sketch: Sketch,
  max_bytes: Int,
  other: Precision,
) -> ProofOnly<Bool> {
  claim if other <= sketch.precision() { succeeds and result }

  other_size = sketch.lowered(other).to_bytes().size
  fitted = sketch.fitted(max_bytes) catch TooFewBytes(e) {
    return proof_only(other_size > max_bytes and (other > 4 or other_size == e.needed))
  }

  lowered = sketch.lowered(fitted.precision())
  proof hll.only_one_is_lowered(sketch, fitted, lowered)
  proof_only(identical(fitted, lowered) and (other <= fitted.precision() or other_size > max_bytes))
}

// ---- The low and high estimates

pub proof fn an_empty_sketch_has_a_range_of_zero(sketch: Sketch) {
  require sketch.set_count() == 0
  claim sketch.estimate_range().low == 0.0, sketch.estimate_range().high == 0.0
}

// ---- Saving and loading

pub proof fn a_saved_sketch_loads_as_it_was(sketch: Sketch) {
  claim identical(Sketch.from_bytes(sketch.key, sketch.to_bytes()), sketch)
}

// `from_bytes` claims that what it loads `is_saved_as` the bytes, so saving could have written
// them.
pub proof fn only_what_saving_writes_loads(sketch: Sketch, bytes: [u8]) {
  require sketch.is_saved_as(bytes)
  claim sketch.to_bytes() == bytes

  hll.a_sketch_has_one_saved_form(sketch, sketch.to_bytes(), bytes)
}

// This law and the next three show together that sketches of the same values save as the same
// bytes. A new sketch `is_sketch_of` no values, each add and merge keeps that true of all the
// values so far, and only one sketch is the sketch of some set of values.
pub proof fn a_new_sketch_has_no_values(key: Key, precision: Precision) {
  claim Sketch(key, precision).is_sketch_of([])
}

pub fn adding_includes_the_value(
  take sketch: Sketch,
  values: [List<u8>],
  value: List<u8>,
) -> ProofOnly<Bool> {
  claim if (old sketch).is_sketch_of(values) { result }

  spec before = sketch
  sketch.add(value)
  proof crowding.stays_crowded(before.registers, sketch.registers)
  proof_only(sketch.is_sketch_of(values + [value]))
}

pub fn merging_includes_both(
  a: Sketch,
  a_values: [List<u8>],
  b: Sketch,
  b_values: [List<u8>],
) -> ProofOnly<Bool> {
  claim if a.matches(b) and a.is_sketch_of(a_values) and b.is_sketch_of(b_values) {
    succeeds and result
  }

  var merged = copy a
  merged.merge(b)
  proof crowding.stays_crowded(a.registers, merged.registers)
  proof crowding.stays_crowded(b.registers, merged.registers)
  proof_only(merged.is_sketch_of(a_values + b_values))
}

pub proof fn same_values_save_the_same(
  a: Sketch,
  a_values: [List<u8>],
  b: Sketch,
  b_values: [List<u8>],
) {
  require a.matches(b), a.is_sketch_of(a_values), b.is_sketch_of(b_values)
  require every value in a_values { b_values.has(value) }
  require every value in b_values { a_values.has(value) }
  claim identical(a, b), a.to_bytes() == b.to_bytes()

  prove a.agrees_with(b)
  prove a.registers.ranks() == b.registers.ranks()

  hll.agreeing_sketches_are_identical(a, b)
}

pub proof fn a_changed_byte_is_refused(sketch: Sketch, bytes: [u8], at: Int, byte: u8, key: Key) {
  require sketch.is_saved_as(bytes), 0 <= at < bytes.size, byte != bytes[at]
  claim Sketch.from_bytes(key, bytes.with_item_at(at, byte)) fails _

  format.a_changed_byte_shows(bytes, at, byte)
}

// Two keys have the same id by a chance of 1 in 2^64, so this can't be said of every other key.
pub proof fn another_key_is_refused(sketch: Sketch, key: Key) {
  require keying.id(key) != keying.id(sketch.key)
  claim Sketch.from_bytes(key, sketch.to_bytes()) fails :different_key
}

// ---- What the laws are stated with

fn made_of(key: Key, precision: Precision, is_made_dense: Bool, values: [List<u8>]) -> Sketch {
  claim result.key == key, result.precision() == precision, result.has_registers_of(values)
  claim result.is_dense() == (is_made_dense or result.is_crowded())

  var sketch = Sketch(key, precision)
  proof registers.sparse_is_not_crowded(sketch.registers)
  if is_made_dense { sketch.make_dense() }
  for at, value in values {
    invariant sketch.has_registers_of(values[..at])

    spec before = sketch
    sketch.add(value)
    proof crowding.stays_crowded(before.registers, sketch.registers)
  }

  sketch
}

fn save_alike(a: Sketch, b: Sketch) -> Bool {
  claim if identical(a, b) { result }

  (a_bytes, b_bytes) = (a.to_bytes(), b.to_bytes())

  // Both are the saved form of the same registers, and there is only one of those.
  prove if identical(a, b) { a_bytes == b_bytes } by {
    hll.a_sketch_has_one_saved_form(a, a_bytes, b_bytes)
  }

  a_bytes == b_bytes
}

spec fn can_combine(sketches: [Sketch]) -> Bool {
  sketches.size > 0 and every sketch in sketches { sketch.key == sketches[0].key }
}
