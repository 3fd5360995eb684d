// Laws that take several calls. This file is only here for its proofs, and has no "pub module"
// line, so the package's users can't import it.
import ./hll { Key, Precision, Sketch }

// With any other default, new shards wouldn't merge with the sketches that people have saved.
pub proof fn default_precision_is_14(key: Key) { claim Sketch(key).precision() == 14 }

// One sketch starts sparse, and may turn dense on the way. The other is dense from the start.
pub fn sparse_and_dense_agree(
  key: Key,
  precision: Precision,
  values: [List<u8>],
) -> ProofOnly<Bool> {
  claim result

  var sparse = Sketch(key, precision), dense = Sketch(key, precision)
  dense.make_dense()
  for value in values {
    sparse.add(value)
    dense.add(value)
  }

  proof_only(sparse.agrees_with(dense))
}

pub fn a_repeat_changes_nothing(take sketch: Sketch, value: [u8]) -> ProofOnly<Bool> {
  claim result

  sketch.add(value)
  spec before = sketch
  sketch.add(value)
  proof_only(sketch.agrees_with(before))
}

pub fn merging_is_commutative(a: Sketch, b: Sketch) -> ProofOnly<Bool> {
  claim if a.matches(b) { succeeds and result }

  var a_then_b = copy a, b_then_a = copy b
  a_then_b.merge(b)
  b_then_a.merge(a)
  proof_only(a_then_b.agrees_with(b_then_a))
}

pub fn merging_with_itself_changes_nothing(sketch: Sketch) -> ProofOnly<Bool> {
  claim succeeds and result

  var merged = copy sketch
  merged.merge(sketch)
  proof_only(merged.agrees_with(sketch))
}

// No value is lost or counted twice by being sent to another shard.
pub fn merging_is_like_adding(
  key: Key,
  precision: Precision,
  first: [List<u8>],
  second: [List<u8>],
) -> ProofOnly<Bool> {
  claim succeeds and result

  var first_shard = Sketch(key, precision), second_shard = Sketch(key, precision)
  for value in first { first_shard.add(value) }

  var whole = copy first_shard
  for value in second {
    // Merging the shards now would give the whole sketch so far.
    invariant every index in 0..whole.register_count() {
      whole.register(index) == max(first_shard.register(index), second_shard.register(index))
    }

    whole.add(value)
    second_shard.add(value)
  }

  first_shard.merge(second_shard)
  proof_only(first_shard.agrees_with(whole))
}
