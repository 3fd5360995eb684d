// Laws that take several calls. This file is only here for its proofs, and has no "pub module"
// line, so the package's users can't import it.
import ./hll { Key, Precision, Sketch }

// One sketch starts sparse, and may turn dense on the way. The other is dense from the start.
pub fn sparse_and_dense_agree(
  key: Key,
  precision: Precision,
  values: [List<u8>],
) -> ProofOnly<Bool> {
  claim result

  var sparse = Sketch(key, precision), dense = Sketch(key, precision)
  dense.make_dense()
  for value in values {
    invariant sparse.agrees_with(dense)

    sparse.add(value)
    dense.add(value)
  }

  proof_only(sparse.agrees_with(dense))
}

pub fn a_repeat_changes_nothing(take sketch: Sketch, value: [u8]) -> ProofOnly<Bool> {
  claim result

  sketch.add(value)
  spec before = sketch
  sketch.add(value)
  proof_only(sketch.agrees_with(before))
}
