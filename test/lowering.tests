// Lowering a sketch's precision.
import codec

import ../hll { HigherPrecision, Sketch }
import ./helpers {
  from_hex, low_and_high, ranks_of, set_count_of, shape, sketch_of, visitor_key, visitors,
}

test "a lowered sketch saves as one that had that precision from the start" {
  original = visitors(0, 100_000, 16)
  lowered = original.lowered(12)
  expect shape(lowered) == (12, true, 3090)
  expect lowered.estimate().round() == 102_155.0
  expect lowered.to_bytes() == visitors(0, 100_000, 12).to_bytes()
  expect original.lowered(14).lowered(12).to_bytes() == lowered.to_bytes()
  expect original.estimate().round() == 100_535.0
  expect original.lowered(16).to_bytes() == original.to_bytes()
}

test "a precision can't be raised, even an empty sketch's" {
  sketch = visitors(0, each(0, 100_000), 16)
  expect sketch.lowered(17) fails HigherPrecision { requested: 17, current: 16 }
}

test "lowering, worked by hand" {
  sketch = from_hex("484c4c0106000d103af30ba11bd23b0000470100810100c90200020300fe650255")
  expect [0, 5, 6, 11, 12].map(index => sketch.register(index)) == [59, 7, 1, 9, 2]

  // Exactly a quarter of the registers are set, so it's still sparse.
  lowered = sketch.lowered(4)
  expect ranks_of(lowered) == [61, 2, 1, 4, 0, 0, 0, 0, 0, 0, 0, 0, 0, 0, 0, 0]
  expect not lowered.is_dense()
  expect codec.hex(lowered.to_bytes())
    == "484c4c0104000d103af30ba11bd23d0000420000810000c40000d1aeacbd"
}

test "a lowered sketch is dense if the original is, or over a quarter of its registers are set" {
  sketch = visitors(0, 1000, 14)
  expect shape(sketch) == (14, false, 2925)
  expect shape(sketch.lowered(12)) == (12, false, 2718)
  expect shape(sketch.lowered(11)) == (11, true, 1554)
  expect [12, 11].map(to => set_count_of(sketch.lowered(to))) == [900, 805]

  var tiny = visitors(0, 3, 14)
  expect shape(tiny.lowered(10)) == (10, false, 27)
  tiny.make_dense()
  expect shape(tiny.lowered(10)) == (10, true, 786)
}

test "a sketch that was made dense early stays dense when it's loaded and lowered" {
  sparse = visitors(0, 1000, 14)
  var dense = copy sparse
  dense.make_dense()
  lowered = Sketch.from_bytes(visitor_key(), dense.to_bytes()).lowered(12)
  expect shape(lowered) == (12, true, 3090)
  expect shape(sparse.lowered(12)) == (12, false, 2718)
  expect low_and_high(lowered) == (992.0, 1041.0)
  expect low_and_high(sparse.lowered(12)) == (992.0, 1041.0)
}

test "a sketch can be lowered to every precision, and goes on counting" {
  count = each(0, 5, 3000)
  sketch = sketch_of(0, count, each(13, 18))
  for precision in 4..=sketch.precision() {
    var lowered = sketch.lowered(precision)
    expect lowered == sketch_of(0, count, precision)

    for n in count..count + 50 { lowered.add(u64(n).le_bytes()) }
    expect lowered == sketch_of(0, count + 50, precision)
  }
}
