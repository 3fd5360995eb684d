// Combining sketches whose precisions may differ.
import codec

import ../hll { Sketch }
import ./helpers { Source, from_hex, low_and_high, sketch_of, test_key, visitor_key, visitors }

fn three_shards() -> List<Sketch> {
  [visitors(0, 60_000, 16), visitors(40_000, 100_000, 14), visitors(90_000, 90_500, 18)]
}

test "shards of different precisions combine in any order or grouping, but don't merge" {
  var shards = three_shards()
  whole = visitors(0, 100_000, 14).to_bytes()
  expect whole.size == 12_306
  for (a, b, c) in [(0, 1, 2), (0, 2, 1), (1, 0, 2), (1, 2, 0), (2, 0, 1), (2, 1, 0)] {
    combined = Sketch.combine([shards[a], shards[b], shards[c]])
    expect combined.estimate().round() == 101_229.0
    expect combined.to_bytes() == whole
    expect Sketch.combine([Sketch.combine([shards[a], shards[b]]), shards[c]]).to_bytes() == whole
  }

  expect shards[0].merge(shards[1]) fails :different_precision
}

test "an empty sketch's precision counts, and the caller can refuse one that's too low" {
  shards = three_shards() + [Sketch(visitor_key(), 10)]
  combined = Sketch.combine(shards)
  expect combined.precision() == 10 and combined.estimate().round() == 102_923.0
  expect Sketch.combine(shards, least_precision: 10) == combined
  expect Sketch.combine(shards, least_precision: 14) fails :precision_too_low(3)
  expect Sketch.combine(shards, least_precision: 15) fails :precision_too_low(1)
  expect Sketch.combine(shards, least_precision: 17) fails :precision_too_low(0)
}

test "the first different key is reported, ahead of any low precision" {
  stray = Sketch(test_key(), 14)
  shards = three_shards() + [Sketch(visitor_key(), 10), stray]
  expect Sketch.combine(shards, least_precision: 15) fails :different_key(4)
  expect Sketch.combine(shards + [stray]) fails :different_key(4)
  expect Sketch.combine([stray] + shards) fails :different_key(1)
}

test "no sketches are refused, and one combines to itself" {
  expect Sketch.combine([]) fails :no_sketches

  sketch = visitors(0, 1000, each(4, 14))
  expect Sketch.combine([sketch]).to_bytes() == sketch.to_bytes()
}

test "combining gives one sketch of all the values, however they're ordered, grouped or repeated" (
  first: Source,
  others: List<Source>,
) {
  sources = [first] + others
  whole = Source {
    precision: sources.map(source => source.precision).min() else panic("there's a first"),
    values: sources.flat_map(source => source.values),
    is_made_dense: sources.any(source => source.is_made_dense),
  }

  expected = whole.sketch().to_bytes()
  shards = sources.map(source => source.sketch())
  expect Sketch.combine(shards).to_bytes() == expected
  expect Sketch.combine(shards.reversed() + shards).to_bytes() == expected
  for cut in 1..shards.size {
    groups = [Sketch.combine(shards[..cut]), Sketch.combine(shards[cut..])]
    expect Sketch.combine(groups).to_bytes() == expected
  }
}

test "sparse shards combine to a dense sketch only if over a quarter of its registers are set" {
  for count in 0..100 {
    shards = [sketch_of(0, count / 2, 18), sketch_of(count / 3, count, 13), Sketch(test_key(), 8)]
    expect Sketch.combine(shards) == sketch_of(0, count, 8)
  }
}

test "combining with a sketch that has the highest rank in every register gives that sketch" {
  full = "484c4c0104010d103af30ba11bd27ddff77ddff77ddff77ddff7c21afc6e"
  combined = Sketch.combine([from_hex(full), visitors(0, 1000, 14)])
  expect codec.hex(combined.to_bytes()) == full
  expect low_and_high(combined) == (F64.infinity(), F64.infinity())
}
