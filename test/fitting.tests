// Fitting a sketch to a number of bytes.
import ../hll { Sketch, TooFewBytes }
import ./helpers { Source, low_and_high, shape, visitor_key, visitors }

fn fit_error(sketch: Sketch, room: Int) -> TooFewBytes? {
  _ = sketch.fitted(room) catch e { return e }
  none
}

test "a dense sketch is fitted to the highest precision that there's room for" {
  sketch = visitors(0, 100_000, 16)
  expect sketch.fitted(196_626) == sketch
  expect sketch.fitted(Int.max_value()) == sketch
  expect [12_306, 12_305, 4096, 30].map(room => sketch.fitted(room).precision()) == [14, 13, 12, 4]
  for room in [29, 0, -1, Int.min_value()] {
    expect sketch.fitted(room) fails TooFewBytes { needed: 30 }
  }
}

test "a sparse sketch is fitted by the size of its list" {
  sketch = visitors(0, 1000, 14)
  expect sketch.fitted(2925) == sketch
  expect shape(sketch.fitted(2924)) == (13, false, 2853)
  expect shape(sketch.fitted(1000)) == (10, true, 786)

  empty = Sketch(visitor_key(), 18)
  expect empty.fitted(18) == empty
  expect empty.fitted(17) fails TooFewBytes { needed: 18 }
}

test "a fitted sketch can outgrow its bytes only while it's sparse" {
  original = visitors(0, 1000, 14)
  var sparse = original.fitted(2925)
  sparse.add("v1000")
  expect sparse.to_bytes().size == 2928 and original.to_bytes().size == 2925
  expect shape(sparse.fitted(2925)) == (13, false, 2856)

  var dense = original.fitted(1000)
  for n in 1000..100_000 { dense.add("v{n}") }
  expect shape(dense) == (10, true, 786)
  expect low_and_high(dense) == (96_640.0, 110_078.0)
}

test "merging in an empty shard that was made dense costs precision when the sketch is fitted" {
  var sketch = visitors(0, 3, 14)
  expect shape(sketch.fitted(100)) == (14, false, 27)

  var empty = Sketch(visitor_key())
  empty.make_dense()
  sketch.merge(Sketch.from_bytes(visitor_key(), empty.to_bytes()))
  expect shape(sketch) == (14, true, 12_306)
  expect low_and_high(sketch) == (3.0, 4.0)
  expect shape(sketch.fitted(100)) == (6, true, 66)
}

test "for any room, fitting gives the most precise sketch of the same values that fits" (
  source: Source,
) {
  sketch = source.sketch()
  choices =
    List.filled_by(source.precision - 3, n => Source { ..source, precision: 4 + n }.sketch())
  for room in -1..=sketch.to_bytes().size + 1 {
    if choices.last_where(choice => choice.to_bytes().size <= room) is some(best) {
      expect sketch.fitted(room) == best
    } else {
      expect fit_error(sketch, room) == TooFewBytes { needed: choices[0].to_bytes().size }
    }
  }
}
