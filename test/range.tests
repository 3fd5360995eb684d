// The low and high estimates. coverage.stet checks how often the true count is between them.
import ../hll { Key, Sketch }
import ./helpers { Source, from_hex, low_and_high, set_count_of, shape, visitor_key, visitors }

test "the low estimate is never less than the number of registers that are set" {
  expect low_and_high(Sketch(visitor_key(), 14)) == (0.0, 0.0)
  expect low_and_high(visitors(0, 1, 14)) == (1.0, 2.0)
  expect low_and_high(visitors(0, 3, 14)) == (3.0, 4.0)

  hundred = visitors(0, 100, 14)
  expect set_count_of(hundred) == 100
  expect low_and_high(hundred) == (100.0, 102.0)

  thousand = visitors(0, 1000, 18)
  expect set_count_of(thousand) == 999
  expect low_and_high(thousand) == (999.0, 1004.0)
}

test "a sparse sketch has the narrower margin, even if it's made dense early" {
  var sketch = visitors(0, 1000, 14)
  expect not sketch.is_dense() and sketch.estimate().to_fixed(2) == "998.79"
  expect low_and_high(sketch) == (987.0, 1011.0)

  sketch.make_dense()
  expect low_and_high(sketch) == (987.0, 1011.0)
}

test "the margin widens once over a quarter of the registers are set" {
  var sketch = visitors(0, 290, 10)
  expect set_count_of(sketch) == 256 and not sketch.is_dense()
  expect low_and_high(sketch) == (280.0, 309.0)

  sketch.add("v290")
  expect sketch.is_dense()
  expect low_and_high(sketch) == (277.0, 316.0)
}

test "a dense sketch's range survives saving, and widens when it's lowered" {
  sketch = visitors(0, 100_000, 16)
  expect sketch.is_dense()
  expect low_and_high(sketch) == (99_724.0, 101_359.0)
  expect low_and_high(Sketch.from_bytes(visitor_key(), sketch.to_bytes())) == (99_724.0, 101_359.0)
  expect low_and_high(sketch.lowered(12)) == (98_939.0, 105_587.0)
}

test "a combined or fitted sketch's range goes by its own precision" {
  combined = Sketch.combine([visitors(0, 60_000, 16), visitors(40_000, 100_000, 14)])
  expect low_and_high(combined) == (99_610.0, 102_901.0)

  sketch = visitors(0, 1000, 14)
  expect shape(sketch.fitted(2000)) == (11, true, 1554)
  expect low_and_high(sketch.fitted(2000)) == (975.0, 1070.0)
  expect sketch.fitted(30).precision() == 4
  expect low_and_high(sketch.fitted(30)) == (529.0, 1676.0)
}

test "under one key, the range can miss a growing total on every one of 100 days" {
  var sketch = Sketch(Key("sixteen key 0022"))
  for n in 0..100_000 { sketch.add("v{n}") }
  expect low_and_high(sketch) == (100_243.0, 103_556.0)

  for total in 100_100..=109_900 by 100 {
    for n in total - 100..total { sketch.add("v{n}") }
    expect F64(total) < sketch.estimate_range().low
  }

  expect low_and_high(sketch) == (110_412.0, 114_060.0)
}

test "the low and high estimates can be infinite, or too large for an Int" {
  full = from_hex("484c4c0104010d103af30ba11bd27ddff77ddff77ddff77ddff7c21afc6e")
  expect low_and_high(full) == (F64.infinity(), F64.infinity())

  (low, high) =
    low_and_high(from_hex("484c4c0104010d103af30ba11bd27ddff77ddff77ddff77ddff3dbde9169"))
  expect (low / 1e19).to_fixed(4) == "3.2007"
  expect (high / 1e20).to_fixed(4) == "1.0136"
}

test "the range is whole numbers around the estimate, and asking for it changes nothing" (
  source: Source,
) {
  sketch = source.sketch()
  (low, high) = low_and_high(sketch)
  expect low == low.round() and high == high.round()
  expect low <= sketch.estimate().round() <= high

  unasked = source.sketch()
  expect sketch.estimate() == unasked.estimate() and sketch.to_bytes() == unasked.to_bytes()
}
