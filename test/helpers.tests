// What the tests in this folder share. Every range here stops before its `end`.
import codec

import ../hll { EstimateRange, Key, Precision, Sketch }

// Small sketches, so that generated values often turn them dense.
pub type LowPrecision = Int where 4 <= it <= 7

pub fn secret(seed: u64) -> List<u8> { concat([seed.le_bytes(), "hll test"]) }

pub fn test_key(seed: u64 = 0) -> Key {
  Key(secret(seed)) catch _ { panic("it has 16 bytes") }
}

// Returns a sketch of the numbers from `start` up to `end`.
pub fn sketch_of(start: Int, end: Int, precision: Precision, key: Key = test_key()) -> Sketch {
  var sketch = Sketch(key, precision)
  for n in start..end { sketch.add(u64(n).le_bytes()) }
  sketch
}

pub fn visitor_key() -> Key {
  Key("sixteen byte key") catch _ { panic("it has 16 bytes") }
}

// Returns a sketch of the texts from "v{start}" up to "v{end}", under `visitor_key`.
pub fn visitors(start: Int, end: Int, precision: Precision) -> Sketch {
  var sketch = Sketch(visitor_key(), precision)
  for n in start..end { sketch.add("v{n}") }
  sketch
}

// Loads a saved sketch.
pub fn from_hex(hex: Str, key: Key = visitor_key()) -> Sketch {
  Sketch.from_bytes(key, codec.from_hex(hex) else panic("it's hex"))
}

// What a generated sketch is made from.
pub data Source { precision: LowPrecision, values: List<u8>, is_made_dense: Bool }

pub fn Source.sketch(self) -> Sketch {
  var sketch = Sketch(test_key(), @precision)
  for value in @values { sketch.add([value]) }
  if @is_made_dense { sketch.make_dense() }
  sketch
}

pub fn ranks_of(sketch: Sketch) -> List<u8> {
  List.filled_by(sketch.register_count(), index => sketch.register(index))
}

pub fn set_count_of(sketch: Sketch) -> Int { ranks_of(sketch).count(rank => rank > 0) }

// Returns a sketch's precision, whether it's dense, and how many bytes it saves in.
pub fn shape(sketch: Sketch) -> (Int, Bool, Int) {
  (sketch.precision(), sketch.is_dense(), sketch.to_bytes().size)
}

pub fn low_and_high(sketch: Sketch) -> (F64, F64) {
  EstimateRange { low, high } = sketch.estimate_range()
  (low, high)
}
