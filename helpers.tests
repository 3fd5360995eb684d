import ./hll { Key, Precision, Sketch }

pub fn secret(seed: u64) -> List<u8> { concat([seed.le_bytes(), "hll test"]) }

pub fn test_key(seed: u64 = 0) -> Key {
  Key(secret(seed)) catch _ { panic("it has 16 bytes") }
}

// Returns a sketch of the numbers from `start` up to `end`.
pub fn sketch_of(start: Int, end: Int, precision: Precision, key: Key = test_key()) -> Sketch {
  var sketch = Sketch(key, precision)
  for n in start..end { sketch.add(u64(n).le_bytes()) }
  sketch
}

pub fn ranks_of(sketch: Sketch) -> List<u8> {
  List.filled_by(sketch.register_count(), index => sketch.register(index))
}
