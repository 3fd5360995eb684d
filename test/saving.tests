// Saving and loading, and the sketches that version 1 saved.
import codec

import ../hll { Key, LoadError, Sketch }
import ./helpers {
  from_hex, low_and_high, secret, set_count_of, sketch_of, test_key, visitor_key, visitors,
}

fn load_error(key: Key, bytes: [u8]) -> LoadError? {
  _ = Sketch.from_bytes(key, bytes) catch e { return e }
  none
}

test "a saved sketch loads as it was, and goes on counting" {
  precision = each(4, 12, 14)
  count = each(0, 3, 1000, 6000)
  sketch = sketch_of(0, count, precision)
  var loaded = Sketch.from_bytes(test_key(), sketch.to_bytes())
  expect loaded == sketch

  for n in count..count + 500 { loaded.add(u64(n).le_bytes()) }
  expect loaded == sketch_of(0, count + 500, precision)
}

test "a sparse sketch never saves larger than a dense one" {
  var sketch = Sketch(test_key(), 8)
  for n in 0..100 {
    expect sketch.to_bytes().size == 18 + min(3 * set_count_of(sketch), 192)
    sketch.add("{n}")
  }

  expect sketch.is_dense()
}

test "a saved sketch needs its key, and doesn't hold it" {
  bytes = sketch_of(0, 10, 8, test_key(1)).to_bytes()
  expect Sketch.from_bytes(test_key(2), bytes) fails :different_key
  expect not bytes.contains(secret(1)[..8]) and not bytes.contains(secret(1)[8..])
}

test "bytes that are cut short, added to or changed in any bit are refused" {
  key = test_key()
  bytes = sketch_of(0, each(0, 6, 100), 6).to_bytes()
  for size in 0..3 {
    expect Sketch.from_bytes(key, bytes[..size]) fails :not_a_sketch
  }

  for size in 3..bytes.size { expect Sketch.from_bytes(key, bytes[..size]) fails :damaged }
  expect Sketch.from_bytes(key, bytes + [0, 0, 0]) fails :damaged

  for bit in 0..8 * bytes.size {
    var changed = copy bytes
    changed[bit / 8] ^= u8(1) << (bit % 8)

    // Damage to the key's id mustn't send someone looking for another key.
    expected: LoadError = match bit / 8 {
      0..=2 => :not_a_sketch
      3 => :unknown_version(changed[3])
      else => :damaged
    }

    expect load_error(key, changed) == expected
  }
}

test "the checksum is checked before the key, and the key before the precision" {
  other_key = Key("sixteen key 0022")
  at_precision_19 = "484c4c0113000d103af30ba11bd241a00182600381750e5b0a289e"
  expect from_hex(at_precision_19) fails :damaged
  expect from_hex(at_precision_19, other_key) fails :different_key

  saved = visitors(0, 3, 14).to_bytes()
  for key in [visitor_key(), other_key] {
    expect Sketch.from_bytes(key, saved[..saved.size - 1]) fails :damaged
  }
}

test "a store has to keep a sketch's length, since zeros can't be added or trimmed" {
  key = visitor_key()
  fitted = visitors(0, 100_000, 14).fitted(4096).to_bytes()
  expect fitted.size == 3090
  expect low_and_high(Sketch.from_bytes(key, fitted)) == (98_939.0, 105_587.0)
  expect Sketch.from_bytes(key, fitted + List.filled(4096 - 3090, u8(0))) fails :damaged

  sketch = visitors(0, 481, 14)
  saved = sketch.to_bytes()
  expect saved.size == 1449 and saved[1448] == 0
  expect Sketch.from_bytes(key, saved) == sketch
  expect Sketch.from_bytes(key, saved[..1448]) fails :damaged
}

// These bytes came from a separate implementation, in Python. If they change, the sketches that
// people have saved won't load, or won't merge with new ones.
test "version 1's bytes stay the same" {
  expect codec.hex(sketch_of(0, 3, 14).to_bytes())
    == "484c4c010e001bd1c631aa5417b4c4a10243a30a01eb0edd6174ea"
  expect codec.hex(sketch_of(0, 1000, 5).to_bytes())
    == "484c4c0105011bd1c631aa5417b4859114859124854218c7711cc5411c06421c4661280671287a1be9ad"
}

// The same Python implementation as in src/estimator.tests read these from the bytes above.
test "version 1's sketches give the same estimates" {
  expect (sketch_of(0, 3, 14).estimate() - 3.0001879532642).abs() < 1e-11
  expect (sketch_of(0, 1000, 5).estimate() - 1148.68944503973).abs() < 1e-9
}

test "a default sketch merges with one that version 1 saved by default" {
  var sketch = Sketch(test_key())
  sketch.merge(from_hex("484c4c010e001bd1c631aa5417b4c4a10243a30a01eb0edd6174ea", test_key()))
  expect sketch == sketch_of(0, 3, 14)
}
