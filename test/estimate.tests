// How near the estimate is to the true count. large.stet tries ten million values.
import ../hll { Sketch }
import ../src/format
import ../src/keying
import ../src/registers { Registers }
import ../src/update { Update }
import ./helpers { sketch_of, test_key }

test "a few values are counted exactly, however often each is added" {
  var sketch = Sketch(test_key())
  expect sketch.estimate() == 0.0
  for n in 1..=20 {
    for earlier in 1..=n { sketch.add("visitor {earlier}") }
    expect sketch.estimate().round() == F64(n)
  }
}

test "the estimate stays within four standard errors as a sketch fills" {
  precision = each(8, 11, 14, 18)
  tolerance = 4.0 * 1.04 / F64(1 << precision).sqrt()
  var sketch = Sketch(test_key(), precision)
  for n in 1..=1 << 17 {
    sketch.add("device-{n}")
    if n >= 16 and n.is_power_of_two() {
      expect (sketch.estimate() / F64(n) - 1.0).abs() < tolerance
    }
  }
}

// A bound on each estimate would miss errors that are a little too large on the whole.
test "over many keys, the estimate is unbiased and has the stated standard error" {
  count = each(100, 2000)
  errors = List.filled_by(200, seed => {
    sketch_of(0, count, 8, test_key(u64(seed))).estimate() / F64(count) - 1.0
  })

  var total = 0.0, squares = 0.0
  for error in errors {
    total += error
    squares += error * error
  }

  // Each tolerance is three times the sampling error of 200 keys.
  standard_error = 1.04 / 16.0
  expect (total / 200.0).abs() < 0.21 * standard_error
  expect (squares / 200.0).sqrt() < 1.15 * standard_error
}

// The estimator's own tests don't go through a Sketch, and real values only reach small counts.
test "at every precision, a sketch's estimate follows its registers up to the highest counts" {
  precision = each(4..=18)
  count = 1 << precision
  for rank in 1..65 - precision {
    registers = Registers.from_ranks(precision, List.filled(count, u8(rank))) else panic("it fits")
    sketch = Sketch.from_bytes(test_key(), format.encode(registers, keying.id(test_key())))

    // This is the original HyperLogLog formula (Flajolet and others, 2007), which Ertl's agrees
    // with when no register is unset or at the highest rank.
    alpha = 0.7213 / (1.0 + 1.079 / F64(count))
    expected = alpha * F64(count) * F64(2).powi(rank)
    expect (sketch.estimate() / expected - 1.0).abs() < 1e-4
  }
}

test "values that were crafted for one key don't inflate the count under another" {
  // The attacker keeps only the values that land with a high rank under the key that they guessed.
  guess = test_key(1)
  crafted = List
    .filled_by(60_000, n => "user-{n}")
    .filter(value => Update.from_hash(keying.hash(guess, value), 8).rank() > 6)

  var guessed = Sketch(guess, 8), unknown = Sketch(test_key(2), 8)
  for value in crafted {
    guessed.add(value)
    unknown.add(value)
  }

  expect guessed.estimate() > 5.0 * F64(crafted.size)
  expect (unknown.estimate() / F64(crafted.size) - 1.0).abs() < 0.2
}
