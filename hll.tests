// What a caller is told when a call goes wrong. Each other subject has its own file in test/.
import sim
import tasks

import ./test/helpers { visitor_key, visitors }

// Whether the call is stopped by a panic. One that returns or is refused isn't.
fn panics<T: Owned + Copy, E: Copy>(call: fn() -> T fails E) -> Bool {
  _ = tasks.isolated(() => call()) catch e { return e is tasks.StopReport { reason: :panic, .. } }

  false
}

test "each failure has its own message" {
  expect "{MergeError.different_key}" == "the sketches have different keys"
  expect "{MergeError.different_precision}" == "the sketches have different precisions"
  expect "{LoadError.not_a_sketch}" == "this isn't a saved sketch"
  expect "{LoadError.unknown_version(2)}" == "the sketch has format version 2, but only 1 is known"
  expect "{LoadError.damaged}" == "the saved sketch is damaged or incomplete"
  expect "{LoadError.different_key}" == "the sketch was saved under a different key"
  expect "{WrongKeySize { size: 3 }}" == "a key needs 16 bytes, but this one has 3"
  expect "{HigherPrecision { requested: 17, current: 16 }}"
    == "a sketch of precision 16 can't be raised to 17"
  expect "{CombineError.no_sketches}" == "there are no sketches to combine"
  expect "{CombineError.different_key(4)}"
    == "the sketch at position 4 has a different key from the first"
  expect "{CombineError.precision_too_low(3)}"
    == "the sketch at position 3 has a precision below the least allowed"
  expect "{TooFewBytes { needed: 30 }}" == "the sketch needs 30 bytes, even at the lowest precision"
}

test "a precision outside 4 to 18 stops the program, and isn't a refusal" {
  sim.allow_panics(3)
  precision = each(3, 19)
  sketch = visitors(0, 1000, 14)
  expect panics(() => Sketch(visitor_key(), precision))
  expect panics(() => sketch.lowered(precision))
  expect panics(() => Sketch.combine([sketch], least_precision: precision))
}

test "asking for a register that doesn't exist stops the program" {
  sim.allow_panics(1)
  index = each(-1, 16_384)
  sketch = visitors(0, 1000, 14)
  expect panics(() => sketch.register(index))
  expect sketch.register(16_383) == 0
}
