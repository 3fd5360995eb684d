// What a caller is told when a call goes wrong. Each other subject has its own file in test/.

test "each failure has its own message" {
  expect "{MergeError.different_key}" == "the sketches have different keys"
  expect "{MergeError.different_precision}" == "the sketches have different precisions"
  expect "{LoadError.not_a_sketch}" == "this isn't a saved sketch"
  expect "{LoadError.unknown_version(2)}" == "the sketch has format version 2, but only 1 is known"
  expect "{LoadError.damaged}" == "the saved sketch is damaged or incomplete"
  expect "{LoadError.different_key}" == "the sketch was saved under a different key"
  expect "{WrongKeySize { size: 3 }}" == "a key needs 16 bytes, but this one has 3"
  expect "{HigherPrecision { requested: 17, current: 16 }}"
    == "a sketch of precision 16 can't be raised to 17"
  expect "{CombineError.no_sketches}" == "there are no sketches to combine"
  expect "{CombineError.different_key(4)}"
    == "the sketch at position 4 has a different key from the first"
  expect "{CombineError.precision_too_low(3)}"
    == "the sketch at position 3 has a precision below the least allowed"
  expect "{TooFewBytes { needed: 30 }}" == "the sketch needs 30 bytes, even at the lowest precision"
}
