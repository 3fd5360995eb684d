import ./update { Rank }

test "words are merged as single registers are" (words: List<[(Rank, Rank); 8]>) {
  pairs = words.flat_map(word => word.list())
  var ranks = pairs.map(pair => u8(pair.0))
  merge(edit ranks, pairs.map(pair => u8(pair.1)))
  expect ranks == pairs.map(pair => u8(max(pair.0, pair.1)))
}

// A borrow that crossed into the next byte would only show with certain neighbors.
test "every pair of ranks is merged, in every byte of a word" {
  for shift in 0..8 {
    var ranks = List.filled_by(64 * 64, i => u8(i % 64))
    var others = List.filled_by(64 * 64, i => u8(i / 64))
    ranks.rotate_left(shift)
    others.rotate_left(shift)

    var expected = copy ranks
    plain_merge(edit expected, others)
    merge(edit ranks, others)
    expect ranks == expected
  }
}
