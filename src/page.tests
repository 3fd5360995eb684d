// With so few registers, generated updates often name the same one.
type FewIndexes = Int where 0 <= it < 8

test "each register has the highest rank that it was given" (given: List<(FewIndexes, Rank)>) {
  var updates = List<Update>(), expected = [u8(0); 8]
  for (index, new_rank) in given {
    raise(edit updates, Update(index, new_rank))
    expected[index] = max(expected[index], new_rank)
    for each in 0..8 { expect rank(updates, each) == expected[each] }
  }

  expect updates.map(update => update.index()) == Set.of(given.map(pair => pair.0)).keys().sorted()
}

// With up to three others, they're merged one at a time, and with more, in one pass.
test "a merge is like raising each of the other page's updates" (given: List<(u8, Rank)>) {
  var others = List<Update>()
  for (index, new_rank) in given { raise(edit others, Update(index, new_rank)) }

  var updates = List.filled_by(60, n => Update(2 * n, 30)), expected = copy updates
  merge(edit updates, others)
  for other in others { raise(edit expected, other) }
  expect updates == expected
}
