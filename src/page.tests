// With so few registers, generated updates often name the same one.
type FewIndexes = Int where 0 <= it < 8

test "each register has the highest rank that it was given" (given: List<(FewIndexes, Rank)>) {
  var updates = List<Update>(), expected = [u8(0); 8]
  for (index, new_rank) in given {
    raise(edit updates, Update(index, new_rank))
    expected[index] = max(expected[index], new_rank)
    for each in 0..8 { expect rank(updates, each) == expected[each] }
  }

  expect updates.map(update => update.index()) == Set.of(given.map(pair => pair.0)).keys().sorted()
}
