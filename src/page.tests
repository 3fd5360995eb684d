// With so few registers, generated updates often name the same one.
type FewIndexes = Int where 0 <= it < 8

test "each register has the highest rank that it was given" (given: List<(FewIndexes, Rank)>) {
  var page = Page(), expected = [u8(0); 8]
  for (index, new_rank) in given {
    page.raise(Update(index, new_rank))
    expected[index] = max(expected[index], new_rank)
    for each in 0..8 { expect page.rank(each) == expected[each] }
  }

  expect page.updates().map(update => update.index())
    == Set.of(given.map(pair => pair.0)).keys().sorted()
}

// With up to three others, they're merged one at a time, and with more, in one pass.
test "a merge is like raising each of the other page's updates" (given: List<(u8, Rank)>) {
  var other = Page()
  for (index, new_rank) in given { other.raise(Update(index, new_rank)) }

  var page = Page(List.filled_by(60, n => Update(2 * n, 30))), expected = copy page
  page.merge(other)
  for update in other.updates() { expected.raise(update) }
  expect page == expected
}
