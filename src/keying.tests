// These are from the SipHash paper's reference vectors.
test "values are hashed with SipHash-2-4" {
  key = Key(List.filled_by(16, i => u8(i)))
  expect hash(key, []) == 0x726f_db47_dd0e_0e31
  expect hash(key, List.filled_by(15, i => u8(i))) == 0xa129_ca61_49be_45e5
}

test "a secret of any other size is refused" {
  size = each(0, 15, 17, 32)
  expect Key(List.filled(size, u8(1))) fails WrongKeySize { size }
}
