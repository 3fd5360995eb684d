const key_id: u64 = 0x0807_0605_0403_0201

// Puts a header and a correct checksum around a body.
fn saved(precision: u8, layout: u8, body: [u8]) -> List<u8> {
  var bytes = concat(["HLL", [1, precision, layout, 1, 2, 3, 4, 5, 6, 7, 8], body])
  bytes.put_le32(crc.crc32(0, bytes))
  bytes
}

test "the format, worked by hand" {
  var registers = Registers(4)
  expect encode(registers, key_id) == saved(4, 0, [])

  registers.raise(Update(15, 61))
  registers.raise(Update(1, 2))
  expect encode(registers, key_id) == saved(4, 0, [0b01_000010, 0, 0, 0b11_111101, 0b11, 0])

  registers.make_dense()
  expect encode(registers, key_id)
    == saved(4, 1, [0b10_000000, 0, 0, 0, 0, 0, 0, 0, 0, 0, 0, 0b111101_00])
}

test "decoding undoes encoding" (hashes: List<u64>, precision: Precision, is_dense: Bool) {
  var registers = Registers(precision)
  for hash in [0, u64.max_value()] + hashes { registers.raise(Update.from_hash(hash, precision)) }
  if is_dense { registers.make_dense() }

  expect decode(encode(registers, key_id), key_id) == registers
}

test "what no sketch could hold is refused, even with a correct checksum" {
  bytes = each(
    saved(3, 0, []),
    saved(19, 0, []),
    saved(4, 2, []),
    saved(4, 0, [1, 0]),      // Part of an update
    saved(4, 0, [0, 0, 0]),   // Rank 0
    saved(4, 0, [62, 0, 0]),  // A rank above 65 - 4
    saved(18, 0, [48, 0, 0]),
    saved(4, 0, [1, 4, 0]),                                           // Index 16
    saved(4, 0, [1, 0, 0, 2, 0, 0]),                                  // One index twice
    saved(4, 0, [65, 0, 0, 1, 0, 0]),                                 // Indexes out of order
    saved(4, 0, [1, 0, 0, 65, 0, 0, 129, 0, 0, 193, 0, 0, 1, 1, 0]),  // Too long to be sparse
    saved(4, 1, [u8(0); 11]),
    saved(4, 1, [u8(0); 13]),
    saved(4, 1, [0, 0, 0, 0, 0, 0, 0, 0, 0, 0, 0, 62 << 2]),
  )

  expect decode(bytes, key_id) fails :damaged
}

test "a body that's accepted encodes to the same bytes" (
  layout: Bool,
  groups: List<[u8; 3]>,
  is_high: Bool,
) {
  bytes = saved(if is_high { 18 } else { 4 }, u8(layout), groups.flat_map(group => group.list()))
  registers = decode(bytes, key_id) catch :damaged { return }
  expect encode(registers, key_id) == bytes
}

test "a failure says what's wrong" {
  expect decode([], key_id) fails :not_a_sketch
  expect decode("GIF89a", key_id) fails :not_a_sketch
  expect decode("HLL", key_id) fails :damaged
  expect decode(['H', 'L', 'L', 2], key_id) fails :unknown_version(2)
  expect decode(saved(4, 0, []), key_id + 1) fails :different_key
}
