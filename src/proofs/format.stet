// Lemmas about the saved form.

part of format

// The checksum shows a change to any one byte, even if that byte is part of the checksum.
pub proof fn a_changed_byte_shows(bytes: [u8], at: Int, byte: u8) {
  require 0 <= at < bytes.size, byte != bytes[at], has_checksum(bytes)
  claim not has_checksum(bytes.with_item_at(at, byte))

  end = bytes.size - 4
  if at < end { crc.crc32_shows_change(0, bytes[..end], at, byte) }
}

// The format leaves no bit open, so some registers have only one saved form.
pub proof fn saved_form_is_unique(a: [u8], b: [u8], registers: Registers, key_id: u64) {
  require is_saved_form(a, registers, key_id), is_saved_form(b, registers, key_id)
  claim a == b

  bodies_are_equal(a[14..a.size - 4], b[14..b.size - 4], registers)
}

proof fn bodies_are_equal(a: [u8], b: [u8], registers: Registers) {
  require is_body(a, registers), is_body(b, registers)
  claim a == b

  if registers.layout is :sparse(list) { sparse.lists_its_registers(list) }
}
