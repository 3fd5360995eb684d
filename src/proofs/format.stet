// Lemmas about the saved form.

part of format

proof fn bytes_hold_one_list(bytes: [u8], a: [Update], b: [Update]) {
  require a.size == b.size, holds_updates(bytes, 0, a), holds_updates(bytes, 0, b)
  claim a == b
}

// The checksum shows a change to any one byte, even if that byte is part of the checksum.
pub proof fn a_changed_byte_shows(bytes: [u8], at: Int, byte: u8) {
  require 0 <= at < bytes.size, byte != bytes[at], has_checksum(bytes)
  claim not has_checksum(bytes.with_item_at(at, byte))

  end = bytes.size - 4
  changed = bytes.with_item_at(at, byte)
  if at < end {
    prove changed[..end] == bytes[..end].with_item_at(at, byte)
    crc.crc32_shows_change(0, bytes[..end], at, byte)
  } else {
    prove changed[..end] == bytes[..end]
  }
}
